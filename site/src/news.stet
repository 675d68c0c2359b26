// What the hint says about something that has just happened.
import ./adjusting
import ./game
import ./rules/link { Refusal }
import ./rules/sketch { Sketch }

pub type News = copied | copied_without_line | arrived | refused(Refusal) | over_the_limit

// News lasts until any of this changes. The end of the wait isn't the player's doing, so it's left
// out.
data Situation { plan_resets: Int, is_drawing: Bool, line: Sketch, chosen_bend: Int? }

live situation = Situation {
  plan_resets: game.plan_resets,
  is_drawing: game.is_drawing,
  line: game.trip.sketch,
  chosen_bend: adjusting.chosen,
}

pub var latest: News? = none
var situation_at_news: Situation? = none

// This tells one piece of news from the next, even if they're alike.
pub var number = 0

pub fn announce(news: News) {
  @latest = news
  @number += 1
  @situation_at_news = @situation
}

pub fn forget() { @latest = none }

task forget_when_stale {
  run while @latest is not none and @situation_at_news != @situation

  forget()
}
