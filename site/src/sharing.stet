// Links that carry a line: copying one, and what the hint says about that.
import browser
import ./adjusting
import ./game
import ./rules/link
import ./rules/sketch { Sketch }

// The line is in the fragment, which isn't sent to the host, so no host's limit applies to it.
const line_prefix = "line="

pub type News = copied | copied_without_line

// News lasts until any of this changes. The end of the wait isn't the player's doing, so it's left
// out.
data Situation { plan_number: Int, is_drawing: Bool, line: Sketch, chosen_bend: Int? }

live situation = Situation {
  plan_number: game.plan_number,
  is_drawing: game.is_drawing,
  line: game.trip.sketch,
  chosen_bend: adjusting.chosen,
}

pub var news: News? = none
var situation_at_news: Situation? = none

// This tells one piece of news from the next, even if they're alike.
pub var news_number = 0

fn announce(latest: News) {
  @news = latest
  @news_number += 1
  @situation_at_news = @situation
}

task forget_news {
  run while @news is not none and @situation_at_news != @situation

  @news = none
}

pub action copy_link() {
  restart if running

  code = link.code_of(game.mission_id, game.trip)
  short =
    "{window.origin}{window.location.pathname}?mission={game.mission_id.name}&seed={game.trip.seed}"
  address = if code is some(line) { "{short}#{line_prefix}{line}" } else { short }
  if await Clipboard.write(address) {
    announce(if code is none { :copied_without_line } else { :copied })
  }
}
