// The hint: a few words beside the map, for what has just happened or what to do next.
import ../adjusting
import ../game
import ../news { News }
import ../rules/limit { max_bends, max_meters }
import ../rules/plan { rover_count }

const at_most = "{max_bends} bends and {max_meters.with_commas()} m at most"

fn with_reach(words: Str, meters_beyond: Int) -> Text {
  if meters_beyond > 0 { "{words}. {meters_beyond} m is out of reach." } else { words }
}

fn bend_hint(bend: Int, bends: Int, stuck: Int, meters_beyond: Int) -> Text {
  with_reach("Bend {bend} of {bends}: {stuck} stuck on the way here", meters_beyond)
}

table news_hint(latest: News, meters_beyond: Int) -> Text {
  :copied                   | _ => "Link copied"
  :copied_without_line      | _ => "Link copied. It has no line, only the mission and the seed."
  :arrived                  | _ => with_reach("This line came from a link", meters_beyond)
  :refused(:unreadable)     | _ => "The link's line couldn't be read. It may have been cut short."
  :refused(:other_try)      | _ => "The link's line was drawn for another mission or seed."
  :refused(:already_sent)   | _ => "The link's line can't be used: you've already sent sol 1 here."
  :refused(:over_the_limit) | _ => "The link's line is too long: {at_most}."
  :over_the_limit           | _ => "That would make the line too long: {at_most}."
}

fn wording() -> Text {
  meters_beyond = game.trip.meters_out_of_reach()
  if news.latest is some(latest) { return news_hint(latest, meters_beyond) }
  if not game.is_drawing { return "" }
  if adjusting.chosen is some(bend) {
    risks = game.trip.leg_risks()
    return bend_hint(bend + 1, risks.size, risks[bend], meters_beyond)
  }

  if not game.has_line { return "Drag or click on the map to draw today's drive" }
  if meters_beyond > 0 {
    return "The battery is empty. {meters_beyond} m is out of reach."
  }

  if game.trip.plan.meters_left() == 0 {
    "The battery is empty. Undo, or send this much."
  } else {
    ""
  }
}

// The longest hint always takes up its room, unseen, so that the map doesn't move in the middle of
// a stroke.
pub view Hint() {
  live words = wording()

  <div class="hints">
    <p class="room">{bend_hint(100, 100, rover_count, 10_000)}</p>
    <p role="status" class.hint={@words != ""}>
      // A new element has a screen reader say "Link copied" again for a second copy.
      <span key={news.number}>{@words}</span>
    </p>
  </div>
}
