import icons { Icon }
import widgets/dialog
import widgets/shortcuts
import ../adjusting
import ../game
import ../keys
import ../news { News }
import ../rules/expedition { careful_risk }
import ../rules/limit { max_bends, max_meters }
import ../rules/plan { rover_count }

const at_most = "{max_bends} bends and {max_meters.with_commas()} m at most"

fn with_reach(words: Str, meters_beyond: Int) -> Text {
  if meters_beyond > 0 { "{words}. {meters_beyond} m is out of reach." } else { words }
}

fn bend_hint(bend: Int, bends: Int, stuck: Int, meters_beyond: Int) -> Text {
  with_reach("Bend {bend} of {bends}: {stuck} stuck on the way here", meters_beyond)
}

table news_hint(latest: News, meters_beyond: Int) -> Text {
  :copied                   | _ => "Link copied"
  :copied_without_line      | _ => "Link copied. It has no line, only the mission and the seed."
  :arrived                  | _ => with_reach("This line came from a link", meters_beyond)
  :refused(:unreadable)     | _ => "The link's line couldn't be read. It may have been cut short."
  :refused(:other_try)      | _ => "The link's line was drawn for another mission or seed."
  :refused(:already_sent)   | _ => "The link's line can't be used: you've already sent sol 1 here."
  :refused(:over_the_limit) | _ => "The link's line is too long: {at_most}."
  :over_the_limit           | _ => "That would make the line too long: {at_most}."
}

fn wording() -> Text {
  meters_beyond = game.trip.meters_out_of_reach()
  if news.latest is some(latest) { return news_hint(latest, meters_beyond) }
  if not game.is_drawing { return "" }
  if adjusting.chosen is some(bend) {
    risks = game.trip.leg_risks()
    return bend_hint(bend + 1, risks.size, risks[bend], meters_beyond)
  }

  if not game.has_line { return "Drag or click on the map to draw today's drive" }
  if meters_beyond > 0 {
    return "The battery is empty. {meters_beyond} m is out of reach."
  }

  if game.trip.plan.meters_left() == 0 {
    "The battery is empty. Undo, or send this much."
  } else {
    ""
  }
}

// A few words beside the map, for when it isn't plain what to do next. The longest always takes up
// its room, unseen, so that the map doesn't move in the middle of a stroke.
pub view Hint() {
  live words = wording()

  <div class="hints">
    <p class="room">{bend_hint(100, 100, rover_count, 10_000)}</p>
    <p role="status" class.hint={@words != ""}>
      // A new element has a screen reader say "Link copied" again for a second copy.
      <span key={news.number}>{@words}</span>
    </p>
  </div>
}

pub view Help() {
  var is_open = false

  <button
    class="ghost icon"
    aria-label="How to play"
    data-tip="How to play"
    on.click={@is_open = true}
  >
    <Icon name={icons.circle_question_mark}/>
  </button>
  if @is_open {
    <dialog.Dialog aria-label="Instructions" on.close={@is_open = false}>
      <div class="help">
        <h2 tabindex="-1" autofocus>"How to drive on Mars"</h2>
        <Instructions/>
        <div class="keys"><shortcuts.Sheet commands={keys.commands}/></div>
        <button class="primary" on.click={@is_open = false}>"Got it"</button>
      </div>
    </dialog.Dialog>
  }
}

view Instructions() {
  <p>
    "A command takes twenty minutes to arrive, so you draw a whole sol, or Martian day, at once. "
    "The dots are {rover_count} rovers that yours might turn out to be. The seed picked the real one "
    "before you began to draw."
  </p>
  <ul>
    <li><b class="sand">"Sand"</b>" makes wheels slip, and scatters the rovers."</li>
    <li><b class="pit">"Pits"</b>" keep any rover that touches them."</li>
    <li>
      <b class="gathers">"Landmarks"</b>
      " gather the rovers that can see them. A rover and its trail are "
      <b class="gathers">"green"</b>" just while a landmark is correcting it."
    </li>
    <li>
      <b class="lines-up">"Cliffs"</b>
      " are safe to bump. Draw into one to line the rovers up. A rover that's against one is "
      <b class="lines-up">"violet"</b>", unless a landmark is correcting it."
    </li>
    <li><b class="ring">"Rings"</b>" give a sample if the sol ends inside one."</li>
  </ul>
  <p>
    "Each night an orbiter finds the rover again. You get a star for taking every sample, another if "
    "you didn't need the spare sol, and another if no plan had more than {careful_risk} rovers stuck."
  </p>
  <p>
    "A "<b class="pit">"red number"</b>" says how many rovers get stuck on that leg of the line. "
    "To pull it aside, choose "<b>"Adjust"</b>", and drag a bend, or drag the line to add one. "
    <b>"Remove"</b>
    " takes out the chosen bend. A faint, dashed part is out of the battery's reach, "
    "and isn't driven unless you shorten the line before it."
  </p>
  <p>
    <b>"Copy link"</b>
    " gives a friend this mission, the same rovers and your first sol's line, ready to "
    "adjust or send. A link never replaces a plan that you've sent, so to see a friend's line for "
    "that try, open the link in a private window."
  </p>
  <p>
    "With the focus on the map, the arrow keys aim, Shift aims finely, and Enter draws. While you "
    "adjust, they move the chosen bend, Enter adds one halfway along the leg that leads to it, and "
    "Backspace removes it, as Delete does."
  </p>
}
