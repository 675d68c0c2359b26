// The instructions, behind the "?" button.
import icons { Icon }
import widgets/dialog
import widgets/shortcuts
import ../keys
import ../rules/expedition { careful_risk }
import ../rules/plan { rover_count }

pub view Help() {
  var is_open = false

  <button
    class="ghost icon"
    aria-label="How to play"
    data-tip="How to play"
    on.click={@is_open = true}
  >
    <Icon name={icons.circle_question_mark}/>
  </button>
  if @is_open {
    <dialog.Dialog aria-label="Instructions" on.close={@is_open = false}>
      <div class="help">
        <h2 tabindex="-1" autofocus>"How to drive on Mars"</h2>
        <Instructions/>
        <div class="keys"><shortcuts.Sheet commands={keys.commands}/></div>
        <button class="primary" on.click={@is_open = false}>"Got it"</button>
      </div>
    </dialog.Dialog>
  }
}

view Instructions() {
  <p>
    "A command takes twenty minutes to arrive, so you draw a whole sol, or Martian day, at once. "
    "The dots are {rover_count} rovers that yours might turn out to be. The seed picked the real one "
    "before you began to draw."
  </p>
  <ul>
    <li><b class="sand">"Sand"</b>" makes wheels slip, and scatters the rovers."</li>
    <li><b class="pit">"Pits"</b>" keep any rover that touches them."</li>
    <li>
      <b class="gathers">"Landmarks"</b>
      " gather the rovers that can see them. A rover and its trail are "
      <b class="gathers">"green"</b>" just while a landmark is correcting it."
    </li>
    <li>
      <b class="lines-up">"Cliffs"</b>
      " are safe to bump. Draw into one to line the rovers up. A rover that's against one is "
      <b class="lines-up">"violet"</b>", unless a landmark is correcting it."
    </li>
    <li><b class="ring">"Rings"</b>" give a sample if the sol ends inside one."</li>
  </ul>
  <p>
    "Each night an orbiter finds the rover again. You get a star for taking every sample, another if "
    "you didn't need the spare sol, and another if no plan had more than {careful_risk} rovers stuck."
  </p>
  <p>
    "A "<b class="pit">"red number"</b>" says how many rovers get stuck on that leg of the line. "
    "To pull it aside, choose "<b>"Adjust"</b>", and drag a bend, or drag the line to add one. "
    <b>"Remove"</b>
    " takes out the chosen bend. A faint, dashed part is out of the battery's reach, "
    "and isn't driven unless you shorten the line before it."
  </p>
  <p>
    <b>"Copy link"</b>
    " gives a friend this mission, the same rovers and your first sol's line, ready to "
    "adjust or send. A link never replaces a plan that you've sent, so to see a friend's line for "
    "that try, open the link in a private window."
  </p>
  <p>
    "With the focus on the map, the arrow keys aim, Shift aims finely, and Enter draws. While you "
    "adjust, they move the chosen bend, Enter adds one halfway along the leg that leads to it, and "
    "Backspace removes it, as Delete does."
  </p>
}
