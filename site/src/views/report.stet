// The report from Mars, and the one button that moves the game on.
import browser
import icons { Icon }
import ../game
import ../paint/postcard
import ../radio
import ../rules/expedition { Drive, Ending, Star, careful_risk }
import ../rules/mission { Fate }

table headline(ending: Ending?, fate: Fate) -> Str {
  some(:complete)    | _           => "Mission complete"
  some(:out_of_sols) | _           => "Out of time"
  _                  | :stuck      => "Stuck for good"
  _                  | :sampled(_) => "Sample in the tube"
  _                  | :parked     => "Parked for the night"
}

fn account_of(drive: Drive) -> Text {
  match drive.fate {
    :sampled(site) => game.trip.mission.sites[site].finding
    :parked => "It's safe and very pleased with itself, but there's nothing here to sample."
    :stuck if drive.risk == 1 => "Just one possible rover got stuck, and it was yours. Sorry."
    :stuck => "Yours was one of the {drive.risk} that got stuck. It's now a weather station."
  }
}

table star_label(star: Star) -> Text {
  :every_sample => "Take every sample"
  :on_schedule  => "Finish with a sol to spare"
  :careful      => "Send no plan with over {careful_risk} stuck"
}

pub view Report(drive: Drive) {
  <section class="report" id="report">
    <h3>"Sol {game.trip.sol} · Yours was rover {drive.rover + 1}"</h3>
    <h2>{headline(game.trip.ending(), drive.fate)}</h2>
    <canvas
      id="postcard"
      class.askew={drive.fate == :stuck}
      role="img"
      aria-label="The rover's photograph, looking back along its track"
      on.mount={await postcard.keep_painted(element, game.trip.plan.terrain, drive.track)}
    ></canvas>
    <p>{account_of(drive)}</p>
    if game.trip.ending() == :complete { <Stars/> }
  </section>
}

pub view Goals() {
  <section class="goals"><h3>"Stars to earn"</h3><Stars/></section>
}

view Stars() {
  <ul>
    for star in Star.all {
      is_earned = game.trip.has_earned(star)
      <li class.earned={is_earned}>"{if is_earned { "★" } else { "☆" }} {star_label(star)}"</li>
    }
  </ul>
}

pub view NextStep() {
  <div class="next-step">
    match game.trip.stage {
      :drawing => {
        <button class="primary" disabled={not game.has_line} on.click={radio.send()}>
          <Icon name={icons.satellite_dish}/>"Send to Mars"
        </button>
      }
      :sent => <button disabled>
        if radio.phase is none { "Receiving…" } else { "No going back now" }
      </button>
      :received => <AfterReport/>
    }
  </div>
}

view AfterReport() {
  match game.trip.ending() {
    none => <Onward on.click={game.begin_next_sol()}>"Plan sol {game.trip.sol + 1}"</Onward>
    some(:complete) => {
      if game.mission_id.next() is some(next) {
        <button on.click={game.begin(game.mission_id)}>"Play again"</button>
        <Onward on.click={game.begin(next)}>"Next mission"</Onward>
      } else {
        <Onward on.click={game.begin(game.mission_id)}>"Play again"</Onward>
      }
    }
    some(_) => <Onward on.click={game.begin(game.mission_id)}>"Try again"</Onward>
  }
}

view Onward(children: view(), ...button) {
  <button class="primary" autofocus aria-describedby="report" ...>children()</button>
}
