// The figures beside the map, which say how the plan ends for each of the possible rovers.
import ../game
import ../rules/mission { Fate }
import ../rules/plan { rover_count }

table tone(fate: Fate) -> Literal {
  :stuck      => "stuck"
  :sampled(_) => "sampled"
  :parked     => "parked"
}

pub view Forecast() {
  live fates = game.trip.forecast()

  <section class="forecast" aria-label="Forecast">
    <h3>"Of {rover_count} possible rovers"</h3>
    <dl aria-live="polite" aria-atomic="true">
      <div class="sampled">
        <dt>"in a ring"</dt>
        <dd>{@fates.count(fate => fate is :sampled(_))}</dd>
      </div>
      <div class="parked"><dt>"elsewhere"</dt><dd>{@fates.count(fate => fate == :parked)}</dd></div>
      <div class="stuck"><dt>"stuck"</dt><dd id="risk">{game.trip.plan.risk()}</dd></div>
    </dl>
    <div class="rovers" aria-hidden="true">
      for index, fate in @fates key index {
        <i class={tone(fate)} class.real={game.report?.rover == index}></i>
      }
    </div>
  </section>
}

pub view Battery() {
  live meters_left = game.trip.plan.meters_left()
  live percent = 100 * @meters_left / game.trip.plan.battery_meters()

  <section class="battery" class.flat={@meters_left == 0}>
    <h3>"Battery"</h3>
    <span id="battery">
      if @meters_left == 0 { "Empty" } else { "{@meters_left} m left" }
    </span>
    <div class="gauge"><div style.width="{@percent}%"></div></div>
  </section>
}
