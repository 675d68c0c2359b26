import ../game

pub view Briefing() {
  <section class="briefing">
    <h3 id="sol">"Sol {game.trip.sol} of {game.trip.mission.sol_limit()}"</h3>
    <h2>{game.mission_id.title}</h2>
    <p>{game.trip.mission.briefing}</p>
    <ul id="sites">
      for index, site in game.trip.mission.sites key index {
        if game.trip.has_sampled(index) {
          <li class="done">"Sampled {site.name}"</li>
        } else {
          <li>"End a sol at {site.name}"</li>
        }
      }
    </ul>
  </section>
}

pub view Legend() {
  <ul class="legend" aria-label="Legend">
    <li><i class="sand"></i>"Sand scatters"</li>
    <li><i class="pit"></i>"Pits trap"</li>
    <li><i class="view"></i>"Landmarks gather"</li>
    <li><i class="cliff"></i>"Cliffs line up"</li>
  </ul>
}
