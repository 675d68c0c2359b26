import ../game
import ../progress
import ../rules/expedition { Star }
import ../rules/missions { MissionId }

pub view MissionBar() {
  <nav aria-label="Missions">
    for index, id in MissionId.all key index {
      stars = progress.stars(id)
      <button
        aria-label="Mission {index + 1}, {id.title}: {stars.with_noun("star")}"
        aria-current={if id == game.mission_id { "step" }}
        data-tip={id.title}
        on.click={game.begin(id)}
      >
        <b>{index + 1}</b>
        <span>
          for star in 0..Star.all.size { <i class.earned={star < stars}></i> }
        </span>
      </button>
    }
  </nav>
}
