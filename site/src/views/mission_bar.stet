import widgets/dialog
import ../game
import ../progress
import ../rules/expedition { Star }
import ../rules/missions { MissionId }

action choose(id: MissionId) {
  skip if running

  if game.is_under_way {
    detail = "Your rover's drives so far will be forgotten."
    if not await dialog.confirm("Abandon this mission?", detail: detail, accept: "Abandon") {
      return
    }
  }

  game.begin(id)
}

pub view MissionBar() {
  <nav aria-label="Missions">
    for index, id in MissionId.all key index {
      stars = progress.stars(id)
      <button
        aria-label="Mission {index + 1}, {id.title}: {stars.with_noun("star")}"
        aria-current={if id == game.mission_id { "step" }}
        data-tip={id.title}
        on.click={choose(id)}
      >
        <b>{index + 1}</b>
        <span>
          for star in 0..Star.all.size { <i class.earned={star < stars}>"★"</i> }
        </span>
      </button>
    }
  </nav>
}
