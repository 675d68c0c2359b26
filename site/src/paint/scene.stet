// Keeps the map's canvas up to date.
import browser
import ../rules/missions { MissionId }
import ./ground { paint_ground }
import ./places { paint_landmarks, paint_site }
import ./sheet { Sheet }
import ./sprites
import ./viewport { Viewport }

pub fn keep_painted(canvas: HTMLCanvasElement) {
  loop {
    viewport = viewport_of(canvas)
    sheet = Sheet(canvas, viewport)
    mission = MissionId.first_tracks.mission()
    paint_ground(sheet, mission.terrain.ground, 0)
    paint_landmarks(sheet, mission.terrain)
    for site in mission.sites { paint_site(sheet, site, false) }
    sheet.facing(mission.start.meters(), 0.0, () => sprites.paint_rover(sheet))
    while viewport_of(canvas) == viewport { _ = await Window.next_frame() }
  }
}

fn viewport_of(canvas: HTMLCanvasElement) -> Viewport {
  Viewport { width: F64(canvas.client_width), height: F64(canvas.client_height) }
}
