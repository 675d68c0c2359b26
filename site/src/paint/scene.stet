// Keeps the map's canvas up to date.
import browser
import ../rules/missions { MissionId }
import ./ground { paint_ground }
import ./sheet { Sheet }
import ./viewport { Viewport }

pub fn keep_painted(canvas: HTMLCanvasElement) {
  loop {
    viewport = viewport_of(canvas)
    paint_ground(Sheet(canvas, viewport), MissionId.first_tracks.mission().terrain.ground, 0)
    while viewport_of(canvas) == viewport { _ = await Window.next_frame() }
  }
}

fn viewport_of(canvas: HTMLCanvasElement) -> Viewport {
  Viewport { width: F64(canvas.client_width), height: F64(canvas.client_height) }
}
