import browser
import icons { Icon }
import ../drawing
import ../game
import ../keys
import ../paint/scene
import ../paint/viewport { Viewport }
import ../rules/vector { Vector }

fn place_of(event: PointerEvent) -> Vector {
  Viewport { width: event.width, height: event.height }.place_at(event.x, event.y)
}

fn steer(event: KeyEvent) {
  canvas = document.element("canvas#map")
  keys.steer(event, scene.viewport_of(canvas).down())
}

pub view MapCanvas() {
  <canvas
    id="map"
    class.drawing={game.is_drawing}
    role="application"
    aria-label="Map. Aim with the arrow keys, and press Enter to draw the line to there."
    tabindex="0"
    on.keydown={steer(event)}
    on.mount={await scene.keep_painted(element)}
    on.pointerdown={if event.button == 0 { drawing.press(event.id, place_of(event)) }}
    on.pointermove={drawing.move(event.id, place_of(event))}
    on.pointerup={drawing.release(event.id)}
    on.pointercancel={drawing.cancel(event.id)}
    on.pointerleave={drawing.hide_cursor()}
  ></canvas>
}

pub view Tools() {
  <div class="tools" role="group" aria-label="Drawing tools">
    <button disabled={not drawing.can_undo} on.click={drawing.undo_stroke()}>
      <Icon name={icons.undo_2}/>"Undo"
    </button>
    <button disabled={not drawing.can_redo} on.click={drawing.redo_stroke()}>
      <Icon name={icons.redo_2}/>"Redo"
    </button>
    <button disabled={not drawing.has_line} on.click={drawing.clear()}>
      <Icon name={icons.eraser}/>"Clear"
    </button>
    <button
      disabled={not drawing.has_line}
      data-tip="Watch the cloud run along the line again"
      on.click={drawing.rehearse()}
    >
      <Icon name={icons.play}/>"Rehearse"
    </button>
  </div>
}
