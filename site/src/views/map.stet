import browser
import icons { Icon }
import ../adjusting
import ../cursor
import ../drawing
import ../edits
import ../game
import ../keys
import ../paint/scene
import ../paint/viewport { Viewport }
import ../rehearsal
import ../rules/vector { Vector }
import ../sharing

const drawing_label = "Map. Aim with the arrow keys, and press Enter to draw the line to there."
const adjusting_label = "Map. Choose a bend with comma and period, move it with the arrow keys, and press Enter to add one."

fn viewport_of(event: PointerEvent) -> Viewport {
  Viewport { width: event.width, height: event.height }
}

fn place_of(event: PointerEvent) -> Vector { viewport_of(event).place_at(event.x, event.y) }

fn press(event: PointerEvent) {
  if adjusting.is_on {
    adjusting.press(event.id, place_of(event), viewport_of(event).pixels_per_meter())
  } else {
    drawing.press(event.id, place_of(event))
  }
}

fn move(event: PointerEvent) {
  if adjusting.is_on {
    adjusting.move(event.id, place_of(event), viewport_of(event).pixels_per_meter())
  } else {
    drawing.move(event.id, place_of(event))
  }
}

fn steer(event: KeyEvent) {
  canvas = document.element("canvas#map")
  keys.steer(event, scene.viewport_of(canvas).down())
}

pub view MapCanvas() {
  <canvas
    id="map"
    class.drawing={game.is_drawing}
    class.adjusting={adjusting.is_on}
    role="application"
    aria-label={if adjusting.is_on { adjusting_label } else { drawing_label }}
    tabindex="0"
    on.keydown={steer(event)}
    on.mount={await scene.keep_painted(element)}
    on.pointerdown={if event.button == 0 { press(event) }}
    on.pointermove={move(event)}
    on.pointerup={edits.release(event.id)}
    on.pointercancel={edits.cancel(event.id)}
    on.pointerleave={cursor.hide()}
  ></canvas>
}

pub view Tools() {
  <div class="tools" role="group" aria-label="Drawing tools">
    <button
      aria-pressed={adjusting.is_on}
      disabled={not game.has_bends}
      data-tip="Move, add and remove the line's bends"
      on.click={adjusting.toggle()}
    >
      <Icon name={icons.spline_pointer}/>"Adjust"
    </button>
    <button
      disabled={not adjusting.is_on}
      data-tip="Take out the chosen bend"
      on.click={adjusting.remove()}
    >
      <Icon name={icons.circle_minus}/>"Remove"
    </button>
    <button disabled={not edits.can_undo} on.click={edits.undo()}>
      <Icon name={icons.undo_2}/>"Undo"
    </button>
    <button disabled={not edits.can_redo} on.click={edits.redo()}>
      <Icon name={icons.redo_2}/>"Redo"
    </button>
    <button disabled={not game.has_bends} on.click={edits.clear()}>
      <Icon name={icons.eraser}/>"Clear"
    </button>
    <button
      disabled={not game.has_line}
      data-tip="Watch the cloud run along the line again"
      on.click={rehearsal.start_over()}
    >
      <Icon name={icons.play}/>"Rehearse"
    </button>
    <button
      data-tip="Give a friend these rovers and your first sol's line"
      on.click={sharing.copy_link()}
    >
      <Icon name={icons.link}/>"Copy link"
    </button>
  </div>
}
