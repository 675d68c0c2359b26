// The red counts, which say how many rovers get stuck on each leg: where they go on the map, and
// painting them. All of this is in the screen's pixels.
import browser
import math { tau }
import ../rules/expedition { Expedition }
import ../rules/vector { Vector }
import ./colors
import ./names { marks_of }
import ./patch { Patch }
import ./sheet { Sheet }
import ./viewport { Viewport }

// A count is the same size on any map, so that it can be read on a phone.
const count_font = "700 13px system-ui, sans-serif"
const digit_width = 9.0
const count_padding = 7.0
const count_height = 17.0

const directions = 12
const distances = 16
const distance_step = 7.0

// How many rovers a leg traps, the middle of that leg, and the patch that the number is written in.
pub data Count { stuck: Int, anchor: Vector, patch: Patch }

// Each count takes the nearest spot that covers nothing, or else the one that covers least.
pub fn place_counts(trip: Expedition, names: [Patch], viewport: Viewport) -> List<Count> {
  claim every later in 0..result.size {
    every name in names { name.is_clear_of(result[later].patch) }
      and every earlier in 0..later { result[earlier].patch.is_clear_of(result[later].patch) }
  }

  var counts = List<Count>()
  if trip.plan.risk() == 0 { return counts }

  clutter = clutter_of(trip, viewport)
  joints = trip.sketch.joints
  for leg, stuck in trip.leg_risks() {
    if stuck == 0 { continue }
    middle = (joints[leg] + min(joints[leg + 1], trip.plan.step_count())) / 2
    anchor = viewport.pixel_at(trip.plan.frames[middle].waypoint)
    size = Vector(F64("{stuck}".size) * digit_width + count_padding, count_height)
    free = spots_around(anchor, size, viewport).filter(spot => {
      names.all(name => name.is_clear_of(spot))
        and counts.all(count => count.patch.is_clear_of(spot))
    })

    patch = least_cluttered(free, clutter) else continue
    counts.push(Count { stuck, anchor, patch })
  }

  counts
}

fn least_cluttered(spots: [Patch], clutter: [Patch]) -> Patch? {
  claim if result is some(patch) {
    any spot in spots { identical(spot, patch) }
  }

  for spot in spots {
    if clutter.all(thing => thing.is_clear_of(spot)) { return spot }
  }

  spots.min_by(spot => clutter.count(thing => not thing.is_clear_of(spot)))
}

// The places, the rovers where they end up, the line and its bends, and the rover that's waiting.
fn clutter_of(trip: Expedition, viewport: Viewport) -> List<Patch> {
  marks_of(trip.mission, viewport)
    + trip.plan.last_frame().cloud.map(rover => square(rover.position.meters(), 6.0, viewport))
    + trip.plan.frames.map(frame => square(frame.waypoint, 6.0, viewport))
    + trip.sketch.legs.map(leg => square(leg.bend, 22.0, viewport))
    + [square(trip.sketch.start, 32.0 * viewport.sprite_pixels(), viewport)]
}

fn square(place: Vector, side: F64, viewport: Viewport) -> Patch {
  Patch.around(viewport.pixel_at(place), Vector(side, side))
}

// The nearest come first.
fn spots_around(anchor: Vector, size: Vector, viewport: Viewport) -> List<Patch> {
  List.filled_by(directions * distances, index => {
    way = Vector.at_angle(tau * F64(index % directions) / F64(directions))
    distance = count_height + distance_step * F64(index / directions)
    Patch.in_view(anchor + way * distance, size, viewport)
  })
}

pub fn paint_counts(sheet: Sheet, trip: Expedition, names: [Patch]) {
  counts = place_counts(trip, names, sheet.viewport)
  sheet.in_pixels(() => {
    leave_alone(sheet, names)
    for count in counts {
      sheet.trace([count.anchor, count.patch.middle()])
      sheet.stroke("{colors.ink}c0", 3.0)
      sheet.stroke(colors.stuck, 1.2)
    }

    for count in counts { paint_count(sheet, count) }
  })
}

// Keeps the thread from a leg to its count from striking through a name.
fn leave_alone(sheet: Sheet, names: [Patch]) {
  sheet.pen.begin_path()
  sheet.pen.rect(0, 0, sheet.viewport.width, sheet.viewport.height)
  for name in names {
    sheet.pen.rect(name.left, name.top, name.right - name.left, name.bottom - name.top)
  }

  sheet.pen.clip(:evenodd)
}

// Red wouldn't show on red rock, so the count has a dark patch behind it.
fn paint_count(sheet: Sheet, count: Count) {
  Patch { left, top, right, bottom } = count.patch
  sheet.pen.begin_path()
  sheet.pen.round_rect(left, top, right - left, bottom - top, 5.0)
  sheet.fill(colors.ink)
  Vector { x, y } = count.patch.middle()
  sheet.pen.font = count_font
  sheet.pen.text_align = :center
  sheet.pen.text_baseline = :middle
  sheet.pen.fill_style = colors.stuck
  sheet.pen.fill_text("{count.stuck}", x, y + 1.0)
}
