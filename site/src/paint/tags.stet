// Where the legs' counts go on the map. All of this is in the screen's pixels.
import math { tau }
import ../rules/expedition { Expedition }
import ../rules/vector { Vector }
import ./names { Patch, marks_of }
import ./viewport { Viewport }

// A tag is the same size on any map, so that it can be read on a phone.
const digit_width = 9.0
const tag_padding = 7.0
const tag_height = 17.0

const directions = 12
const distances = 16
const distance_step = 7.0

// A leg's count, the middle of that leg, and the patch beside it that the count is written in.
pub data Tag { count: Int, anchor: Vector, patch: Patch }

// Each tag takes the nearest spot that covers nothing, or else the one that covers least.
pub fn place_tags(trip: Expedition, names: [Patch], viewport: Viewport) -> List<Tag> {
  claim every later in 0..result.size {
    every name in names { name.is_clear_of(result[later].patch) }
      and every earlier in 0..later { result[earlier].patch.is_clear_of(result[later].patch) }
  }

  var tags = List<Tag>()
  if trip.plan.risk() == 0 { return tags }

  clutter = clutter_of(trip, viewport)
  joints = trip.sketch.joints
  for leg, count in trip.leg_risks() {
    if count == 0 { continue }
    middle = (joints[leg] + min(joints[leg + 1], trip.plan.step_count())) / 2
    anchor = viewport.pixel_at(trip.plan.frames[middle].waypoint)
    size = Vector(F64("{count}".size) * digit_width + tag_padding, tag_height)
    free = spots_around(anchor, size, viewport).filter(spot => {
      names.all(name => name.is_clear_of(spot)) and tags.all(tag => tag.patch.is_clear_of(spot))
    })

    patch = least_cluttered(free, clutter) else continue
    tags.push(Tag { count, anchor, patch })
  }

  tags
}

fn least_cluttered(spots: [Patch], clutter: [Patch]) -> Patch? {
  claim if result is some(patch) {
    any spot in spots { identical(spot, patch) }
  }

  for spot in spots {
    if clutter.all(thing => thing.is_clear_of(spot)) { return spot }
  }

  spots.min_by(spot => clutter.count(thing => not thing.is_clear_of(spot)))
}

// The places, the rovers where they end up, the line and its bends, and the rover that's waiting.
fn clutter_of(trip: Expedition, viewport: Viewport) -> List<Patch> {
  marks_of(trip.mission, viewport)
    + trip.plan.last_frame().cloud.map(rover => square(rover.position.meters(), 6.0, viewport))
    + trip.plan.frames.map(frame => square(frame.waypoint, 6.0, viewport))
    + trip.sketch.legs.map(leg => square(leg.bend, 22.0, viewport))
    + [square(trip.sketch.start, 32.0 * viewport.sprite_pixels(), viewport)]
}

fn square(place: Vector, side: F64, viewport: Viewport) -> Patch {
  Patch.around(viewport.pixel_at(place), Vector(side, side))
}

// The nearest come first.
fn spots_around(anchor: Vector, size: Vector, viewport: Viewport) -> List<Patch> {
  List.filled_by(directions * distances, index => {
    way = Vector.at_angle(tau * F64(index % directions) / F64(directions))
    distance = tag_height + distance_step * F64(index / directions)
    Patch.in_view(anchor + way * distance, size, viewport)
  })
}
