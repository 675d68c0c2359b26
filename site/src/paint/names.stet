// Where the places' names go on the map. All of this is in the screen's pixels.
import ../rules/mission { Mission }
import ../rules/vector { Vector }
import ./patch { Patch }
import ./viewport { Viewport }

// These are for a sprite at its natural size.
const name_height = 16.0
const ring_clearance = 5.0

// Places the landmarks' names and then the sites', given how wide each is at its natural size.
// Each takes the free spot that covers the fewest places, and is left out if it has none.
pub fn place_names(mission: Mission, widths: [F64], viewport: Viewport) -> List<Patch?> {
  claim result.size == widths.size
  claim every later in 0..result.size {
    every earlier in 0..later {
      if result[earlier] is some(a) and result[later] is some(b) {
        every point: Vector { not (a.covers(point) and b.covers(point)) }
      }
    }
  }

  marks = marks_of(mission, viewport)
  var placed = List<Patch?>()
  for index, width in widths {
    size = Vector(width, name_height) * viewport.sprite_pixels()
    free = spots_beside(marks[index], size, viewport).filter(spot => {
      placed.all(other => if other is some(name) { name.is_clear_of(spot) } else { true })
    })

    placed.push(free.min_by(spot => marks.count(mark => not mark.is_clear_of(spot))))
  }

  placed
}

// What each landmark's picture and each ring takes up.
pub fn marks_of(mission: Mission, viewport: Viewport) -> List<Patch> {
  unit = viewport.sprite_pixels()
  pictures = mission.terrain.landmarks.map(landmark => {
    middle = viewport.pixel_at(landmark.position.meters()) - Vector(0.0, 4.0 * unit)
    Patch.around(middle, Vector(32.0, 32.0) * unit)
  })

  pictures + mission.sites.map(site => {
    reach = F64(site.radius) * viewport.pixels_per_meter() + ring_clearance * unit
    Patch.around(viewport.pixel_at(site.position.meters()), Vector(reach, reach) * 2.0)
  })
}

// Where a name could go, with the best first.
fn spots_beside(mark: Patch, size: Vector, viewport: Viewport) -> List<Patch> {
  // The extra hair keeps rounding from making a name overlap its own place.
  reach =
    (Vector(mark.right - mark.left, mark.bottom - mark.top) + size) / 2.0 + Vector(0.001, 0.001)
  [(0.0, 1.0), (0.0, -1.0), (1.0, 0.0), (-1.0, 0.0)].map(((across, down)) => {
    Patch.in_view(mark.middle() + Vector(across * reach.x, down * reach.y), size, viewport)
  })
}
