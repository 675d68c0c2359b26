// A rectangle on the screen, in pixels, such as a name or a count takes up.
import ../rules/vector { Vector }
import ./viewport { Viewport }

pub data Patch { left: F64, top: F64, right: F64, bottom: F64 }

pub fn Patch.around(middle: Vector, size: Vector) -> Patch {
  (corner, far_corner) = (middle - size / 2.0, middle + size / 2.0)
  Patch { left: corner.x, top: corner.y, right: far_corner.x, bottom: far_corner.y }
}

// This is moved in from the map's edge if it has to be.
pub fn Patch.in_view(middle: Vector, size: Vector, viewport: Viewport) -> Patch {
  x = max(min(middle.x, viewport.width - size.x / 2.0), size.x / 2.0)
  y = max(min(middle.y, viewport.height - size.y / 2.0), size.y / 2.0)
  Patch.around(Vector(x, y), size)
}

pub fn Patch.middle(self) -> Vector { Vector(@left + @right, @top + @bottom) / 2.0 }

pub spec fn Patch.covers(self, point: Vector) -> Bool {
  @left < point.x < @right and @top < point.y < @bottom
}

pub fn Patch.is_clear_of(self, other: Patch) -> Bool {
  @right <= other.left or other.right <= @left or @bottom <= other.top or other.bottom <= @top
}
