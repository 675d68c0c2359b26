// How the map lies on the screen. In a box that's taller than it's wide, as on a phone, the map is
// turned so that east is at the top.
import ../rules/terrain { map_width }
import ../rules/vector { Vector }

// The size of the map's box, in CSS pixels.
pub data Viewport { width: F64, height: F64 }

pub fn Viewport.is_turned(self) -> Bool { @height > @width }

pub fn Viewport.pixels_per_meter(self) -> F64 { max(@width, @height) / map_width }

// On a small map, words and sprites are drawn larger than life.
pub fn Viewport.sprite_scale(self) -> F64 { max(1.0, 0.8 / @pixels_per_meter()) }

pub fn Viewport.sprite_pixels(self) -> F64 { @sprite_scale() * @pixels_per_meter() }

// The direction on the map that points down the screen.
pub fn Viewport.down(self) -> Vector {
  if @is_turned() { Vector(-1.0, 0.0) } else { Vector(0.0, 1.0) }
}

pub fn Viewport.place_at(self, x: F64, y: F64) -> Vector {
  pixels = if @is_turned() { Vector(@height - y, x) } else { Vector(x, y) }
  pixels / @pixels_per_meter()
}

pub fn Viewport.pixel_at(self, place: Vector) -> Vector {
  pixels = place * @pixels_per_meter()
  if @is_turned() { Vector(pixels.y, @height - pixels.x) } else { pixels }
}

expect Viewport { width: 300.0, height: 480.0 }.pixel_at(Vector(920.0, 200.0))
  == Vector(100.0, 20.0)

expect Viewport { width: 480.0, height: 300.0 }.place_at(100.0, 20.0) == Vector(200.0, 40.0)
expect Viewport { width: 300.0, height: 480.0 }.place_at(100.0, 20.0) == Vector(920.0, 200.0)
