// A canvas that's drawn on in the map's meters.
import browser
import math { tau }
import ../rules/outline { Outline }
import ../rules/terrain { map_height, map_width }
import ../rules/vector { Vector }
import ./colors
import ./viewport { Viewport }

const label_font = "600 12px system-ui, sans-serif"

pub data Sheet { pen: CanvasRenderingContext2D, viewport: Viewport, density: F64 }

// Sizes the canvas for sharp lines, which also wipes it.
pub fn Sheet.new(canvas: HTMLCanvasElement, viewport: Viewport) -> Sheet {
  density = min(window.device_pixel_ratio, 2.0)
  canvas.width = max((viewport.width * density).round(), 1.0)
  canvas.height = max((viewport.height * density).round(), 1.0)
  pen = pen_of(canvas)
  scale = viewport.pixels_per_meter() * density
  if viewport.is_turned() {
    pen.set_transform(0, -scale, scale, 0, 0, canvas.height)
  } else {
    pen.set_transform(scale, 0, 0, scale, 0, 0)
  }

  pen.line_cap = :round
  pen.line_join = :round
  Sheet { pen, viewport, density }
}

// Makes a canvas hold just these pixels.
pub fn put_pixels(canvas: HTMLCanvasElement, pixels: ImageData) {
  canvas.width = pixels.width
  canvas.height = pixels.height
  pen_of(canvas).put_image_data(pixels, 0, 0)
}

fn pen_of(canvas: HTMLCanvasElement) -> CanvasRenderingContext2D {
  canvas.get_context("2d") else panic("this browser has no 2D canvas")
}

// Stretches a picture over the whole map.
pub fn Sheet.cover_with(self, picture: HTMLCanvasElement) {
  @pen.draw_image(picture, 0, 0, map_width, map_height)
}

// Copies another sheet that has the same viewport, pixel for pixel.
pub fn Sheet.overlay(self, other: Sheet) {
  @pen.save()
  @pen.reset_transform()
  @pen.draw_image(other.pen.canvas, 0, 0)
  @pen.restore()
}

pub fn Sheet.faded(self, opacity: F64, paint: fn()) {
  @pen.global_alpha = opacity
  paint()
  @pen.global_alpha = 1
}

pub fn Sheet.trace(self, places: [Vector]) {
  @pen.begin_path()
  for place in places { @pen.line_to(place.x, place.y) }
}

pub fn Sheet.trace_outline(self, outline: Outline, shift: Vector = Vector {}) {
  @trace(outline.edges.map(edge => edge.from.meters() + shift))
  @pen.close_path()
}

pub fn Sheet.trace_circle(self, center: Vector, radius: F64) {
  @pen.begin_path()
  @pen.arc(center.x, center.y, radius, 0, tau)
}

pub fn Sheet.fill(self, color: Str) {
  @pen.fill_style = color
  @pen.fill()
}

pub fn Sheet.stroke(self, color: Str, width: F64, dashes: [F64] = []) {
  @pen.stroke_style = color
  @pen.line_width = width
  @pen.set_line_dash(dashes)
  @pen.stroke()
}

pub fn Sheet.inside(self, outline: Outline, paint: fn()) {
  @pen.save()
  @trace_outline(outline)
  @pen.clip()
  paint()
  @pen.restore()
}

// Paints in the screen's pixels, and not the map's meters.
pub fn Sheet.in_pixels(self, paint: fn()) {
  @pen.save()
  @pen.set_transform(@density, 0, 0, @density, 0, 0)
  paint()
  @pen.restore()
}

// Paints words or a sprite the right way up, and large enough to make out on a small screen.
pub fn Sheet.upright_at(self, place: Vector, paint: fn()) {
  @facing(place, if @viewport.is_turned() { tau / 4.0 } else { 0.0 }, paint)
}

pub fn Sheet.facing(self, place: Vector, angle: F64, paint: fn()) {
  @pen.save()
  @pen.translate(place.x, place.y)
  @pen.rotate(angle)
  @pen.scale(@viewport.sprite_scale(), @viewport.sprite_scale())
  paint()
  @pen.restore()
}

// Paints words with their middle at the origin.
pub fn Sheet.label(self, text: Str, color: Str) {
  @pen.font = label_font
  @pen.text_align = :center
  @pen.text_baseline = :middle
  @pen.set_line_dash(List<F64>())
  @pen.line_width = 3.5
  @pen.stroke_style = "{colors.ink}c0"
  @pen.stroke_text(text, 0, 0)
  @pen.fill_style = color
  @pen.fill_text(text, 0, 0)
}

// This includes a margin on each side.
pub fn Sheet.label_width(self, text: Str) -> F64 {
  @pen.font = label_font
  @pen.measure_text(text).width + 8.0
}
