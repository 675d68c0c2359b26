// The orbiter's picture of the ground, lit from the northwest.
import browser
import random
import extra/perlin
import ../rules/outline { Outline }
import ../rules/terrain { Terrain, map_height, map_width }
import ../rules/vector { Vector }
import ./colors
import ./places { paint_glow }
import ./sheet { Sheet }

const sunlight = Vector(0.78, 0.62)
const edge_color = "#261311"

// The seed varies only the ripples and pebbles, which make no difference to a rover.
pub fn paint_ground(sheet: Sheet, terrain: Terrain, relief: HTMLCanvasElement, seed: u32) {
  ground = terrain.ground
  sheet.pen.fill_style = colors.rock
  sheet.pen.fill_rect(0, 0, map_width, map_height)
  sheet.cover_with(relief)
  paint_pebbles(sheet, seed)
  for sand in ground.sands { paint_sand(sheet, sand, seed) }
  for landmark in terrain.landmarks { paint_glow(sheet, ground, landmark) }
  for pit in ground.pits { paint_pit(sheet, pit) }
  for cliff in ground.cliffs { paint_shadow(sheet, cliff) }
  for cliff in ground.cliffs { paint_cliff(sheet, cliff) }
  sheet.faded(0.3, () => sheet.cover_with(relief))
}

// Lightens the slopes that face the sun and darkens the others, at two meters to a pixel.
pub fn shaded_relief() -> ImageData {
  (width, height) = (480, 300)
  hills = perlin.Noise { grid_spacing: 110.0, octaves: 6, gain: 0.52 }
  row = width + 1
  heights = List.filled_by(row * (height + 1), at => hills.sample(F64(at % row), F64(at / row)))
  var pixels = List<u8>()
  for y in 0..height {
    for x in 0..width {
      at = y * row + x
      light = (heights[at + row + 1] - heights[at]) * 640.0 + heights[at] * 60.0
      opacity = u8(light.abs().to_int_clamped(0, 255))
      pixels.extend(if light > 0.0 { [226, 146, 92, opacity] } else { [58, 20, 16, opacity] })
    }
  }

  ImageData(Uint8ClampedArray(pixels), width)
}

fn paint_pebbles(sheet: Sheet, seed: u32) {
  var rng = random.new(seed)
  for _ in 0..1100 {
    x = rng.float() * map_width
    center = Vector(x, rng.float() * map_height)
    radius = 0.4 + 1.5 * rng.float().powi(6)
    sheet.trace_circle(center + sunlight * radius, radius)
    sheet.fill("#2a0f0a55")
    sheet.trace_circle(center, radius)
    sheet.fill("#c47a50aa")
  }
}

fn paint_sand(sheet: Sheet, sand: Outline, seed: u32) {
  sheet.trace_outline(sand)
  for width in [22.0, 14.0, 6.0] { sheet.stroke("{colors.sand}26", width) }
  sheet.fill("#b87c46e0")
  sheet.inside(sand, () => paint_ripples(sheet, seed))
}

fn paint_ripples(sheet: Sheet, seed: u32) {
  wind = perlin.Noise { grid_spacing: 150.0, seed, octaves: 3, gain: 0.36 }
  for column in -200..1000 by 11 {
    crest = List.filled_by(87, index => {
      y = F64(index) * 7.0
      x = F64(column) + y * 0.28
      Vector(x + 24.0 * wind.sample(x, y), y)
    })

    sheet.trace(crest.map(place => place + sunlight * 2.6))
    sheet.stroke("#7a3f1c24", 3.2)
    sheet.trace(crest)
    sheet.stroke("#ffdca038", 1.0)
  }
}

fn paint_pit(sheet: Sheet, pit: Outline) {
  sheet.trace_outline(pit)
  sheet.fill("#17111c")
  sheet.inside(pit, () => {
    // Ever narrower bands along the rim make a funnel.
    for width in reverse 1..=6 { sheet.stroke("#6b4a5230", F64(width) * 11.0) }
  })

  sheet.stroke("#2a1418", 2.5)
  sheet.stroke(colors.pit_rim, 1.2, dashes: [4.0, 5.0])
}

fn paint_shadow(sheet: Sheet, cliff: Outline) {
  for length in 1..=7 {
    sheet.trace_outline(cliff, shift: sunlight * (2.4 * F64(length)))
    sheet.fill("#1c08081e")
  }
}

fn paint_cliff(sheet: Sheet, cliff: Outline) {
  sheet.trace_outline(cliff)
  sheet.fill(colors.cliff_top)
  sheet.inside(cliff, () => {
    // Each terrace is shifted toward the sun, which leaves a deep band on the shady side.
    terraces = [(62.0, "#9b7763"), (42.0, "#886451"), (25.0, colors.cliff_side), (11.0, "#472d27")]
    for (width, color) in terraces {
      sheet.trace_outline(cliff, shift: sunlight * -3.5)
      sheet.stroke("#e8c7a755", width + 1.8)
      sheet.stroke(color, width)
    }

    paint_gullies(sheet, cliff)
  })

  sheet.trace_outline(cliff)
  sheet.stroke(edge_color, 1.6)
}

fn paint_gullies(sheet: Sheet, cliff: Outline) {
  for edge in cliff.edges {
    (from, to) = (edge.from.meters(), edge.to.meters())
    for share in [0.1, 0.35, 0.6, 0.85] {
      foot = from.toward(to, share)
      gully = (to - from).turned_right().with_length(9.0 + 6.0 * (foot.x * foot.y).sin())
      sheet.trace([foot - gully, foot + gully])
      sheet.stroke("{edge_color}50", 0.9)
    }
  }
}
