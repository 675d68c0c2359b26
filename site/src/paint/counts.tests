import ../rules/helpers { after_clicks }
import ./names { place_names, widths_of }
import ./patch { gap }

const across_the_bridge: List<(Int, Int)> = [(420, 220), (560, 310), (760, 306), (862, 208)]

fn viewports() -> List<Viewport> {
  [240.0, 300.0, 348.0, 442.0, 460.0, 904.0, 2000.0].flat_map(long => [
    Viewport { width: long, height: long / 1.6 },
    Viewport { width: long / 1.6, height: long },
  ])
}

// Every count is there, in view, and clear of the names and of the other counts.
fn checked_counts(trip: Expedition, viewport: Viewport) -> List<Count> {
  names = place_names(trip.mission, widths_of(trip.mission, 7.5), viewport).filter_map(name => name)
  counts = place_counts(trip, names, viewport)
  expect counts.map(count => count.stuck) == trip.leg_risks().filter(stuck => stuck > 0)
  for index, count in counts {
    expect count.patch.left > -0.01 and count.patch.right < viewport.width + 0.01
    expect count.patch.top > -0.01 and count.patch.bottom < viewport.height + 0.01
    for other in names + counts[..index].map(it => it.patch) {
      expect gap(count.patch, other) >= 0.0
    }
  }

  counts
}

test "at any size, the counts are near their legs, and no rover ends up on one" {
  trip = after_clicks(:needle, 5, across_the_bridge)
  for viewport in viewports() {
    counts = checked_counts(trip, viewport)
    expect counts.map(count => count.stuck) == [1, 93, 2]
    expect viewport.place_at(counts[1].anchor.x, counts[1].anchor.y)
        .distance_to(Vector(660.0, 308.0))
      < 8.0
    for count in counts {
      expect count.patch.middle().distance_to(count.anchor) < 50.0
      for rover in trip.plan.last_frame().cloud {
        expect gap(count.patch, square(rover.position.meters(), 4.0, viewport)) >= 0.0
      }
    }
  }
}

test "a crowd of short legs by a pit all get their counts, even on the smallest map" {
  trip = after_clicks(
    :needle,
    5,
    across_the_bridge[..2] + List.filled_by(40, leg => (566 + 6 * leg, 310 + leg)),
  )
  expect trip.leg_risks().count(stuck => stuck > 0) >= 15
  for viewport in viewports() { _ = checked_counts(trip, viewport) }
}

test "a leg that runs out of reach has its count beside the part that's driven" {
  // The last leg starts 400 m along the line, and the battery lasts for 700 m of it.
  trip = after_clicks(:needle, 5, [(80, 532), (952, 530)])
  [count] =
    checked_counts(trip, Viewport { width: 960.0, height: 600.0 }) else panic("not one count")
  expect trip.meters_out_of_reach() == 170 and count.anchor == Vector(430.0, 530.0)
}
