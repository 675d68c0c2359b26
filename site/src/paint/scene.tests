import test_tabs { BrowserTab, TestColor, css, wait }
import ../player {
  click_on_map, color_at, draw, figures, map, open_game, open_with_clicks, pixels, seed_1,
  send_and_skip, text_of,
}
import ../rules/expedition { Expedition }
import ../rules/grid { Point }
import ../rules/helpers { after_clicks }
import ../rules/rover { Rover }
import ./counts { place_counts }

with test_tabs

test "the map shows pale sand, red rock and a dark pit where the mission has them" {
  tab = open_game()
  expect color_at(tab, 350, 450).g > 105
  expect 45 < color_at(tab, 120, 450).g < 100
  expect color_at(tab, 690, 450).g < 45
}

// A line due east, across the first mission's sand, as the rules work it out.
fn sent_east() -> Expedition {
  var trip = after_clicks(:first_tracks, 1, [(552, 400)])
  trip.send()
  trip
}

fn color_under(tab: BrowserTab, rover: Rover) -> TestColor {
  place = rover.position.meters() * pixels(tab, 1)
  tab.color_at(map, place.x, place.y)
}

test "every possible rover is painted where the plan has it" {
  set_time_limit(120s)
  tab = open_game()
  draw(tab, [(552, 400)])
  wait(3s)
  for rover in sent_east().plan.last_frame().cloud { expect color_under(tab, rover).b > 200 }
}

test "the real rover's track is still in the dust on the next sol, and the preview has gone" {
  set_time_limit(120s)
  trip = sent_east()
  drive = trip.downlink() else panic("nothing was sent")
  real = [30, 50, 70, 80].map(step => drive.track[step])
  others = trip.plan.frames[50].cloud[..40].filter(rover => {
    not drive.track.any(passed => passed.position.is_within(6, rover.position))
  })

  expect others.size >= 20

  tab = open_game()
  wait(1s)
  under_real = real.map(rover => color_under(tab, rover))
  under_others = others.map(rover => color_under(tab, rover))
  draw(tab, [(552, 400)])
  wait(3s)
  send_and_skip(tab)
  tab.click("Plan sol 2")
  wait(1s)
  for index, rover in real { expect color_under(tab, rover).r < under_real[index].r - 15 }
  expect others.map(rover => color_under(tab, rover)) == under_others
}

test "a ring is painted at the radius that gives a sample, and a cliff where it stands" {
  tab = open_game()
  wait(1s)
  expect [862, 866, 870].map(x => color_at(tab, x, 330).g > 200) == [false, true, false]
  expect color_at(tab, 885, 85).b > 100 and color_at(tab, 885, 160).b < 60
}

// A line to Opal Alcove, which leaves some rovers against a cliff and some just short of the ring.
const to_the_alcove: List<(Int, Int)> = [(270, 420), (250, 290), (240, 130), (323, 54)]

fn open_at_the_alcove() -> (BrowserTab, Expedition) {
  tab = open_with_clicks(to_the_alcove, address: "/?mission=labyrinth&seed=5")
  tab.hover(css("h1"))
  wait(3s)
  (tab, after_clicks(:labyrinth, 5, to_the_alcove))
}

fn is_green(color: TestColor) -> Bool { color.g > color.r + 40 and color.g > color.b + 20 }
fn is_violet(color: TestColor) -> Bool { color.r > color.g + 40 and color.b > color.r }
fn is_pale_blue(color: TestColor) -> Bool { color.b > 200 and color.b > color.r + 30 }

fn is_a_dot(color: TestColor) -> Bool {
  is_pale_blue(color) or is_violet(color) or (is_green(color) and color.g > 200)
}

test "rovers that are held against a cliff are violet, and trails in a landmark's glow are green" {
  set_time_limit(120s)
  (tab, trip) = open_at_the_alcove()
  expect figures(tab) == "264 | 33 | 3"
  under_cliff = Point.nearest(Vector(320.0, 280.0))
  held = trip.plan.last_frame().cloud.filter(rover => rover.position.is_within(45, under_cliff))
  expect held.size >= 10 and held.all(rover => rover.is_touching_cliff and rover.sighting is none)
  for rover in held { expect is_violet(color_under(tab, rover)) }
  expect is_green(color_at(tab, 236, 150)) and color_at(tab, 236, 150).g > 180
}

test "the rovers that stop just short of a ring show over its name" {
  set_time_limit(120s)
  (tab, trip) = open_at_the_alcove()
  ring = trip.mission.sites[0].position
  short = trip.plan.last_frame().cloud.filter(rover => {
    rover.position.is_within(70, ring) and not rover.position.is_within(26, ring)
  })

  expect short.size >= 3
  for rover in short { expect is_a_dot(color_under(tab, rover)) }
}

test "nothing that marks a place is painted over a possible rover, on a large map or a small one" {
  set_time_limit(240s)

  // The cloud ends on a landmark, on its name, on a ring's edge and on the ring's name.
  (x, y) = each((660, 172), (660, 200), (814, 330), (840, 369))
  trip = after_clicks(:first_tracks, 1, [(600, 220), (x, y)])
  tab = open_with_clicks([(600, 220), (x, y)], address: seed_1)
  tab.hover(css("h1"))
  for (width, height) in [(1280, 800), (568, 320)] {
    tab.resize(width, height, pixel_ratio: 2.0)
    wait(3s)
    for rover in trip.plan.last_frame().cloud[..40] {
      if not rover.is_stuck { expect is_a_dot(color_under(tab, rover)) }
    }
  }
}

test "on a small phone on its side, Opal Alcove isn't printed over The Minotaur" {
  set_time_limit(120s)
  tab = open_game(address: "/?mission=labyrinth&seed=5")
  tab.resize(568, 320, pixel_ratio: 2.0)
  wait(1s)

  // This runs through the name, which is under its landmark and about 76 pixels wide.
  (x, y) = (pixels(tab, 150), pixels(tab, 70) + 16.0)
  row = List.filled_by(76, at => tab.color_at(map, x - 38.0 + F64(at), y))
  expect row.count(color => color.r > 180 and color.b > 200) >= 10
  expect row.count(color => color.r > 200 and color.b < 120) == 0
}

// How blue the map is at each meter of a stretch of the line below, which runs west along the top.
fn blues_from(tab: BrowserTab, x: Int) -> List<Int> {
  List.filled_by(30, meters => color_at(tab, x + meters, 40).b)
}

test "the part of the line that's out of reach is faint and dashed, and goes when it's sent" {
  set_time_limit(120s)
  tab = open_game()
  wait(1s)
  bare = blues_from(tab, 220)
  click_on_map(tab, [(100, 238), (662, 240), (660, 38), (200, 40)])
  tab.hover(css("h1"))
  wait(4s)
  lift = blues_from(tab, 220)
  dashes = List.filled_by(30, index => lift[index] - bare[index])
  expect dashes.count(it => it > 40) >= 10 and dashes.count(it => it == 0) >= 5
  expect lift.all(blue => blue < 180) and color_at(tab, 200, 240).b > 200
  tab.click("Send to Mars")
  wait(500ms)
  expect blues_from(tab, 220) == bare
}

fn is_red(color: TestColor) -> Bool { color.r > 220 and color.g < 120 and color.b > 70 }
fn is_ink(color: TestColor) -> Bool { color.r < 30 and color.b < 14 }

// Whether there are red digits on a dark patch.
fn shows_a_count(tab: BrowserTab, patch: Patch) -> Bool {
  colors = List.filled_by(48, at => {
    tab.color_at(map, patch.left + 2.0 + F64(at % 12), patch.top + 4.0 + 3.0 * F64(at / 12))
  })

  colors.count(is_red) >= 3 and colors.count(is_ink) >= 10
}

test "each leg that traps rovers shows its count in red, until the plan is sent" {
  set_time_limit(240s)
  clicks: List<(Int, Int)> = [(420, 220), (560, 310), (760, 306)]
  trip = after_clicks(:needle, 5, clicks)
  tab = open_with_clicks(clicks, address: "/?mission=needle&seed=5")
  tab.hover(css("h1"))
  wait(3s)

  // No name is near these two, so their spots don't depend on the browser's font.
  box = tab.bounding_box(map)
  counts = place_counts(trip, [], Viewport { width: box.width, height: box.height })
  expect counts.map(count => shows_a_count(tab, count.patch)) == [true, true]
  tab.click("Send to Mars")
  wait(500ms)
  expect counts.map(count => shows_a_count(tab, count.patch)) == [false, false]
}

test "a landmark sends no beam to rovers that can't see it" {
  tab = open_game()
  draw(tab, [(100, 178)])
  wait(2s)

  // This is between the Thumb and the rovers, which are due west of it and far out of range.
  expect color_at(tab, 600, 180).g < 150
}

test "the track that's shown is the previewed track of the rover that the report names" {
  trip = sent_east()
  real = trip.downlink()?.rover else panic("nothing was sent")

  tab = open_game()
  draw(tab, [(552, 400)])
  send_and_skip(tab)
  expect text_of(tab, "#report h3") == "Sol 1 · Yours was rover {real + 1}"
  expect tab.count(css("i.real:nth-child({real + 1})")) == 1
  for step in [30, 60, 80] {
    place = trip.plan.frames[step].cloud[real].position
    color = color_at(tab, (place.x + 50) / 100, (place.y + 50) / 100)
    expect color.r > 220 and color.b < 90
  }
}

test "a stuck rover is ringed in red, where it sank" {
  var trip = after_clicks(:first_tracks, 1, [(100, 442), (802, 440)])
  trip.send()
  end = trip.downlink()?.track.last()?.position else panic("nothing was sent")

  tab = open_game()
  draw(tab, [(100, 442), (802, 440)])
  send_and_skip(tab)
  expect [22, 23, 24].any(east => color_at(tab, end.x / 100 + east, end.y / 100).r > 200)
}
