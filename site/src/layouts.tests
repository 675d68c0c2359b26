// What has to be in view in which window. site/layouts.css says what the layouts are.
import test_tabs { BrowserTab, css }
import ./player {
  hint, is_adjusting, map, open_at_the_needle, open_game, open_on_a_phone, open_with_clicks,
  out_of_view, send_and_skip,
}
import ./rules/missions { MissionId }

with test_tabs

// How much a window shows with no scrolling. Each of these takes in those before it.
type InView = whatever_fits | map_and_tools | figures_too | everything

table targets(in_view: InView) -> List<Text> {
  :whatever_fits => []
  :map_and_tools => [map, css(".tools button")]
  :figures_too   => [css("h1, .hint"), css("header button"), css("dt"), css("dd")]
  :everything    => [css(".next-step button"), css("#map, .stage :is(h3, p, button)")]
}

data Screen { width: Int, height: Int, in_view: InView, least_map_width: Int = 200 }

const roomy_and_small: List<Screen> = [
  Screen { width: 1280, height: 800, in_view: :map_and_tools, least_map_width: 904 },
  Screen { width: 1366, height: 650, in_view: :map_and_tools, least_map_width: 789 },
  Screen { width: 1024, height: 600, in_view: :map_and_tools, least_map_width: 648 },
  Screen { width: 640, height: 540, in_view: :map_and_tools, least_map_width: 364 },
]

const sideways: List<Screen> = [
  Screen { width: 545, height: 256, in_view: :everything, least_map_width: 245 },
  Screen { width: 545, height: 480, in_view: :everything },
  Screen { width: 568, height: 320, in_view: :everything, least_map_width: 348 },
  Screen { width: 667, height: 375, in_view: :everything },
  Screen { width: 844, height: 390, in_view: :everything, least_map_width: 460 },
  Screen { width: 932, height: 430, in_view: :everything },
  Screen { width: 1400, height: 480, in_view: :everything },
]

// These have a mouse, so their buttons are smaller than a phone's.
const upright: List<Screen> = [
  Screen { width: 320, height: 696, in_view: :everything, least_map_width: 206 },
  Screen { width: 360, height: 690, in_view: :everything },
  Screen { width: 390, height: 690, in_view: :everything },
  Screen { width: 390, height: 800, in_view: :everything, least_map_width: 276 },
]

const shortest_phones: List<Screen> = [
  Screen { width: 390, height: 664, in_view: :figures_too, least_map_width: 256 },
  Screen { width: 375, height: 667, in_view: :figures_too, least_map_width: 256 },
]

const upright_phones =
  every_pair([360, 375, 390, 430], [664, 700, 754, 792, 793, 900], :figures_too)

// These lie on both sides of each size at which one layout gives way to another.
const edges = every_pair([320, 544, 545, 640, 896, 897], [256, 480, 481, 1000], :whatever_fits)

fn every_pair(widths: [Int], heights: [Int], in_view: InView) -> List<Screen> {
  widths.flat_map(width => heights.map(height => Screen { width, height, in_view }))
}

// All that's wrong with the page, once the window is this screen's size.
fn faults(tab: BrowserTab, screen: Screen) -> List<Text> {
  wanted = InView.all[..Int(screen.in_view) + 1].flat_map(in_view => targets(in_view))
  var found = out_of_view(tab, screen.width, screen.height, wanted).map(it => "{it} is out of view")
  if tab.bounding_box(map).width < F64(screen.least_map_width) { found.push("the map is small") }
  if tab.bounding_boxes(css(".tools button")).size != 7 { found.push("a tool is missing") }
  if is_anything_covered(tab) { found.push("something is covered") }
  if tab.overflows_horizontally(css("html")) { found.push("the page is too wide") }
  if screen.in_view == :everything
      and tab.overflows_horizontally(css(".console, .console button, .tools, .tools button")) {
    found.push("words spill out")
  }

  found.map(fault => "at {screen.width} by {screen.height}, {fault}")
}

// Only "Skip ahead" is meant to lie on the map.
fn is_anything_covered(tab: BrowserTab) -> Bool {
  top = tab.bounding_box(css("header")).y
  boxes = tab.bounding_boxes(css("h1, button:not(.skip), canvas"))
  any index, box in boxes {
    box.y < top or boxes[..index].any(other => other.overlaps(box))
  }
}

fn faults_in_each(tab: BrowserTab, screens: [Screen]) -> List<Text> {
  screens.flat_map(screen => {
    tab.resize(screen.width, screen.height)
    faults(tab, screen)
  })
}

type Scene = blank | most_sites | adjusting | drawn | waiting | complete

fn open_at(scene: Scene) -> BrowserTab {
  tab = match scene {
    :blank => open_game(address: "/?mission=needle&seed=5")
    :most_sites => open_game(address: "/?mission=labyrinth&seed=5")
    :adjusting => open_at_the_needle()
    :drawn | :waiting | :complete => open_with_clicks([(600, 220), (842, 330)])
  }

  if scene == :adjusting { tab.click("Adjust") }
  if scene == :waiting { tab.click("Send to Mars") }
  if scene == :complete { send_and_skip(tab) }
  expect tab.is_visible("Next mission") == (scene == :complete)
  expect tab.is_visible(css(".hint")) == (scene is :blank | :most_sites | :adjusting)
  tab
}

test "in a window of any shape, the map is usable, and nothing is covered or cut off" {
  set_time_limit(240s)
  expect faults_in_each(open_at(each(Scene.drawn, Scene.complete)), edges) == []
}

test "in any short, wide window, all that's needed to play is in view, at every stage" {
  set_time_limit(240s)
  expect faults_in_each(open_at(each(Scene.all)), sideways) == []
}

test "in a taller window, the map and its tools are in view, and in an upright one every control" {
  set_time_limit(240s)
  tab = open_at(each(Scene.blank, Scene.adjusting))
  expect faults_in_each(tab, roomy_and_small + upright) == []
}

fn open_any_mission_on(phone: Screen) -> BrowserTab {
  open_on_a_phone("/?mission={each(MissionId.all).name}&seed=5", phone.width, phone.height)
}

fn suits_a_finger(tab: BrowserTab) -> Bool {
  tab.bounding_boxes(css(".tools button")).all(tool => tool.height >= 44.0)
}

test "on an upright phone, the map, the tools and the figures are in view while I draw and adjust" {
  set_time_limit(240s)
  phone = each(shortest_phones)
  tab = open_any_mission_on(phone)
  for stage in 0..3 {
    if stage == 1 {
      tab.finger_down(map, 128.0, 200.0)
      tab.finger_up()
    }

    if stage == 2 { tab.tap("Adjust") }
    expect faults(tab, phone) == [] and suits_a_finger(tab) and is_adjusting(tab) == (stage == 2)
    expect tab.bounding_box(map).height >= 410.0
  }
}

test "no briefing, hint or sol pushes the figures off any upright phone that's 664 high or more" {
  set_time_limit(240s)
  tab = open_any_mission_on(shortest_phones[0])

  // A short drive leads to the second sol, where a link has no line, and the hint is long.
  for key in ["up", "enter"] { tab.press_in(map, key) }
  send_and_skip(tab)
  tab.click("Plan sol 2")
  tab.press("l")
  for phone in upright_phones {
    tab.resize(phone.width, phone.height)
    tab.scroll_by(css(".tools"), 0.0, -1000.0)
    expect faults(tab, phone) == [] and suits_a_finger(tab)
  }

  expect hint(tab).contains("no line")
}

fn map_size(tab: BrowserTab, width: Int, height: Int) -> (F64, F64) {
  tab.resize(width, height)
  box = tab.bounding_box(map)
  (box.width.round(), box.height.round())
}

test "the map's size is known to the pixel, with a mouse and with touch" {
  tab = open_at(:blank)
  expect map_size(tab, 1920, 1080) == (1477.0, 923.0) and map_size(tab, 897, 700) == (521.0, 326.0)
  expect map_size(tab, 896, 700).0 == 620.0
  phone = open_on_a_phone("/?mission=needle&seed=5", 768, 1024)
  expect map_size(phone, 768, 1024) == (425.0, 680.0)
  expect map_size(phone, 390, 844) == (276.0, 442.0) and map_size(phone, 360, 740) == (246.0, 394.0)
}
