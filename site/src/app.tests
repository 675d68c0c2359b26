import test_tabs { BrowserTab, css }
import ./player {
  click_on_map, draw, hint, is_adjusting, map, open_at_the_needle, open_game, open_on_a_phone,
  out_of_view, seed_77, send_and_skip, skip_to_report,
}
import ./rules/missions { MissionId }

with test_tabs

test "random clicks and keys never crash the page" {
  set_time_limit(240s)
  tab = open_game()
  draw(tab, [(400, 300)])
  tab.run_random_steps(30)
}

test "on a small phone on its side, no drawing tool lies under Send to Mars" {
  tab = open_game()
  tab.resize(568, 320)
  expect not tab.bounding_box("Rehearse").overlaps(tab.bounding_box("Send to Mars"))
}

fn is_laid_out_well(tab: BrowserTab) -> Bool {
  top = tab.bounding_box(css("header")).y
  boxes = tab.bounding_boxes(css("h1, button, canvas"))
  for index, box in boxes {
    if box.y < top or boxes[..index].any(other => other.overlaps(box)) { return false }
  }

  tab.bounding_box(map).width >= 200.0 and not tab.overflows_horizontally(css("html"))
}

test "in a window of any shape, the map is usable, and nothing is covered or cut off" {
  set_time_limit(240s)
  tab = open_game()
  draw(tab, [(660, 190), (843, 332)])
  is_complete = each(false, true)
  if is_complete { send_and_skip(tab) }

  // These lie on both sides of each size at which the layout changes.
  var bad_sizes = List<(Int, Int)>()
  for width in [320, 544, 545, 640, 896, 897] {
    for height in [256, 480, 481, 1000] {
      tab.resize(width, height)
      if not is_laid_out_well(tab) { bad_sizes.push((width, height)) }
    }
  }

  expect bad_sizes == []
}

test "on a phone on its side, the map, the figures, the tools and Send to Mars are in view together" {
  set_time_limit(120s)
  tab = open_game(address: "/?mission=labyrinth&seed=5")
  (width, height) = each((844, 390), (568, 320))
  tab.resize(width, height)
  wanted: List<Text> = [map, css("dd"), "Undo", "Redo", "Clear", "Rehearse", "Send to Mars"]
  expect out_of_view(tab, width, height, wanted + ["Copy link"]) == []
}

test "in any short, wide window, all that's needed to play is in view, at every stage" {
  set_time_limit(240s)
  tab = open_game(address: seed_77)
  var bad_sizes = List<(Int, Int)>()
  for stage in 0..4 {
    match stage {
      1 => click_on_map(tab, [(600, 220), (842, 330)])
      2 => tab.click("Send to Mars")
      3 => skip_to_report(tab)
      else => {}
    }

    wanted = [
      map,
      css("header button, dt, dd, .tools button, .next-step button, .stage :is(h3, p, button)"),
    ]
    for (width, height) in [
      (545, 256), (545, 480), (568, 320), (667, 375), (844, 390), (932, 430), (1400, 480),
    ] {
      tab.resize(width, height)
      is_spilling = tab.overflows_horizontally(css(".console, .console button, .tools"))
      if is_spilling or out_of_view(tab, width, height, wanted) != [] {
        bad_sizes.push((width, height))
      }
    }

    tab.resize(1280, 800)
  }

  expect bad_sizes == [] and tab.is_visible("Next mission")
}

test "on a phone, the map, the hint, the figures and the tools for adjusting are in view together" {
  set_time_limit(120s)
  tab = open_at_the_needle()
  tab.click("Adjust")
  for (width, height) in [(844, 390), (568, 320), (390, 800)] {
    tab.resize(width, height)
    wanted: List<Text> = [map, css(".hint"), css("dd"), "Adjust", "Remove", "Undo", "Send to Mars"]
    expect out_of_view(tab, width, height, wanted) == [] and is_laid_out_well(tab)
    expect not tab.overflows_horizontally(css(".tools, .tools button"))
  }
}

test "in an upright window that only just holds the game, every control is in view" {
  tab = open_game(address: "/?mission=needle&seed=5")
  for (width, height) in [(320, 696), (360, 690), (390, 690)] {
    tab.resize(width, height)
    expect out_of_view(tab, width, height, [map, css("button, dd")]) == []
  }
}

// The widths are those from before there was a link to copy.
test "Copy link is in view with the other tools, and costs the map nothing" {
  set_time_limit(120s)
  tab = open_game(address: "/?mission=needle&seed=5")
  for (width, height, map_width) in [
    (1280, 800, 904), (1366, 650, 789), (1024, 600, 648), (640, 540, 364), (844, 390, 460),
    (568, 320, 348), (545, 256, 245), (390, 800, 276), (320, 696, 206),
  ] {
    tab.resize(width, height)
    expect tab.bounding_box(map).width >= F64(map_width) and is_laid_out_well(tab)
    expect out_of_view(tab, width, height, [map, css(".tools button"), "Copy link"]) == []
  }
}

fn touch_the_map(tab: BrowserTab, x: F64, y: F64) {
  tab.finger_down(map, x, y)
  tab.finger_up()
}

// The page is at its top, so none of this was scrolled to.
fn is_ready_to_draw(tab: BrowserTab, width: Int, height: Int) -> Bool {
  wanted = [map, css("h1, .tools button, .forecast dd, .forecast dt")]
  tools = tab.bounding_boxes(css(".tools button"))
  out_of_view(tab, width, height, wanted) == []
    and tools.size == 7
    and tools.all(tool => tool.height >= 44.0)
    and is_laid_out_well(tab)
}

test "on an upright phone, the map, the tools and the figures are in view while I draw and adjust" {
  set_time_limit(240s)
  (width, height) = each((390, 664), (375, 667))
  tab = open_on_a_phone("/?mission={each(MissionId.all).name}&seed=5", width, height)
  for stage in 0..3 {
    if stage == 1 { touch_the_map(tab, 128.0, 200.0) }
    if stage == 2 { tab.tap("Adjust") }
    expect is_ready_to_draw(tab, width, height) and is_adjusting(tab) == (stage == 2)
    expect tab.bounding_box(map).width >= 256.0 and tab.bounding_box(map).height >= 410.0
  }
}

test "no briefing, hint or sol pushes the figures off any upright phone that's 664 high or more" {
  set_time_limit(240s)
  tab = open_on_a_phone("/?mission={each(MissionId.all).name}&seed=5", 390, 664)

  // A short drive leads to the second sol, where a link has no line, and the hint is long.
  for key in ["up", "enter"] { tab.press_in(map, key) }
  send_and_skip(tab)
  tab.click("Plan sol 2")
  tab.press("l")
  var bad_sizes = List<(Int, Int)>()
  for width in [360, 375, 390, 430] {
    for height in [664, 700, 754, 792, 793, 900] {
      tab.resize(width, height)
      tab.scroll_by(css(".tools"), 0.0, -1000.0)
      if not is_ready_to_draw(tab, width, height) { bad_sizes.push((width, height)) }
    }
  }

  expect bad_sizes == [] and hint(tab).contains("no line")
}

fn map_size(tab: BrowserTab, width: Int, height: Int) -> (F64, F64) {
  tab.resize(width, height)
  box = tab.bounding_box(map)
  (box.width.round(), box.height.round())
}

test "the map's size is known to the pixel, with a mouse and with touch" {
  tab = open_game(address: "/?mission=needle&seed=5")
  expect map_size(tab, 1920, 1080) == (1477.0, 923.0) and map_size(tab, 897, 700) == (521.0, 326.0)
  expect map_size(tab, 896, 700).0 == 620.0
  phone = open_on_a_phone("/?mission=needle&seed=5", 768, 1024)
  expect map_size(phone, 768, 1024) == (425.0, 680.0)
    and map_size(phone, 390, 844) == (276.0, 442.0)
  expect map_size(phone, 360, 740) == (246.0, 394.0)
}
