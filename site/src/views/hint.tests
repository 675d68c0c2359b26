import test_tabs { BoundingBox, BrowserTab, css }
import ../player {
  draw, hint, kept_logbook, link_to, map, open_game, open_with_legs, pixels, seed_77,
  too_long_link_hint, too_long_move_hint,
}
import ../rules/helpers { short_legs }

with test_tabs

test "the map says how to start, and why the line has stopped" {
  tab = open_game()
  expect hint(tab).starts_with("Drag or click")
  draw(tab, [(900, 250)])
  expect hint(tab) == ""
  draw(tab, [(100, 250)])
  expect hint(tab).starts_with("The battery is empty")
}

test "the hint says how much of the line is out of reach, until it's sent" {
  tab = open_game(address: seed_77)
  draw(tab, [(600, 20)])
  draw(tab, [(842, 330)])
  expect hint(tab) == "The battery is empty. 65 m is out of reach."
  tab.click("Send to Mars")
  expect hint(tab) == ""
}

test "on a phone on its side, the hint is clear of the Labyrinth's rover" {
  tab = open_game(address: "/?mission=labyrinth&seed=5")
  (width, height) = each((568, 320), (844, 390))
  tab.resize(width, height)
  corner = tab.bounding_box(map)
  (x, y) = (corner.x + pixels(tab, 70), corner.y + pixels(tab, 520))
  rover = BoundingBox { x: x - 13.0, y: y - 13.0, width: 26.0, height: 26.0 }
  expect not tab.bounding_box(css(".hint")).overlaps(rover)
}

// A small upright phone scrolls to show the map, which doesn't count as moving it.
fn map_on_page(tab: BrowserTab) -> BoundingBox {
  box = tab.bounding_box(map)
  BoundingBox { ..box, y: box.y - tab.bounding_box(css("html")).y }
}

// After the first sol the rover may be anywhere, so no part of the map will do.
test "in any window, a hint covers none of the map or its controls, and the map doesn't move for it" {
  set_time_limit(240s)
  tab = open_game()
  (width, height) =
    each((1280, 800), (640, 481), (844, 390), (568, 320), (545, 256), (390, 800), (320, 568))
  tab.resize(width, height)
  at_first = map_on_page(tab)
  for has_hint in [true, false, true] {
    expect map_on_page(tab) == at_first and tab.is_visible(css(".hint")) == has_hint
    if has_hint {
      words = tab.bounding_box(css(".hint"))
      expect words.y + words.height <= F64(height) and words.x + words.width <= F64(width)
      expect not tab.bounding_boxes(css("canvas, button, dd")).any(box => box.overlaps(words))
    }

    // The first turn draws a little, and the second runs the battery flat.
    for turn in 0..if has_hint { 1 } else { 8 } {
      tab.point_at(
        map,
        at_first.width * 0.5,
        at_first.height * if turn % 2 == 0 { 0.6 } else { 0.2 },
      )
      tab.pointer_down()
      tab.pointer_up()
    }
  }

  // This is the longest kind of hint.
  tab.click("Adjust")
  expect hint(tab).ends_with("out of reach.") and map_on_page(tab) == at_first
  words = tab.bounding_box(css(".hint"))
  expect not tab.bounding_boxes(css("canvas, button, dd")).any(box => box.overlaps(words))
}

test "the map doesn't move for the longest hints about links" {
  set_time_limit(120s)
  tab = open_game()
  (width, height) = each((640, 481), (545, 256), (320, 568))
  tab.resize(width, height)
  at_first = map_on_page(tab)
  tab.press("l")
  expect hint(tab).contains("no line") and map_on_page(tab) == at_first
  tab.visit("{tab.address()}#line=")
  expect hint(tab).contains("couldn't be read") and map_on_page(tab) == at_first
}

test "the map doesn't move for the hints about the limit" {
  set_time_limit(120s)
  tab = open_with_legs(short_legs(500))
  (width, height) = each((640, 481), (545, 256), (320, 568))
  tab.resize(width, height)
  tab.press_in(map, "l")
  room = tab.bounding_box(css(".hints")).height
  for key in ["a", "enter"] { tab.press_in(map, key) }
  expect hint(tab) == too_long_move_hint and tab.bounding_box(css(".hints")).height == room
  tab.visit(link_to(short_legs(501)))
  expect hint(tab) == too_long_link_hint and tab.bounding_box(css(".hints")).height == room
  expect kept_logbook(tab).legs == short_legs(500)
}
