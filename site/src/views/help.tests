import test_tabs { BoundingBox, BrowserTab, css, role }
import ../player { battery, draw, map, open_game, pixels, text_of }

with test_tabs

test "the map says how to start, and why the line has stopped" {
  tab = open_game()
  expect text_of(tab, ".hint").starts_with("Drag or click")
  draw(tab, [(900, 250)])
  expect text_of(tab, ".hint") == ""
  draw(tab, [(100, 250)])
  expect text_of(tab, ".hint").starts_with("The battery is empty")
}

test "keys don't change the plan behind the instructions" {
  tab = open_game()
  draw(tab, [(202, 400)])
  tab.click("How to play")
  expect tab.count(role(:dialog)) == 1
  for key in ["c", "escape"] { tab.press(key) }
  expect tab.count(role(:dialog)) == 0 and battery(tab) == "850 m left"
}

test "a double click on Got it only closes the instructions" {
  tab = open_game(address: "/?mission=first_tracks&seed=77")

  // In the larger window, the button lies over the map.
  (width, height) = each((1280, 800), (1600, 1000))
  tab.resize(width, height)
  tab.click("How to play")
  tab.double_click("Got it")
  expect tab.count(role(:dialog)) == 0 and battery(tab) == "950 m left" and tab.is_disabled("Undo")
}

test "the instructions say what green and violet mean" {
  tab = open_game()
  tab.click("How to play")
  expect tab.has_text(role(:dialog), "are green just while a landmark is correcting it")
  expect tab.has_text(role(:dialog), "against one is violet")
}

test "the instructions explain adjusting, by the pointer and by the keys" {
  tab = open_game()
  tab.click("How to play")
  for words in ["red number", "choose Adjust", "Remove takes out", "dashed", "the previous bend"] {
    expect tab.has_text(role(:dialog), words)
  }
}

test "the instructions mention Copy link, and list its key" {
  tab = open_game()
  tab.click("How to play")
  expect tab.has_text(role(:dialog), "Copy link gives a friend")
  expect tab.has_text(role(:dialog), "open the link in a private window")
  expect text_of(tab, ".keys").contains("Copy link L")
}

test "on a phone on its side, the hint is clear of the Labyrinth's rover" {
  tab = open_game(address: "/?mission=labyrinth&seed=5")
  (width, height) = each((568, 320), (844, 390))
  tab.resize(width, height)
  corner = tab.bounding_box(map)
  (x, y) = (corner.x + pixels(tab, 70), corner.y + pixels(tab, 520))
  rover = BoundingBox { x: x - 13.0, y: y - 13.0, width: 26.0, height: 26.0 }
  expect not tab.bounding_box(css(".hint")).overlaps(rover)
}

// A small upright phone scrolls to show the map, which doesn't count as moving it.
fn map_on_page(tab: BrowserTab) -> BoundingBox {
  box = tab.bounding_box(map)
  BoundingBox { ..box, y: box.y - tab.bounding_box(css("html")).y }
}

// After the first sol the rover may be anywhere, so no part of the map will do.
test "in any window, a hint covers none of the map or its controls, and the map doesn't move for it" {
  set_time_limit(240s)
  tab = open_game()
  (width, height) =
    each((1280, 800), (640, 481), (844, 390), (568, 320), (545, 256), (390, 800), (320, 568))
  tab.resize(width, height)
  at_first = map_on_page(tab)
  for has_hint in [true, false, true] {
    expect map_on_page(tab) == at_first and tab.is_visible(css(".hint")) == has_hint
    if has_hint {
      hint = tab.bounding_box(css(".hint"))
      expect hint.y + hint.height <= F64(height) and hint.x + hint.width <= F64(width)
      expect not tab.bounding_boxes(css("canvas, button, dd")).any(box => box.overlaps(hint))
    }

    // The first turn draws a little, and the second runs the battery flat.
    for turn in 0..if has_hint { 1 } else { 8 } {
      tab.point_at(
        map,
        at_first.width * 0.5,
        at_first.height * if turn % 2 == 0 { 0.6 } else { 0.2 },
      )
      tab.pointer_down()
      tab.pointer_up()
    }
  }

  // This is the longest kind of hint.
  tab.click("Adjust")
  expect text_of(tab, ".hint").ends_with("out of reach.") and map_on_page(tab) == at_first
  hint = tab.bounding_box(css(".hint"))
  expect not tab.bounding_boxes(css("canvas, button, dd")).any(box => box.overlaps(hint))
}

test "the hint says how much of the line is out of reach, until it's sent" {
  tab = open_game(address: "/?mission=first_tracks&seed=77")
  draw(tab, [(600, 20)])
  draw(tab, [(842, 330)])
  expect text_of(tab, ".hint") == "The battery is empty. 65 m is out of reach."
  tab.click("Send to Mars")
  expect text_of(tab, ".hint") == ""
}

test "with an empty battery, neither the rest of a drag nor another stroke adds anything" {
  tab = open_game()
  draw(tab, [(902, 400), (900, 248), (500, 100)])
  expect text_of(tab, ".hint") == "The battery is empty. Undo, or send this much."
  draw(tab, [(100, 100), (200, 100)])
  expect text_of(tab, ".hint") == "The battery is empty. Undo, or send this much."
  tab.click("Undo")
  expect battery(tab) == "950 m left"
}

test "the map doesn't move for the longest hints about links" {
  set_time_limit(120s)
  tab = open_game()
  (width, height) = each((640, 481), (545, 256), (320, 568))
  tab.resize(width, height)
  at_first = map_on_page(tab)
  tab.press("l")
  expect text_of(tab, ".hint").contains("no line") and map_on_page(tab) == at_first
  tab.visit("{tab.address()}#line=")
  expect text_of(tab, ".hint").contains("couldn't be read") and map_on_page(tab) == at_first
}
