import test_tabs
import ./player { battery, map, open_game, point_at }

with test_tabs

test "a plan can be drawn, mended and sent with the keyboard alone" {
  tab = open_game()
  tab.focus(map)
  for key in ["right", "right", "enter", "up", "shift+up", "space"] { tab.press(key) }
  expect battery(tab) == "885 m left"
  for (key, meters) in [("ctrl+z", 910), ("ctrl+shift+z", 885), ("c", 950), ("ctrl+z", 885)] {
    tab.press(key)
    expect battery(tab) == "{meters} m left"
  }

  for key in ["ctrl+enter", "ctrl+z", "c"] { tab.press(key) }
  expect tab.is_focused("Skip ahead") and battery(tab) == "885 m left"
}

test "undoing in the middle of a stroke ends it, and takes back just that stroke" {
  tab = open_game()
  tab.press_in(map, "right")
  tab.press("enter")
  point_at(tab, 222, 400)
  tab.pointer_down()
  expect battery(tab) == "830 m left"
  tab.press("ctrl+z")
  point_at(tab, 400, 400)
  tab.pointer_up()
  expect battery(tab) == "930 m left"
}
