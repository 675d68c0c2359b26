import test_tabs
import ./player {
  battery, click_on_map, figures, hint, is_adjusting, map, open_game, point_at, press_all,
}

with test_tabs

test "a plan can be drawn, mended and sent with the keyboard alone" {
  tab = open_game()
  tab.focus(map)
  press_all(tab, "right right enter up shift+up space")
  expect battery(tab) == "885 m left"
  for (key, meters) in [("ctrl+z", 910), ("ctrl+shift+z", 885), ("c", 950), ("ctrl+z", 885)] {
    tab.press(key)
    expect battery(tab) == "{meters} m left"
  }

  press_all(tab, "ctrl+enter ctrl+z c")
  expect tab.is_focused("Skip ahead") and battery(tab) == "885 m left"
}

test "undoing in the middle of a stroke ends it, and takes back just that stroke" {
  tab = open_game()
  tab.press_in(map, "right")
  tab.press("enter")
  point_at(tab, 222, 400)
  tab.pointer_down()
  expect battery(tab) == "830 m left"
  tab.press("ctrl+z")
  point_at(tab, 400, 400)
  tab.pointer_up()
  expect battery(tab) == "930 m left"
}

test "bends can be chosen, moved and removed by the keys, and each change is one step of Undo" {
  set_time_limit(120s)
  tab = open_game(address: "/?mission=labyrinth&seed=5")
  click_on_map(tab, [(270, 420), (250, 290), (240, 130), (323, 54)])
  press_all(tab, "a ,")
  expect hint(tab) == "Bend 3 of 4: 3 stuck on the way here"
  press_all(tab, ", left")
  expect figures(tab) == "277 | 21 | 2" and battery(tab) == "475 m left"
  tab.press("shift+right")
  expect figures(tab) == "276 | 21 | 3"
  tab.press(each("delete", "backspace"))
  expect hint(tab).starts_with("Bend 1 of 3")
  expect figures(tab) == "262 | 36 | 2" and battery(tab) == "480 m left"
  press_all(tab, "ctrl+z ctrl+z ctrl+z")
  expect figures(tab) == "264 | 33 | 3"
}

test "comma and period stop at the ends, Enter adds a bend halfway, and A goes back to drawing" {
  set_time_limit(120s)
  tab = open_game()
  tab.press_in(map, "a")
  click_on_map(tab, [(182, 400), (342, 400)])
  press_all(tab, "delete backspace")
  expect not is_adjusting(tab) and battery(tab) == "710 m left"
  for (keys, chosen) in [("a . .", "2 of 2"), (", , ,", "1 of 2"), (". enter", "2 of 3")] {
    press_all(tab, keys)
    expect hint(tab).starts_with("Bend {chosen}") and battery(tab) == "710 m left"
  }

  // With the last bend gone, the line ends at the new one.
  press_all(tab, ". delete")
  expect battery(tab) == "790 m left"
  press_all(tab, "a right enter")
  expect not is_adjusting(tab) and battery(tab) == "770 m left"
  tab.key_down("a")
  tab.key_repeat("a")
  tab.key_up("a")
  expect hint(tab).starts_with("Bend 3 of 3")
}

test "the arrows move a bend in the screen's directions, and not off the map" {
  set_time_limit(120s)
  tab = open_game()
  click_on_map(tab, [(952, 400)])
  tab.resize(390, 800)

  // The map is turned here, so up is east.
  press_all(tab, "a down shift+down")
  expect battery(tab) == "125 m left"
  press_all(tab, "up up up up ctrl+z")
  expect battery(tab) == "105 m left"
}

test "a key in the middle of a drag ends the drag, which is kept and can be undone" {
  set_time_limit(120s)
  tab = open_game()
  click_on_map(tab, [(202, 400)])
  tab.press("a")
  tab.pointer_down()
  point_at(tab, 302, 400)
  tab.press(each("a", ","))
  point_at(tab, 502, 400)
  tab.pointer_up()
  expect battery(tab) == "750 m left" and battery(open_game()) == "750 m left"
  tab.press("ctrl+z")
  expect battery(tab) == "850 m left"
}
