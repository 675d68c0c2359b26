import test_tabs
import ./player {
  battery, draw, figures, is_adjusting, link_77, map, open_game, pixels, press_all, seed_77,
}

with test_tabs

test "Undo takes back a whole stroke, or a Clear, and Redo repeats it" {
  tab = open_game()
  draw(tab, [(202, 400)])
  draw(tab, [(200, 298), (302, 300)])

  // This is too short to add a step, so it isn't something to undo.
  draw(tab, [(302, 300)])
  for (button, meters) in [("Clear", 950), ("Undo", 650), ("Undo", 850), ("Redo", 650)] {
    tab.click(button)
    expect battery(tab) == "{meters} m left"
  }
}

test "Redo brings back a stroke that an incoming call interrupted" {
  tab = open_game()
  tab.finger_down(map, pixels(tab, 202), pixels(tab, 400))
  tab.finger_move(map, pixels(tab, 802), pixels(tab, 400))
  expect battery(tab) == "250 m left"
  tab.cancel_touch()
  expect battery(tab) == "950 m left" and tab.is_enabled("Redo")
  tab.click("Redo")
  expect battery(tab) == "250 m left"
}

type Interruption = undo_key | clear_key | canceled_touch

test "whatever takes a stroke off the map, one press brings it back, and the earlier ones stay" {
  set_time_limit(120s)
  tab = open_game()
  draw(tab, [(202, 400)])
  tab.focus(map)
  tab.finger_down(map, pixels(tab, 402), pixels(tab, 400))
  match each(Interruption.all) {
    :undo_key => tab.press("ctrl+z")
    :clear_key => tab.press("c")
    :canceled_touch => tab.cancel_touch()
  }

  expect battery(tab) != "650 m left"
  tab.press(if tab.is_enabled("Redo") { "ctrl+shift+z" } else { "ctrl+z" })
  expect battery(tab) == "650 m left"
  tab.press("ctrl+z")
  expect battery(tab) == "850 m left"
}

test "an interrupted touch that drew nothing takes nothing back" {
  tab = open_game()
  draw(tab, [(202, 400)])
  tab.finger_down(map, pixels(tab, 202), pixels(tab, 400))
  tab.cancel_touch()
  expect battery(tab) == "850 m left" and tab.is_disabled("Redo")
}

test "a drag, a link, a key's move, a removal and Clear are each one step of Undo" {
  set_time_limit(120s)
  tab = open_game(address: seed_77)
  draw(tab, [(202, 400), (402, 400), (400, 218)])
  expect battery(tab) == "470 m left"
  tab.visit(link_77)
  expect battery(tab) == "155 m left"
  press_all(tab, "a up")
  expect figures(tab) == "259 | 41 | 0" and battery(tab) == "165 m left"
  for (key, meters) in [("delete", 420), ("c", 950)] {
    tab.press(key)
    expect battery(tab) == "{meters} m left"
  }

  for meters in [420, 165, 155, 470, 950] {
    tab.click("Undo")
    expect battery(tab) == "{meters} m left" and not is_adjusting(tab)
  }

  for meters in [470, 155, 165] {
    tab.click("Redo")
    expect battery(tab) == "{meters} m left"
  }

  tab.reload()
  expect figures(tab) == "259 | 41 | 0"
}
