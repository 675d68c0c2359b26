import test_tabs
import ./player { battery, draw, map, open_game, pixels }

with test_tabs

test "Redo brings back a stroke that an incoming call interrupted" {
  tab = open_game()
  tab.finger_down(map, pixels(tab, 202), pixels(tab, 400))
  tab.finger_move(map, pixels(tab, 802), pixels(tab, 400))
  expect battery(tab) == "250 m left"
  tab.cancel_touch()
  expect battery(tab) == "950 m left" and tab.is_enabled("Redo")
  tab.click("Redo")
  expect battery(tab) == "250 m left"
}

type Interruption = undo_key | clear_key | canceled_touch

test "whatever takes a stroke off the map, one press brings it back, and the earlier ones stay" {
  set_time_limit(120s)
  tab = open_game()
  draw(tab, [(202, 400)])
  tab.focus(map)
  tab.finger_down(map, pixels(tab, 402), pixels(tab, 400))
  match each(Interruption.all) {
    :undo_key => tab.press("ctrl+z")
    :clear_key => tab.press("c")
    :canceled_touch => tab.cancel_touch()
  }

  expect battery(tab) != "650 m left"
  tab.press(if tab.is_enabled("Redo") { "ctrl+shift+z" } else { "ctrl+z" })
  expect battery(tab) == "650 m left"
  tab.press("ctrl+z")
  expect battery(tab) == "850 m left"
}

test "an interrupted touch that drew nothing takes nothing back" {
  tab = open_game()
  draw(tab, [(202, 400)])
  tab.finger_down(map, pixels(tab, 202), pixels(tab, 400))
  tab.cancel_touch()
  expect battery(tab) == "850 m left" and tab.is_disabled("Redo")
}
