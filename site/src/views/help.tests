import test_tabs { role }
import ../player { battery, draw, open_game, press_all, text_of }

with test_tabs

test "keys don't change the plan behind the instructions" {
  tab = open_game()
  draw(tab, [(202, 400)])
  tab.click("How to play")
  expect tab.count(role(:dialog)) == 1
  press_all(tab, "c escape")
  expect tab.count(role(:dialog)) == 0 and battery(tab) == "850 m left"
}

test "the instructions say what green and violet mean" {
  tab = open_game()
  tab.click("How to play")
  expect tab.has_text(role(:dialog), "are green just while a landmark is correcting it")
  expect tab.has_text(role(:dialog), "against one is violet")
}

test "the instructions explain adjusting, by the pointer and by the keys" {
  tab = open_game()
  tab.click("How to play")
  for words in ["red number", "choose Adjust", "Remove takes out", "dashed", "the previous bend"] {
    expect tab.has_text(role(:dialog), words)
  }
}

test "the instructions mention Copy link, and list its key" {
  tab = open_game()
  tab.click("How to play")
  expect tab.has_text(role(:dialog), "Copy link gives a friend")
  expect tab.has_text(role(:dialog), "open the link in a private window")
  expect text_of(tab, ".keys").contains("Copy link L")
}
