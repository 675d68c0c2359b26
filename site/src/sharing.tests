import test_tabs { BrowserTab, css, role, wait }
import ./player {
  Milestone, battery, click_on_map, draw, figures, game_at, hint, is_adjusting, map, open_game,
  point_at, text_of,
}

with test_tabs

const seed_77 = "/?mission=first_tracks&seed=77"
const no_line_hint = "Link copied. It has no line, only the mission and the seed."

// A link has to name its site, but a test's tab is opened by the rest.
fn path_of(address: Str) -> Text {
  (_, some(after_scheme)) = address.cut_text("://") else panic("the link has no site")
  "/{after_scheme.cut('/').1 else panic("the link has no path")}"
}

fn copied_path(tab: BrowserTab) -> Text { path_of(tab.copied() else panic("nothing was copied")) }

fn copy_from(tab: BrowserTab) -> Text {
  tab.click("Copy link")
  copied_path(tab)
}

// All that the game shows and keeps, apart from the hint.
fn game_state(tab: BrowserTab) -> (Text, Text, List<Text?>, List<Bool>) {
  (
    tab.address(),
    text_of(tab, "nav, .orders, .console, #leg"),
    tab.stored_keys(:local).map(key => tab.stored(:local, key)),
    [tab.is_enabled("Undo"), tab.is_enabled("Redo"), is_adjusting(tab)],
  )
}

test "at every stage, a link has a line just when the first sol does, and copying changes nothing" {
  set_time_limit(240s)
  milestone = each(Milestone.all)
  tab = game_at(milestone)
  before = game_state(tab)
  path = copy_from(tab)
  (short, code) = path.cut_text("#line=")
  has_line = milestone is :line_drawn | :plan_sent | :report_shown
  expect short == "/?mission=first_tracks&seed=1" and (code is not none) == has_line
  expect hint(tab) == if has_line { "Link copied" } else { no_line_hint }
  expect tab.texts(role(:status)).has(hint(tab))
  expect game_state(tab) == before
}

test "L copies while adjusting, and leaves the chosen bend and Redo as they were" {
  set_time_limit(120s)
  tab = open_game()
  click_on_map(tab, [(202, 400), (302, 400), (402, 400), (502, 400)])
  for key in ["ctrl+z", "a", ","] { tab.press(key) }
  before = game_state(tab)
  tab.press("l")
  expect hint(tab) == "Link copied" and game_state(tab) == before and tab.is_focused(map)
  tab.press(",")
  expect hint(tab).starts_with("Bend 1 of 3")

  // Going back to how things were doesn't bring the old news back.
  tab.press(".")
  expect hint(tab).starts_with("Bend 2 of 3")
}

test "L in the middle of a drag doesn't end it" {
  set_time_limit(120s)
  tab = open_game()
  point_at(tab, 202, 400)
  tab.pointer_down()
  tab.press("l")
  expect hint(tab) == "Link copied" and tab.stored_keys(:local) == []
  point_at(tab, 302, 400)
  tab.pointer_up()
  expect battery(tab) == "750 m left" and hint(tab) == ""
  tab.click("Undo")
  expect battery(tab) == "950 m left"
}
