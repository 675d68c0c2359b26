import test_tabs { BrowserTab, css, role, wait }
import ./player {
  Milestone, battery, click_on_map, color_at, draw, figures, game_at, hint, is_adjusting,
  kept_logbook, key_77, link_77, map, open_as_friend, open_at_the_needle, open_game,
  open_with_clicks, open_with_legs, out_of_view, point_at, press_all, report, seed_1, seed_77,
  send_and_skip, text_of, times_asked, too_long_link_hint, too_long_move_hint,
}
import ./rules/helpers { long_legs, short_legs }

with test_tabs

const arrived_hint = "This line came from a link"
const sent_hint = "The link's line can't be used: you've already sent sol 1 here."
const no_line_hint = "Link copied. It has no line, only the mission and the seed."

// A link has to name its site, but a test's tab is opened by the rest.
fn path_of(address: Str) -> Text {
  (_, some(after_scheme)) = address.cut_text("://") else panic("the link has no site")
  "/{after_scheme.cut('/').1 else panic("the link has no path")}"
}

fn copied_path(tab: BrowserTab) -> Text { path_of(tab.copied() else panic("nothing was copied")) }

fn copy_from(tab: BrowserTab) -> Text {
  tab.click("Copy link")
  copied_path(tab)
}

// All that the game shows and keeps, apart from the hint.
fn game_state(tab: BrowserTab) -> (Text, Text, List<Text?>, List<Bool>) {
  (
    tab.address(),
    text_of(tab, "nav, .orders, .console, #phase"),
    tab.stored_keys(:local).map(key => tab.stored(:local, key)),
    [tab.is_enabled("Undo"), tab.is_enabled("Redo"), is_adjusting(tab)],
  )
}

test "at every stage, a link has a line just when the first sol does, and copying changes nothing" {
  set_time_limit(240s)
  milestone = each(Milestone.all)
  tab = game_at(milestone)
  before = game_state(tab)
  path = copy_from(tab)
  (short, code) = path.cut_text("#line=")
  has_line = milestone is :line_drawn | :plan_sent | :report_shown
  expect short == seed_1 and (code is not none) == has_line
  expect hint(tab) == if has_line { "Link copied" } else { no_line_hint }
  expect tab.texts(role(:status)).has(hint(tab))
  expect game_state(tab) == before
}

test "L copies while adjusting, and leaves the chosen bend and Redo as they were" {
  set_time_limit(120s)
  tab = open_game()
  click_on_map(tab, [(202, 400), (302, 400), (402, 400), (502, 400)])
  press_all(tab, "ctrl+z a ,")
  before = game_state(tab)
  tab.press("l")
  expect hint(tab) == "Link copied" and game_state(tab) == before and tab.is_focused(map)
  tab.press(",")
  expect hint(tab).starts_with("Bend 1 of 3")

  // Going back to how things were doesn't bring the old news back.
  tab.press(".")
  expect hint(tab).starts_with("Bend 2 of 3")
}

test "L in the middle of a drag doesn't end it" {
  set_time_limit(120s)
  tab = open_game()
  point_at(tab, 202, 400)
  tab.pointer_down()
  tab.press("l")
  expect hint(tab) == "Link copied" and tab.stored_keys(:local) == []
  point_at(tab, 302, 400)
  tab.pointer_up()
  expect battery(tab) == "750 m left" and hint(tab) == ""
  tab.click("Undo")
  expect battery(tab) == "950 m left"
}

test "a friend gets the line as one stroke, under the short address, to adjust or send" {
  set_time_limit(120s)
  tab = open_at_the_needle()
  friend = open_as_friend(copy_from(tab))
  expect hint(tab) == "Link copied" and hint(friend) == arrived_hint
  expect figures(friend) == "108 | 96 | 96" and battery(friend) == "245 m left"
  expect friend.address() == "/?mission=needle&seed=5"
  friend.click("Undo")
  expect battery(friend) == "1100 m left" and hint(friend).starts_with("Drag or click")
  for button in ["Redo", "Adjust"] { friend.click(button) }
  for (bend, stuck) in [(4, 2), (3, 93), (2, 1), (1, 0)] {
    expect hint(friend) == "Bend {bend} of 4: {stuck} stuck on the way here"
    friend.press(",")
  }

  send_and_skip(friend)
  expect report(friend) == "Sol 1 · Yours was rover 246 | Mission complete"
  expect friend.is_visible("Mission 2, Eye of the Needle: 2 stars")
}

test "a curve arrives with its corner and its bends, and is kept to the last digit" {
  set_time_limit(120s)
  tab = open_game(address: seed_77)
  draw(tab, [(202, 400), (402, 400), (400, 218)])
  click_on_map(tab, [(603, 220), (842, 330)])
  tab.press("l")
  friend = open_as_friend(copied_path(tab))
  expect figures(friend) == "284 | 16 | 0" and battery(friend) == "5 m left"
  expect kept_logbook(friend) == kept_logbook(tab)
  wait(250ms)
  expect color_at(friend, 396, 400).b > 180 and color_at(friend, 400, 396).b > 180
  friend.click("Adjust")
  expect hint(friend).starts_with("Bend 8 of 8")
}

test "the part that's out of reach arrives too, and a reload keeps the friend's own change" {
  set_time_limit(120s)
  friend = open_as_friend(copy_from(open_with_clicks([(600, 20), (842, 330)])))
  expect figures(friend) == "0 | 264 | 36" and battery(friend) == "Empty"
  expect hint(friend) == "{arrived_hint}. 65 m is out of reach."
  friend.click("Adjust")
  draw(friend, [(600, 20), (600, 220)])
  expect figures(friend) == "281 | 18 | 1" and battery(friend) == "155 m left"
  friend.reload()
  expect figures(friend) == "281 | 18 | 1" and battery(friend) == "155 m left"
  expect hint(friend) == "" and times_asked(friend) == 0
}

type Opener = same_tab | same_tab_from_elsewhere | new_tab

test "a link's line replaces the one that I was drawing, and one Undo brings mine back" {
  set_time_limit(240s)
  first = open_with_clicks([(600, 220), (842, 330)])
  path = copy_from(first)
  first.click("Clear")
  draw(first, [(690, 440)])
  expect figures(first) == "0 | 88 | 212"
  opener = each(Opener.all)
  if opener == :same_tab_from_elsewhere { first.visit("/?mission=needle&seed=5") }
  if opener != :new_tab { first.visit(path) }
  tab = if opener == :new_tab { open_game(address: path) } else { first }
  expect figures(tab) == "281 | 18 | 1" and battery(tab) == "155 m left"
  expect hint(tab) == arrived_hint and tab.address() == seed_77 and figures(first) == figures(tab)
  tab.click("Undo")
  expect figures(tab) == "0 | 88 | 212" and battery(tab) == "360 m left"
  expect figures(first) == figures(tab)

  // The same link works again.
  tab.visit(path)
  expect figures(tab) == "281 | 18 | 1"
}

test "a link to the line that's already there leaves nothing to undo" {
  set_time_limit(120s)
  tab = open_game(address: copy_from(open_with_clicks([(202, 400)])))
  expect battery(tab) == "850 m left" and hint(tab) == arrived_hint and tab.is_disabled("Undo")
}

test "a link from the report gives an unsent line, with no track and no stars" {
  set_time_limit(120s)
  tab = open_with_clicks([(600, 220), (842, 330)])
  send_and_skip(tab)
  friend = open_as_friend(copy_from(tab))
  expect report(tab) == "Sol 1 · Yours was rover 272 | Mission complete"
  expect tab.is_visible("Mission 1, First Tracks: 3 stars")
  expect figures(friend) == "281 | 18 | 1" and report(friend) == ""
  expect friend.is_visible("Mission 1, First Tracks: 0 stars")
  send_and_skip(friend)
  expect report(friend) == "Sol 1 · Yours was rover 272 | Mission complete"
}

test "a link from the second sol has no line, and opens the first" {
  set_time_limit(120s)
  tab = open_with_clicks([(600, 220)])
  send_and_skip(tab)
  tab.click("Plan sol 2")
  draw(tab, [(842, 330)])
  friend = open_as_friend(copy_from(tab))
  expect hint(tab) == no_line_hint and friend.address() == seed_77
  expect text_of(friend, "#sol") == "Sol 1 of 2" and battery(friend) == "950 m left"
  expect hint(friend).starts_with("Drag or click")
}

test "a link that's cut short opens without its line, and says so" {
  set_time_limit(120s)
  path = copy_from(open_at_the_needle())
  friend = open_as_friend(path[..path.size - 10])
  expect hint(friend) == "The link's line couldn't be read. It may have been cut short."
  expect friend.address() == "/?mission=needle&seed=5" and battery(friend) == "1100 m left"
  expect friend.is_disabled("Undo") and friend.stored_keys(:local) == []
  draw(friend, [(182, 130)])
  expect battery(friend) == "1000 m left" and hint(friend) == ""
}

test "a link whose seed has been edited leaves that try's own line alone" {
  set_time_limit(120s)
  path = copy_from(open_with_clicks([(302, 400)]))
  tab = game_at(:line_drawn)
  tab.visit(path.replace("seed=77", "seed=1"))
  expect hint(tab) == "The link's line was drawn for another mission or seed."
  expect battery(tab) == "850 m left"
}

test "a link never changes a plan that has been sent, or a later sol's" {
  set_time_limit(240s)
  friend = open_as_friend(seed_1)
  draw(friend, [(100, 298)])
  path = copy_from(friend)
  tab = game_at(each(Milestone.plan_sent, Milestone.report_shown, Milestone.next_sol))
  before = game_state(tab)
  tab.visit(path)
  expect hint(tab) == sent_hint and game_state(tab) == before
  second = open_game(address: path)
  expect hint(second) == sent_hint and game_state(second) == before
}

test "a link doesn't change a sent plan that this tab hasn't heard of" {
  set_time_limit(120s)
  tab = open_with_clicks([(202, 400)])
  path = copy_from(tab)
  draw(tab, [(302, 400)])
  sent = tab.stored(:local, key_77)?.replace(`"drawing"`, `"sent"`)
  tab.store(:local, key_77, sent, is_heard: false)
  tab.visit(path)
  expect hint(tab) == sent_hint and battery(tab) == "750 m left"
  expect tab.stored(:local, key_77) == sent
}

test "Back from a link that didn't load the page again leaves the address true" {
  set_time_limit(120s)
  tab = open_with_clicks([(202, 400)])
  tab.visit(copy_from(tab))
  tab.click("Mission 2, Eye of the Needle: 0 stars")
  tab.click("Abandon")
  address = tab.address()
  tab.back()
  expect tab.address() == address and tab.is_visible("Eye of the Needle")
}

test "any other fragment is ignored" {
  tab = open_game(address: "{seed_77}#map")
  expect hint(tab).starts_with("Drag or click") and tab.address() == seed_77
}

type RefusingCopier {}

RefusingCopier is Copier {
  fn write(self, _text: Text) -> Copier.write { :refused }
}

test "if the browser won't copy, the link is shown, to be copied by hand"
    with Copier = RefusingCopier {} {
  set_time_limit(120s)
  tab = open_at_the_needle()
  (width, height) = each((568, 320), (390, 800))
  tab.resize(width, height)
  expect out_of_view(tab, width, height, ["Copy link"]) == []
  before = game_state(tab)
  tab.click("Copy link")
  expect out_of_view(tab, width, height, [css("dialog"), css("#link")]) == []
  expect tab.is_focused(css("#link")) and not tab.screen().contains("Link copied")
  friend = open_as_friend(path_of(tab.value(css("#link"))))
  expect figures(friend) == "108 | 96 | 96"

  // The keys that copy it are no shortcuts here.
  press_all(tab, "c ctrl+c")
  tab.click("Done")
  expect tab.count(role(:dialog)) == 0 and game_state(tab) == before
}

test "a link that's shown by hand says if it has no line" with Copier = RefusingCopier {} {
  tab = open_game(address: seed_77)
  tab.click("Copy link")
  expect path_of(tab.value(css("#link"))) == seed_77
    and tab.has_text(role(:dialog), "It has no line")
}

test "a drag that's let go behind the shown link doesn't go on drawing"
    with Copier = RefusingCopier {} {
  set_time_limit(120s)
  tab = open_game()
  point_at(tab, 202, 400)
  tab.pointer_down()
  tab.press("l")
  tab.point_at(css("dialog"), 20.0, 20.0)
  tab.pointer_up()
  when_let_go = battery(tab)
  tab.press("escape")
  point_at(tab, 402, 400)
  expect battery(tab) == when_let_go and tab.is_enabled("Undo")
}

test "a link that an earlier version wrote opens, and is copied again to the letter" {
  tab = open_game(address: link_77)
  expect figures(tab) == "281 | 18 | 1" and battery(tab) == "155 m left"
  expect copy_from(tab) == link_77
}

test "a link's line that's over the limit changes nothing, and the hint says that it's too long" {
  set_time_limit(120s)
  tab = open_with_legs(each(long_legs(10), long_legs(10_000), short_legs(501)))
  expect hint(tab) == too_long_link_hint
    and battery(tab) == "950 m left"
    and tab.address() == seed_77
  expect tab.is_disabled("Undo") and tab.stored_keys(:local) == []
}

test "a line of 500 bends takes no more, and arrives whole by its link" {
  set_time_limit(120s)
  tab = open_with_legs(short_legs(500))
  expect figures(tab) == "0 | 300 | 0" and hint(tab).ends_with(" 6635 m is out of reach.")
  tab.click("Adjust")
  tab.press("enter")
  expect hint(tab) == too_long_move_hint and kept_logbook(tab).legs == short_legs(500)
  tab.click("Undo")
  expect battery(tab) == "950 m left"
  tab.click("Redo")
  friend = open_as_friend(copy_from(tab))
  expect kept_logbook(friend).legs == short_legs(500)
}
