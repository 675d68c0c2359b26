import test_tabs { BrowserTab }
import ./player {
  battery, blank_tab, draw, figures, game_at, open_as_friend, open_game, open_with_clicks, report,
  seed_1, seed_77, send_and_skip, text_of,
}

with test_tabs

fn real_rover_after(tab: BrowserTab, places: [(Int, Int)]) -> Text {
  draw(tab, places)
  send_and_skip(tab)
  text_of(tab, "#report h3")
}

test "the address brings back the same real rover, whatever is drawn" {
  set_time_limit(120s)
  tab = open_game(address: "/")
  real = real_rover_after(tab, [(200, 400)])
  friend = open_as_friend(tab.address())
  expect real_rover_after(friend, [(100, 250)]) == real
  tab.visit("/?seed=2")
  expect real_rover_after(tab, [(200, 400)]) != real
}

test "a mangled address starts the first mission, with a new seed" {
  tab = open_game(address: "/?mission=venus&seed=-5")
  expect tab.address().strip_prefix("/?mission=first_tracks&seed=")?.parse_digits(10) is not none
}

test "the largest seed is kept, and has rovers of its own" {
  address = "/?mission=needle&seed=4294967295"
  tab = open_with_clicks([(420, 220), (560, 310), (760, 306), (862, 208)], address: address)
  expect tab.address() == address
  expect figures(tab) == "91 | 102 | 107" and battery(tab) == "245 m left"
}

test "a seed that can't be read gives way to a new one, on the mission that's named" {
  tab = open_game(address: "/?mission=needle&seed={each("4294967296", "5.")}")
  seed = tab.address().strip_prefix("/?mission=needle&seed=")?.parse_digits(10)
  expect seed is some(new) and new != 0 and new != 5 and new < 1_000_000
  expect text_of(tab, "h2") == "Eye of the Needle"
}

test "a mission that can't be read gives way to the first, on the seed that's named" {
  expect open_game(address: "/?mission=Needle&seed=5").address() == "/?mission=first_tracks&seed=5"
}

test "a bare address opens the first mission that has no stars, or else the first of all" {
  tab = blank_tab()
  five = `"first_tracks":1,"needle":1,"wall":1,"sand_sea":1,"labyrinth":1`
  tab.store(:local, "progress", `{"stars_by_mission":{` + five + "}}")
  tab.visit("/")
  expect text_of(tab, "#sol, h2, #battery") == "Sol 1 of 3 | The Blind Side | 1150 m left"
  tab.store(:local, "progress", `{"stars_by_mission":{"blind_side":1,` + five + "}}")
  tab.visit("/")
  expect text_of(tab, "h2") == "First Tracks"
}

test "a bare address carries on with the try that was played last, and not one that was opened" {
  set_time_limit(120s)
  tab = open_game(address: seed_77)
  draw(tab, [(600, 220)])
  send_and_skip(tab)
  tab.click("Plan sol 2")
  draw(tab, [(842, 330)])
  tab.visit("/?mission=labyrinth&seed=5")
  tab.visit("/")
  expect tab.address() == seed_77 and text_of(tab, "#sol") == "Sol 2 of 2"
  expect figures(tab) == "300 | 0 | 0" and battery(tab) == "685 m left"
  send_and_skip(tab)
  expect report(tab) == "Sol 2 · Yours was rover 82 | Mission complete"
  expect text_of(tab, "#report .earned") == "★ Take every sample | ★ Send no plan with over 3 stuck"
}

type Passed = ended | cleared | unplayable

test "a bare address passes over a try that isn't under way, or can't be read" {
  set_time_limit(240s)
  tab = game_at(:line_drawn)
  tab.visit("/?mission=first_tracks&seed=2")
  draw(tab, [(690, 440)])
  match each(Passed.all) {
    :ended => send_and_skip(tab)
    :cleared => tab.click("Clear")
    :unplayable => {
      text = tab.stored(:local, "try/first_tracks/2")?.replace(`"x":100`, `"x":300`)
      tab.store(:local, "try/first_tracks/2", text, is_heard: false)
    }
  }

  tab.visit("/")
  expect tab.address() == seed_1 and battery(tab) == "850 m left"
}

test "an address that names only a mission starts a new try" {
  set_time_limit(120s)
  tab = game_at(:line_drawn)
  tab.visit("/?mission=first_tracks")
  expect tab.address() != seed_1 and battery(tab) == "950 m left"
}
