// What a player does and reads, for the page's tests. Places are in the map's meters.
import json
import test_tabs { BrowserTab, TestColor, css, open_blank_tab, wait }
import ./rules/link { made_up }
import ./rules/logbook { Logbook }
import ./rules/sketch { Leg }
import ./shelf { KeptTry }

pub const map = css("#map")

// Two tries at First Tracks, by their addresses and by the keys that they're kept under.
pub const seed_1 = "/?mission=first_tracks&seed=1"
pub const key_1 = "try/first_tracks/1"
pub const seed_77 = "/?mission=first_tracks&seed=77"
pub const key_77 = "try/first_tracks/77"

// A link that was copied after clicks at (600, 220) and (842, 330).
pub const link_77 = seed_77
  + "#line=gu2Ch6tYQoOEEEEv6ezAzVGiAjgoLJ-Ci634suIAAAAAAMCCQOIAAAAAAIBrQGCCi634suIAAAAAAFCKQOIAAAAAAKB0"
  + "QGAYTRtSOA2Z"

pub const too_long_link_hint = "The link's line is too long: 500 bends and 10,000 m at most."
pub const too_long_move_hint = "That would make the line too long: 500 bends and 10,000 m at most."

// A tab with no page yet. Tabs share their storage unless they name different browsers.
pub fn blank_tab(browser: Str = "mine") -> BrowserTab {
  tab = open_blank_tab(browser: browser)
  tab.set_frame_rate(4)
  tab
}

pub fn open_game(address: Str = seed_1, browser: Str = "mine") -> BrowserTab {
  tab = blank_tab(browser: browser)
  tab.visit(address)
  tab
}

pub fn open_as_friend(address: Str) -> BrowserTab { open_game(address: address, browser: "friend") }

pub fn open_two_tabs() -> (BrowserTab, BrowserTab) {
  (open_game(address: seed_77), open_game(address: seed_77))
}

pub fn open_with_clicks(places: [(Int, Int)], address: Str = seed_77) -> BrowserTab {
  tab = open_game(address: address)
  click_on_map(tab, places)
  tab
}

pub fn link_to(legs: [Leg]) -> Text { "{seed_77}#line={made_up(legs)}" }

pub fn open_with_legs(legs: [Leg]) -> BrowserTab { open_game(address: link_to(legs)) }

pub fn open_on_a_phone(address: Str, width: Int, height: Int) -> BrowserTab {
  tab = blank_tab()
  tab.add_touch_screen()
  tab.resize(width, height)
  tab.visit(address)
  tab
}

pub fn pixels(tab: BrowserTab, meters: Int) -> F64 {
  F64(meters) * tab.bounding_box(map).width / 960.0
}

pub fn point_at(tab: BrowserTab, x: Int, y: Int) {
  tab.point_at(map, pixels(tab, x), pixels(tab, y))
}

// Presses at the first place, and drags through the rest.
pub fn draw(tab: BrowserTab, places: [(Int, Int)]) {
  for index, (x, y) in places {
    point_at(tab, x, y)
    if index == 0 { tab.pointer_down() }
  }

  tab.pointer_up()
}

pub fn click_on_map(tab: BrowserTab, places: [(Int, Int)]) {
  for place in places { draw(tab, [place]) }
}

// The keys are separated by spaces.
pub fn press_all(tab: BrowserTab, keys: Str) {
  for key in keys.words() { tab.press(key) }
}

pub fn send_and_skip(tab: BrowserTab) {
  tab.click("Send to Mars")
  skip_to_report(tab)
}

pub fn skip_to_report(tab: BrowserTab) {
  tab.click("Skip ahead")
  tab.click("Skip ahead")
  wait(1s)
}

pub fn color_at(tab: BrowserTab, x: Int, y: Int) -> TestColor {
  tab.color_at(map, pixels(tab, x), pixels(tab, y))
}

pub fn text_of(tab: BrowserTab, selector: Str) -> Text { tab.texts(css(selector)).join(" | ") }

pub fn battery(tab: BrowserTab) -> Text { text_of(tab, "#battery") }

pub fn figures(tab: BrowserTab) -> Text { text_of(tab, ".forecast dd") }

pub fn hint(tab: BrowserTab) -> Text { text_of(tab, ".hint") }

pub fn is_adjusting(tab: BrowserTab) -> Bool { tab.attribute("Adjust", "aria-pressed") == "true" }

// Whether a handle's ring, of either size, is painted round this place.
pub fn has_handle(tab: BrowserTab, x: Int, y: Int) -> Bool {
  (across, down) = (pixels(tab, x), pixels(tab, y))
  [4.2, 6.4].any(reach => {
    [(reach, reach), (reach, -reach), (-reach, reach), (-reach, -reach)].all(((east, south)) => {
      color = tab.color_at(map, across + east, down + south)
      color.r > 200 and color.g > 140
    })
  })
}

// Four clicks that lose 96 rovers, most of them on the bridge.
pub fn open_at_the_needle() -> BrowserTab {
  open_with_clicks(
    [(420, 220), (560, 310), (760, 306), (862, 208)],
    address: "/?mission=needle&seed=5",
  )
}

// Those of the targets that would have to be scrolled to.
pub fn out_of_view(tab: BrowserTab, width: Int, height: Int, targets: [Text]) -> List<Text> {
  targets.filter(target => {
    tab.bounding_boxes(target).any(box => {
      box.x < 0.0
        or box.y < 0.0
        or box.x + box.width > F64(width)
        or box.y + box.height > F64(height)
    })
  })
}

pub fn report(tab: BrowserTab) -> Text { text_of(tab, "#report h3, #report h2") }

// What the browser keeps of the try on seed 77.
pub fn kept_text(tab: BrowserTab) -> Text {
  tab.stored(:local, key_77) else panic("the try wasn't kept")
}

pub fn kept_logbook(tab: BrowserTab) -> Logbook { json.decode<KeptTry>(kept_text(tab)).logbook }

pub fn times_asked(tab: BrowserTab) -> Int {
  tab.browser_messages().count(message => message == "Leave site?")
}

// What a try at the first mission passes through, and whether there's work to lose there.
pub table Milestone | has_work: Bool {
  opened            | false
  line_drawn        | true
  plan_sent         | true
  report_shown      | true
  next_sol          | true
  mission_over      | false
}

pub fn game_at(goal: Milestone, can_save: Bool = true) -> BrowserTab {
  tab = open_game()
  tab.set_storage_full(not can_save)
  for milestone in Milestone.all[..Int(goal) + 1] {
    match milestone {
      :opened => {}
      :line_drawn => draw(tab, [(202, 400)])
      :plan_sent => tab.click("Send to Mars")
      :report_shown => skip_to_report(tab)
      :next_sol => tab.click("Plan sol 2")
      :mission_over => {
        draw(tab, [(300, 400)])
        send_and_skip(tab)
      }
    }
  }

  tab
}
