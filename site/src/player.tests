// What a player does and reads, for the page's tests. Places are in the map's meters.
import test_tabs { BrowserTab, TestColor, css, open_tab, wait }

pub const map = css("#map")

pub fn open_game(address: Str = "/?mission=first_tracks&seed=1") -> BrowserTab {
  tab = open_tab(address)
  tab.set_frame_rate(4)
  tab
}

pub fn pixels(tab: BrowserTab, meters: Int) -> F64 {
  F64(meters) * tab.bounding_box(map).width / 960.0
}

pub fn point_at(tab: BrowserTab, x: Int, y: Int) {
  tab.point_at(map, pixels(tab, x), pixels(tab, y))
}

// Presses at the first place, and drags through the rest.
pub fn draw(tab: BrowserTab, places: [(Int, Int)]) {
  for index, (x, y) in places {
    point_at(tab, x, y)
    if index == 0 { tab.pointer_down() }
  }

  tab.pointer_up()
}

pub fn send_and_skip(tab: BrowserTab) {
  tab.click("Send to Mars")
  tab.click("Skip ahead")
  tab.click("Skip ahead")
  wait(1s)
}

pub fn color_at(tab: BrowserTab, x: Int, y: Int) -> TestColor {
  tab.color_at(map, pixels(tab, x), pixels(tab, y))
}

pub fn text_of(tab: BrowserTab, selector: Str) -> Text { tab.texts(css(selector)).join(" | ") }

pub fn battery(tab: BrowserTab) -> Text { text_of(tab, "#battery") }
