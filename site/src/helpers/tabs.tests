// Steps and questions for page tests. Places are in the picture's own units.
import json
import test_tabs { BrowserTab, TestColor, css, open_tab, role, wait }
import ../game { Game }

pub fn canvas() -> Text { role(:img, "The gorge") }

// At eight frames a second, a root grows by one step in each frame.
pub fn open_game() -> BrowserTab {
  tab = open_tab("/")
  tab.resize(1280, 800)
  tab.set_frame_rate(8)
  tab
}

// Opens the page on a game that was saved earlier.
pub fn resume(game: Game) -> BrowserTab {
  tab = open_game()
  tab.store(:local, "game", json.encode(game))
  tab
}

pub fn scale(tab: BrowserTab) -> F64 { tab.bounding_box(canvas()).width / 1200.0 }

pub fn point(tab: BrowserTab, x: F64, y: F64) {
  tab.point_at(canvas(), x * scale(tab), y * scale(tab))
}

pub fn color(tab: BrowserTab, x: F64, y: F64) -> TestColor {
  tab.color_at(canvas(), x * scale(tab), y * scale(tab))
}

// Presses on the brook's west foot, and holds the pointer over the far bank.
pub fn lead_east(tab: BrowserTab, time: Duration) {
  point(tab, 340.0, 360.0)
  tab.pointer_down()
  point(tab, 1100.0, 360.0)
  wait(time)
}

pub fn text(tab: BrowserTab, selector: Str) -> Text { tab.texts(css(selector)).join(" | ") }
pub fn year(tab: BrowserTab) -> Text { text(tab, ".season-bar h2") }

pub fn meters_left(tab: BrowserTab) -> F64 {
  text(tab, ".growth span").cut(' ').0.to_float() else panic("the growth isn't shown")
}

pub fn status(tab: BrowserTab) -> Text { text(tab, ".season-bar p") }

pub fn pass_years(tab: BrowserTab, years: Int) {
  for _ in 0..years {
    tab.click("Let a year pass")
    tab.click("Skip")
  }
}

pub fn open_key(tab: BrowserTab) -> BrowserTab {
  tab.click("Color by age")
  tab
}

// Picks the root of this age in the key, and asks to cut it.
pub fn ask(tab: BrowserTab, age: Int) {
  tab.click("{age} years old")
  tab.click("Cut this root")
}

pub fn cut(tab: BrowserTab, age: Int) {
  ask(tab, age)
  tab.click("Cut")
}

// Plays a season at the brook, from each foot in turn, with the pointer kept ahead of the tip.
// `sway` is how far it weaves up and down.
pub fn lead_across(tab: BrowserTab, season: Int, sway: F64 = 0.0) {
  (start, way) = if season % 2 == 0 { (340.0, 1.0) } else { (860.0, -1.0) }
  point(tab, start, 360.0)
  tab.pointer_down()
  tab.set_frame_rate(4)
  var lead = 40.0
  while not tab.is_visible("Skip") {
    lead += 40.0
    point(tab, start + way * min(lead, 840.0), 325.0 + sway * (lead / 40.0 + F64(season)).sin())
    wait(500ms)
  }

  tab.pointer_up()
}
