// Steps and questions for page tests. Places are in the picture's own units.
import json
import test_tabs { BrowserTab, TestColor, css, open_tab, role, wait }
import ../game { Game }
import ../gorge { Bud, Gorge }

// Opening the page.

// At eight frames a second, a root grows by one step in each frame.
pub fn open_game() -> BrowserTab {
  tab = open_tab("/")
  tab.resize(1280, 800)
  tab.set_frame_rate(8)
  tab
}

// Opens the page on a game that was saved earlier.
pub fn resume(game: Game) -> BrowserTab {
  tab = open_game()
  store_game(tab, game)
  tab
}

// Waiting.

// A root grows 2 m a second. The extra half a frame ends a wait between two steps, where the count
// of steps doesn't depend on just when the frames fall.
pub fn time_to_grow(meters: Int) -> Duration { 500ms * meters + 60ms }

// The picture is drawn only once a frame. This is a little over two, so a change shows by then.
pub fn wait_for_frames() { wait(300ms) }

// For half a second after a click, a press on the picture may be taken for the rest of a double
// one.
pub fn wait_out_double_click() { wait(600ms) }

// The browser's storage. The page takes a write for another tab's. If that isn't heard, the page is
// left as a tab is that has slept through it.

pub fn store_game(tab: BrowserTab, game: Game, is_heard: Bool = true) {
  store_save(tab, json.encode(game), is_heard: is_heard)
}

// Stores any text in the saved game's place, or removes the game.
pub fn store_save(tab: BrowserTab, save: Str?, is_heard: Bool = true) {
  tab.store(:local, "game", save, is_heard: is_heard)
}

// Makes this the only best time.
pub fn store_best_time(tab: BrowserTab, land: Gorge, years: Int, is_heard: Bool = true) {
  times = `[{"gorge":"` + land.name + `","years":` + "{years}}]"
  tab.store(:local, "braced_records", times, is_heard: is_heard)
}

pub fn stored_save(tab: BrowserTab) -> Text? { tab.stored(:local, "game") }

pub fn stored_game(tab: BrowserTab) -> Game {
  json.try_decode<Game>(stored_save(tab) else "") else panic("no game is saved")
}

// Which bud the saved game's newest root grew from, and by how many steps.
pub fn stored_root(tab: BrowserTab) -> (Bud, Int) {
  bridge = stored_game(tab).bridge
  newest = bridge.strands.size - 1
  (bridge.strands[newest].bud, bridge.knots.count(knot => knot.strand == newest) - 1)
}

// What the page shows.

pub fn canvas() -> Text { role(:img, "The gorge") }

pub fn scale(tab: BrowserTab) -> F64 { tab.bounding_box(canvas()).width / 1200.0 }

pub fn color(tab: BrowserTab, x: F64, y: F64) -> TestColor {
  tab.color_at(canvas(), x * scale(tab), y * scale(tab))
}

pub fn text(tab: BrowserTab, selector: Str) -> Text { tab.texts(css(selector)).join(" | ") }
pub fn year(tab: BrowserTab) -> Text { text(tab, ".season-bar h2") }
pub fn status(tab: BrowserTab) -> Text { text(tab, ".season-bar p") }

pub fn meters_left(tab: BrowserTab) -> F64 {
  text(tab, ".growth span").cut(' ').0.to_float() else panic("the growth isn't shown")
}

// What the bridge bears, this year's flood, and how much of the path is railed and hung.
pub fn figures(tab: BrowserTab) -> Text { text(tab, "dd") }

// Each villager's weight, or when they crossed.
pub fn village(tab: BrowserTab) -> Text { text(tab, ".villagers b") }

pub fn have_all_crossed(tab: BrowserTab, in_year: Int) -> Bool {
  village(tab) == List.filled(6, "✓ Year {in_year}").join(" | ")
}

// The ages in the key, oldest first.
pub fn key_ages(tab: BrowserTab) -> Text { text(tab, ".key button") }

// The times in "Choose a gorge", which has to be open.
pub fn listed_times(tab: BrowserTab) -> Text { text(tab, ".gorges em") }

// Opens that dialog to read them, and closes it.
pub fn best_times(tab: BrowserTab) -> Text {
  tab.click("New bridge")
  shown = listed_times(tab)
  tab.click("Cancel")
  shown
}

// What a player does.

pub fn point(tab: BrowserTab, x: F64, y: F64) {
  tab.point_at(canvas(), x * scale(tab), y * scale(tab))
}

// Presses on the brook's west foot, and holds the pointer over the far bank.
pub fn lead_east(tab: BrowserTab, time: Duration) {
  point(tab, 340.0, 360.0)
  tab.pointer_down()
  point(tab, 1100.0, 360.0)
  wait(time)
}

// Plays a season at the brook, from each foot in turn, with the pointer kept ahead of the tip.
// `sway` is how far it weaves up and down.
pub fn lead_across(tab: BrowserTab, season: Int, sway: F64 = 0.0) {
  (start, way) = if season % 2 == 0 { (340.0, 1.0) } else { (860.0, -1.0) }
  point(tab, start, 360.0)
  tab.pointer_down()
  tab.set_frame_rate(4)
  var lead = 40.0
  while not tab.is_visible("Skip") {
    lead += 40.0
    point(tab, start + way * min(lead, 840.0), 325.0 + sway * (lead / 40.0 + F64(season)).sin())
    wait(500ms)
  }

  tab.pointer_up()
}

pub fn pass_years(tab: BrowserTab, years: Int) {
  for _ in 0..years {
    tab.click("Let a year pass")
    tab.click("Skip")
  }
}

// Starts a new bridge.
pub fn choose_gorge(tab: BrowserTab, label: Str) {
  tab.click("New bridge")
  tab.click(css("b", text: label))
}

pub fn open_key(tab: BrowserTab) -> BrowserTab {
  tab.click("Color by age")
  tab
}

// Picks the root of this age in the key, and asks to cut it.
pub fn ask(tab: BrowserTab, age: Int) {
  tab.click("{age} years old")
  tab.click("Cut this root")
}

pub fn cut(tab: BrowserTab, age: Int) {
  ask(tab, age)
  tab.click("Cut")
}
