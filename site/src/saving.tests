// When the page saves, yields to another tab or warns, and which best times it keeps.
// save_format.tests has which saves can be read.
import json
import test_tabs { BrowserTab, becomes_true, css, open_blank_tab, role, wait }
import ./bridge { Bridge }
import ./gorge { Gorge }
import ./helpers/laid {
  brace, bridge_of, footway_with_braces, game_with, lay, lone_span, year_fifty,
}
import ./helpers/played { last_braced_season, woven_game }
import ./helpers/tabs {
  best_times, canvas, choose_gorge, cut, figures, key_ages, lead_east, listed_times, meters_left,
  open_game, open_key, pass_years, point, resume, scale, status, store_best_time, store_game,
  store_save, stored_game, stored_save, text, time_to_grow, village, wait_out_double_click, year,
}

with test_tabs

// Everything that a player can do which changes the saved game.
type Move = cut | grow | pass_a_year | start_over

// Returns false if the rules don't allow the move. A cut takes the newest root, and needs the key
// to be on show.
fn make_move(tab: BrowserTab, move: Move) -> Bool {
  match move {
    :cut => {
      if not tab.is_visible("Let a year pass") or key_ages(tab) == "" { return false }
      newest = css(".key > :last-child")
      if tab.attribute(newest, "aria-pressed") != "true" { tab.click(newest) }
      tab.click("Cut this root")
      tab.click("Cut")
    }
    :grow => {
      wait_out_double_click()
      lead_east(tab, 500ms)
      tab.pointer_up()
    }
    :pass_a_year => {
      tab.press("e")
      tab.press("s")
    }
    :start_over => choose_gorge(tab, "Orange Brook")
  }

  true
}

// Reloading.

test "a half-grown root is still there after a reload, and grows on" {
  tab = open_game()
  lead_east(tab, time_to_grow(2))
  tab.pointer_up()
  tab.reload()
  expect meters_left(tab) == 16.0
  lead_east(tab, 1s)
  expect meters_left(tab) < 15.0 and year(tab) == "Year 1"
}

test "a root is kept if the page is reloaded while an arrow is still held" {
  tab = open_game()
  tab.key_down("right")
  wait(time_to_grow(2))
  tab.reload()
  expect meters_left(tab) == 16.0
}

type Interruption = reload | leave | hide | cancel_touch

test "however a finger is interrupted, the root that it has grown is saved" {
  set_time_limit(2m)
  interruption = Interruption.all[each(0..Interruption.all.size)]
  tab = open_game()
  tab.finger_down(canvas(), 590.0 * scale(tab), 360.0 * scale(tab))
  wait(time_to_grow(2))
  match interruption {
    :reload => tab.reload()
    :leave => tab.visit("/?again")
    :hide => tab.hide()
    :cancel_touch => tab.cancel_touch()
  }

  expect stored_game(tab).tip?.steps == 8
}

test "after a reload, a gap that this season's root has closed still isn't a span" {
  var bridge = Bridge(:brook)
  lay(edit bridge, :west_foot, [(590, 360)])
  bridge.add_a_year()
  lay(edit bridge, :east_foot, [(610, 360)])
  bridge.add_a_year()
  lay(edit bridge, :west_bough, [(600, 360)])
  bridge.fuse(25)
  bridge.fuse(51)
  tab = resume(game_with(bridge))
  tab.reload()
  expect figures(tab) == "No span | 2.5 m | – | –"
  tab.click("End the season")
  expect figures(tab) == "6 kg | 2.5 m | 0% | 0%"
}

test "a reload in the monsoon neither loses the year nor repeats it" {
  tab = resume(lone_span(3))
  tab.click("Let a year pass")
  tab.reload()
  expect year(tab) == "Year 5" and figures(tab) == "12 kg | 5.5 m | 0% | 0%"
  expect village(tab).starts_with("✓ Year 4 | 27 kg")
}

// Other tabs.

test "two tabs share one game, even while one is growing a root" {
  first = open_game()
  second = open_game()
  lead_east(first, 500ms)
  pass_years(second, 1)
  wait(500ms)
  expect year(first) == "Year 2" and meters_left(first) == 18.0
  first.pointer_up()
  pass_years(first, 1)
  expect year(second) == "Year 3"
}

test "when both tabs are growing a root, the first to finish ends the year for both" {
  set_time_limit(2m)
  first = open_game()
  second = open_game()
  lead_east(first, 1s)
  lead_east(second, 1s)
  expect meters_left(first) < meters_left(second) < 18.0
  expect becomes_true(6s, () => first.is_visible("Skip"))
  wait(5s)
  for tab in [first, second] {
    tab.pointer_up()
    tab.click("Color by age")
    expect year(tab) == "Year 2" and key_ages(tab) == "1"
  }
}

test "another tab's save ends a monsoon at once, with no crossing, and the best time stands" {
  set_time_limit(2m)
  tab = resume(year_fifty())
  tab.click("Let a year pass")
  wait(1s)
  expect status(tab).contains("The flood rises")
  store_game(tab, lone_span(5))
  expect not tab.is_visible("Skip") and not tab.is_visible("Keep growing")
  expect year(tab) == "Year 6" and figures(tab).starts_with("15 kg") and meters_left(tab) == 18.0
  expect best_times(tab) == "Best: 50 years | Not bridged | Not bridged"
}

test "a tab that slept through another's years doesn't save over them" {
  set_time_limit(2m)
  tab = resume(lone_span(3))
  tab.hide()
  store_game(tab, lone_span(20), is_heard: false)
  tab.show()
  tab.click("Let a year pass")
  tab.reload()
  expect year(tab) == "Year 21"
}

test "whatever the move, a tab saves over a game only once it has shown that game" {
  set_time_limit(2m)
  (move, has_root) = (each(Move.all), each(false, true))
  if move == :cut and not has_root { return }
  tab = open_key(if has_root { resume(lone_span(3)) } else { open_game() })
  newer = lone_span(20)
  store_game(tab, newer, is_heard: false)
  expect make_move(tab, move)
  expect stored_save(tab) == json.encode(newer) and year(tab) == "Year 21"
  expect make_move(tab, move)
  expect stored_game(tab) != newer
}

// Saves that can't be read.

const first_version: Str = embed "samples/first_version.json"

test "a saved game is refused if a living root in it has no tree" {
  tab = resume(lone_span(3))
  expect year(tab) == "Year 4"
  store_save(tab, json.encode(lone_span(3)).replace("true", "false"))
  tab.reload()
  expect year(tab) == "Year 1"
}

test "the page takes up a game that its first version saved, unless it's been made impossible" {
  tab = open_game()
  store_save(tab, first_version)
  tab.reload()
  expect year(tab) == "Year 6" and meters_left(tab) == 16.8
  for (from, to) in [(`"x":340`, `"x":600`), (`"age":5`, `"age":50`), ("[]", "[9]")] {
    store_save(tab, first_version.replace(from, to))
    tab.reload()
    expect year(tab) == "Year 1"
  }
}

test "a saved game that's too old to count is refused, and the page still opens" {
  ancient = json.encode(lone_span(3))
    .replace(`"age":3`, `"age":70000000000000000`)
    .replace(`"years_passed":3`, `"years_passed":70000000000000000`)
  tab = open_game()
  store_save(tab, ancient, is_heard: false)
  tab.reload()
  expect year(tab) == "Year 1"
}

const lost_bridge = "Your saved bridge couldn't be read, so this is a new one."

fn open_on_rubbish() -> BrowserTab {
  tab = open_blank_tab()
  store_save(tab, "rubbish")
  store_best_time(tab, :brook, 13)
  tab.visit("/")
  tab.set_frame_rate(8)
  tab
}

test "the page says that it has refused a save until a year passes, and keeps the best times" {
  set_time_limit(2m)
  tab = open_on_rubbish()
  expect year(tab) == "Year 1" and status(tab) == lost_bridge

  // None of this is a move.
  tab.press("3")
  point(tab, 500.0, 360.0)
  expect best_times(tab).starts_with("Best: 13 years")
  wait(5s)
  expect status(tab) == lost_bridge
  tab.reload()
  expect status(tab) == lost_bridge

  pass_years(tab, 1)
  expect status(tab).starts_with("Press a glowing bud")
  tab.reload()
  expect year(tab) == "Year 2" and status(tab).starts_with("Press a glowing bud")
  expect best_times(tab).starts_with("Best: 13 years")
}

test "the news of a lost bridge goes as soon as a root sprouts" {
  tab = open_on_rubbish()
  lead_east(tab, 500ms)
  expect status(tab).starts_with("Hold to grow")
  tab.reload()
  expect status(tab).starts_with("Hold to grow")
}

test "the news of a lost bridge goes for good with a new one, even at the same gorge" {
  set_time_limit(2m)
  tab = open_on_rubbish()
  choose_gorge(tab, each("Orange Brook", "Cloud Falls"))
  expect status(tab).starts_with("Press a glowing bud")
  tab.reload()
  expect status(tab).starts_with("Press a glowing bud")
}

test "the news of a lost bridge goes with a move that couldn't be saved" {
  tab = open_on_rubbish()
  tab.set_storage_full(true)
  pass_years(tab, 1)
  expect year(tab) == "Year 2" and status(tab).starts_with("Press a glowing bud")
}

test "no bridge is said to be lost on a first visit, or when the storage is cleared" {
  tab = open_game()
  expect status(tab).starts_with("Press a glowing bud")
  pass_years(tab, 1)
  store_save(tab, none)
  expect year(tab) == "Year 1" and status(tab).starts_with("Press a glowing bud")
}

test "the news of a lost bridge goes when another tab starts a new one" {
  set_time_limit(2m)
  first = open_on_rubbish()
  second = open_game()
  expect status(first) == lost_bridge and status(second) == lost_bridge
  choose_gorge(second, each("Orange Brook", "Cloud Falls"))
  wait(500ms)
  expect status(first).starts_with("Press a glowing bud")
}

test "a tab that's already open keeps its bridge if the save is spoiled, so none is lost" {
  tab = resume(lone_span(3))
  store_save(tab, "rubbish")
  expect year(tab) == "Year 4" and status(tab).starts_with("Weave a new root")
  pass_years(tab, 1)
  tab.reload()
  expect year(tab) == "Year 5"
}

// A storage that's full or blocked.

test "while the storage is full the game goes on, and it's saved once there's room" {
  set_time_limit(2m)
  tab = resume(lone_span(3))
  tab.set_storage_full(true)
  pass_years(tab, 3)
  expect year(tab) == "Year 7" and tab.has_text(css("body"), "Not saved")
  tab.set_storage_full(false)
  pass_years(tab, 1)
  tab.reload()
  expect year(tab) == "Year 8"
}

const warning = "Not saved: a reload will lose your latest moves."

fn is_warned(tab: BrowserTab) -> Bool { tab.texts(css(".season-bar [role=alert]")) == [warning] }

fn grow_for_a_year(tab: BrowserTab) {
  lead_east(tab, 500ms)
  tab.pointer_up()
  tab.click("End the season")
  tab.click("Skip")
}

test "the warning stays through years that aren't saved, and the next save keeps them all" {
  set_time_limit(2m)
  tab = open_game()
  for _ in 0..2 { grow_for_a_year(tab) }
  expect not is_warned(tab)
  tab.set_storage_full(true)
  for next_year in 4..=6 {
    grow_for_a_year(tab)
    if tab.is_visible(role(:button, "Dismiss")) { tab.click("Dismiss") }
    expect year(tab) == "Year {next_year}" and is_warned(tab)
    expect status(tab).starts_with("Lead a new root")
  }

  tab.set_storage_full(false)
  pass_years(tab, 1)
  expect not is_warned(tab)
  tab.reload()
  expect year(tab) == "Year 7" and key_ages(open_key(tab)) == "6 | 5 | 4 | 3 | 2"
}

test "a cut that isn't saved is warned of, in any window, until a reload undoes it" {
  set_time_limit(2m)
  tab = open_key(resume(year_fifty()))
  tab.set_storage_full(true)
  cut(tab, 9)
  expect figures(tab).starts_with("60 kg") and is_warned(tab)
  for (width, height) in [(1280, 800), (700, 900), (390, 844), (320, 640)] {
    tab.resize(width, height)
    tab.scroll_by(css("main"), 0.0, -2000.0)
    box = tab.bounding_box(role(:alert))
    expect box.x >= 0.0 and box.x + box.width <= F64(width)
    expect box.y >= 0.0 and box.y + box.height <= F64(height)
    for other in [canvas(), css(".season-bar h2"), css(".season-bar p")] {
      expect not box.overlaps(tab.bounding_box(other))
    }
  }

  tab.reload()
  expect key_ages(open_key(tab)) == "49 | 9 | 3 | 2"
  expect figures(tab).starts_with("100 kg") and not is_warned(tab)
}

// All that the page shows of the game and the best times, once any finale has been left.
fn progress(tab: BrowserTab) -> Text {
  if tab.is_visible("Keep growing") { tab.click("Keep growing") }
  if not tab.is_checked("Color by age") { tab.click("Color by age") }
  tab.click("New bridge")
  shown = text(tab, ".season-bar h2, .growth span, dd, .villagers b, .key button, .gorges em")
  tab.press("escape")
  shown
}

// On the laid bridge, a year also sets a best time.
fn laid_bridge_with_full_storage() -> BrowserTab {
  tab = open_key(resume(year_fifty()))
  store_best_time(tab, :falls, 20)
  tab.set_storage_full(true)
  tab.set_frame_rate(4)
  tab
}

test "whatever the moves, the page either warns, or a reload loses nothing" {
  set_time_limit(5m)
  (first, second) = (each(Move.all), each(Move.all))
  tab = laid_bridge_with_full_storage()
  expect make_move(tab, first) and is_warned(tab)

  // There's room again, but only the sound is saved.
  tab.set_storage_full(false)
  tab.click("Sound")
  _ = progress(tab)
  expect is_warned(tab)
  if not make_move(tab, second) { return }
  expect_all_saved(tab)
}

fn expect_all_saved(tab: BrowserTab) {
  expect not is_warned(tab)
  shown = progress(tab)
  tab.reload()
  expect progress(tab) == shown
}

test "saves work again if room is made by clearing the storage" {
  set_time_limit(2m)
  tab = laid_bridge_with_full_storage()
  pass_years(tab, 1)
  expect is_warned(tab)
  for key in tab.stored_keys(:local) { tab.store(:local, key, none) }
  tab.set_storage_full(false)
  cut(tab, 3)
  expect_all_saved(tab)
}

test "a spoiled save that couldn't be replaced at first isn't taken for another tab's game" {
  set_time_limit(2m)
  tab = laid_bridge_with_full_storage()
  store_save(tab, "rubbish")
  cut(tab, 2)
  expect is_warned(tab) and stored_save(tab) == "rubbish"
  tab.set_storage_full(false)
  cut(tab, 3)
  expect_all_saved(tab)
}

// A blocked storage looks empty, and refuses every write.
test "play goes on while the storage is blocked, and it's all saved once it isn't" {
  set_time_limit(2m)
  tab = laid_bridge_with_full_storage()
  before = tab.stored_keys(:local).map(key => (key, tab.stored(:local, key)))
  for (key, _) in before { tab.store(:local, key, none, is_heard: false) }
  pass_years(tab, 1)
  expect year(tab) == "Year 50" and is_warned(tab)
  for (key, value) in before { tab.store(:local, key, value, is_heard: false) }
  tab.set_storage_full(false)
  cut(tab, 3)
  expect_all_saved(tab)
  expect progress(tab).ends_with("50 | 10 | 4 | Best: 50 years | Best: 20 years | Not bridged")
}

test "a tab that couldn't save keeps its moves and its warning, and leaves another tab's game alone" {
  set_time_limit(2m)
  tab = laid_bridge_with_full_storage()
  cut(tab, 9)
  tab.set_storage_full(false)
  other = json.encode(lone_span(20))
  store_save(tab, other)
  pass_years(tab, 1)
  expect year(tab) == "Year 51" and is_warned(tab) and stored_save(tab) == other
}

test "muting isn't a move, so if it can't be saved there's only a notice" {
  set_time_limit(2m)
  notice = "Your changes couldn't be saved on this device."
  tab = resume(year_fifty())
  tab.set_storage_full(true)
  tab.click("Sound")
  expect tab.attribute("Sound", "aria-pressed") == "false"
  expect tab.screen().contains(notice) and not tab.screen().contains("Not saved")
  tab.click("Dismiss")
  expect not tab.screen().contains(notice)
  tab.reload()
  expect tab.attribute("Sound", "aria-pressed") == "true"
}

// Best times.

test "a gorge's record is its quickest bridge" {
  set_time_limit(2m)
  tab = resume(lone_span(0))
  for (game, best) in [
    (footway_with_braces(41), 42), (last_braced_season(:brook, 16), 16),
    (footway_with_braces(41), 16),
  ] {
    store_game(tab, game)
    tab.press("e")
    tab.click("Skip")
    tab.click("Try another gorge")
    expect listed_times(tab) == "Best: {best} years | Not bridged | Not bridged"
    tab.click("Cancel")
  }
}

test "each gorge has its own best time" {
  set_time_limit(3m)
  tab = open_game()
  for (land, years, strength, summary) in [
    (Gorge.falls, 17, "132 kg", "17 roots, with 229.5 m of living wood, fused in 712 places."),
    (Gorge.chasm, 18, "144 kg", "18 roots, with 238.8 m of living wood, fused in 731 places."),
  ] {
    store_game(tab, last_braced_season(land, years))
    tab.click("End the season")
    tab.click("Skip")
    expect figures(tab).starts_with(strength) and text(tab, ".finale p") == summary
  }

  tab.reload()
  expect best_times(tab) == "Not bridged | Best: 17 years | Best: 18 years"
}

test "a slower bridge doesn't replace a record that this tab hasn't heard of" {
  set_time_limit(2m)
  tab = resume(footway_with_braces(41))
  tab.click("New bridge")
  tab.click("Cancel")
  store_best_time(tab, :brook, 13, is_heard: false)
  pass_years(tab, 1)
  tab.reload()
  tab.click("Try another gorge")
  expect listed_times(tab) == "Best: 13 years | Not bridged | Not bridged"
}

test "a best time that couldn't be saved is saved with a later year" {
  set_time_limit(2m)
  tab = resume(footway_with_braces(41))
  tab.set_storage_full(true)
  pass_years(tab, 1)
  tab.set_storage_full(false)
  tab.click("Keep growing")
  pass_years(tab, 1)
  tab.reload()
  expect best_times(tab) == "Best: 42 years | Not bridged | Not bridged"
}

test "a finished game's time is noted again with a later year, if it has been lost" {
  set_time_limit(2m)
  tab = resume(year_fifty())
  pass_years(tab, 1)
  tab.store(:local, "braced_records", none)
  tab.reload()
  expect best_times(tab) == "Not bridged | Not bridged | Not bridged"
  tab.click("Keep growing")
  pass_years(tab, 1)
  tab.reload()
  expect year(tab) == "Year 52" and best_times(tab) == "Best: 50 years | Not bridged | Not bridged"
}

// What the page saved before bracing, once a player who aims at bank height had finished the brook.
fn old_finished_game() -> Text {
  game = woven_game(13, dip: 0.0)
  json.encode(game).replace(`"crossing_years":[7,8,10]`, `"crossing_years":[7,8,10,11,12,13]`)
}

const old_records = `[{"gorge":"brook","years":13}]`

test "a game that was finished before bracing keeps its crossings and its time, but sets no best" {
  set_time_limit(2m)
  tab = open_game()
  store_save(tab, old_finished_game())
  tab.store(:local, "records", old_records)
  tab.reload()
  expect village(tab) == "✓ Year 7 | ✓ Year 8 | ✓ Year 10 | ✓ Year 11 | ✓ Year 12 | ✓ Year 13"
  expect figures(tab).starts_with("60 kg")
  tab.click("Keep growing")
  pass_years(tab, 1)
  tab.reload()
  expect best_times(tab) == "Before bracing: 13 years | Not bridged | Not bridged"

  store_game(tab, last_braced_season(:brook, 16))
  tab.click("End the season")
  tab.reload()
  expect best_times(tab) == "Best: 16 years | Before bracing: 13 years | Not bridged | Not bridged"
  expect tab.stored(:local, "records") == old_records
}

test "nor does it set one when a tab that slept takes it up, in place of a finish of its own" {
  set_time_limit(2m)
  tab = resume(footway_with_braces(41))
  store_save(tab, old_finished_game(), is_heard: false)
  tab.click("Let a year pass")
  expect year(tab) == "Year 13" and best_times(tab) == "Not bridged | Not bridged | Not bridged"
}

test "a game that was begun before bracing sets a best when it's finished" {
  set_time_limit(2m)
  var bridge = bridge_of([(:footway, 36)])
  brace(edit bridge)

  // Two of these five crossed with no handrail, as they could then.
  crossed = `"crossing_years":[4,9,16,23,31]`
  tab = open_game()
  saved = json.encode(game_with(bridge)).replace(`"crossing_years":[]`, crossed)
  store_save(tab, saved)
  pass_years(tab, 1)
  expect best_times(tab) == "Best: 42 years | Not bridged | Not bridged"
}
