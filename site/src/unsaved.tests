// What the page says, and what it keeps, when the browser won't save.
import json
import test_tabs { BrowserTab, css, role, wait }
import ./helpers/laid { lone_span, year_fifty }
import ./helpers/tabs {
  canvas, choose_gorge, cut, figures, key_ages, lead_east, open_game, open_key, pass_years, resume,
  status, store_best_time, store_save, stored_save, text, wait_out_double_click, year,
}

with test_tabs

const warning = "Not saved: a reload will lose your latest moves."

fn is_warned(tab: BrowserTab) -> Bool { tab.texts(css(".season-bar [role=alert]")) == [warning] }

fn grow_for_a_year(tab: BrowserTab) {
  lead_east(tab, 500ms)
  tab.pointer_up()
  tab.click("End the season")
  tab.click("Skip")
}

test "the warning stays through years that aren't saved, and the next save keeps them all" {
  set_time_limit(2m)
  tab = open_game()
  for _ in 0..2 { grow_for_a_year(tab) }
  expect not is_warned(tab)
  tab.set_storage_full(true)
  for next_year in 4..=6 {
    grow_for_a_year(tab)
    if tab.is_visible(role(:button, "Dismiss")) { tab.click("Dismiss") }
    expect year(tab) == "Year {next_year}" and is_warned(tab)
    expect status(tab).starts_with("Lead a new root")
  }

  tab.set_storage_full(false)
  pass_years(tab, 1)
  expect not is_warned(tab)
  tab.reload()
  expect year(tab) == "Year 7" and key_ages(open_key(tab)) == "6 | 5 | 4 | 3 | 2"
}

test "a cut that isn't saved is warned of, in any window, until a reload undoes it" {
  set_time_limit(2m)
  tab = open_key(resume(year_fifty()))
  tab.set_storage_full(true)
  cut(tab, 9)
  expect figures(tab).starts_with("60 kg") and is_warned(tab)
  for (width, height) in [(1280, 800), (700, 900), (390, 844), (320, 640)] {
    tab.resize(width, height)
    tab.scroll_by(css("main"), 0.0, -2000.0)
    box = tab.bounding_box(role(:alert))
    expect box.x >= 0.0 and box.x + box.width <= F64(width)
    expect box.y >= 0.0 and box.y + box.height <= F64(height)
    for other in [canvas(), css(".season-bar h2"), css(".season-bar p")] {
      expect not box.overlaps(tab.bounding_box(other))
    }
  }

  tab.reload()
  expect key_ages(open_key(tab)) == "49 | 9 | 3 | 2"
  expect figures(tab).starts_with("100 kg") and not is_warned(tab)
}

// Everything that changes what's saved. On the laid bridge, a year also sets a best time.
type Move = cut | grow | pass_a_year | start_over

// Returns false if the rules don't allow the move.
fn make_move(tab: BrowserTab, move: Move) -> Bool {
  match move {
    :cut => {
      if not tab.is_visible("Let a year pass") or tab.count(css(".key button")) == 0 {
        return false
      }

      tab.click(css(".key > :last-child"))
      tab.click("Cut this root")
      tab.click("Cut")
    }
    :grow => {
      wait_out_double_click()
      lead_east(tab, 500ms)
      tab.pointer_up()
    }
    :pass_a_year => {
      tab.press("e")
      tab.click("Skip")
    }
    :start_over => { choose_gorge(tab, "Orange Brook") }
  }

  true
}

// All that the page shows of the game and the best times, once any finale has been left.
fn progress(tab: BrowserTab) -> Text {
  if tab.is_visible("Keep growing") { tab.click("Keep growing") }
  if not tab.is_checked("Color by age") { tab.click("Color by age") }
  tab.click("New bridge")
  shown = text(tab, ".season-bar h2, .growth span, dd, .villagers b, .key button, .gorges em")
  tab.press("escape")
  shown
}

fn laid_bridge_with_full_storage() -> BrowserTab {
  tab = open_key(resume(year_fifty()))
  store_best_time(tab, :falls, 20)
  tab.set_storage_full(true)
  tab.set_frame_rate(4)
  tab
}

test "whatever the moves, the page either warns, or a reload loses nothing" {
  set_time_limit(5m)
  (first, second) = (each(Move.all), each(Move.all))
  tab = laid_bridge_with_full_storage()
  expect make_move(tab, first) and is_warned(tab)

  // There's room again, but only the sound is saved.
  tab.set_storage_full(false)
  tab.click("Sound")
  _ = progress(tab)
  expect is_warned(tab)
  if not make_move(tab, second) { return }
  expect_all_saved(tab)
}

fn expect_all_saved(tab: BrowserTab) {
  expect not is_warned(tab)
  shown = progress(tab)
  tab.reload()
  expect progress(tab) == shown
}

test "saves work again if room is made by clearing the storage" {
  set_time_limit(2m)
  tab = laid_bridge_with_full_storage()
  pass_years(tab, 1)
  expect is_warned(tab)
  for key in tab.stored_keys(:local) { tab.store(:local, key, none) }
  tab.set_storage_full(false)
  cut(tab, 3)
  expect_all_saved(tab)
}

// A blocked storage looks empty, and refuses every write.
test "play goes on while the storage is blocked, and it's all saved once it isn't" {
  set_time_limit(2m)
  tab = laid_bridge_with_full_storage()
  before = tab.stored_keys(:local).map(key => (key, tab.stored(:local, key)))
  for (key, _) in before { tab.store(:local, key, none, is_heard: false) }
  pass_years(tab, 1)
  expect year(tab) == "Year 50" and is_warned(tab)
  for (key, value) in before { tab.store(:local, key, value, is_heard: false) }
  tab.set_storage_full(false)
  cut(tab, 3)
  expect_all_saved(tab)
  expect progress(tab).ends_with("50 | 10 | 4 | Best: 50 years | Best: 20 years | Not bridged")
}

test "a tab that couldn't save keeps its moves and its warning, and leaves another tab's game alone" {
  set_time_limit(2m)
  tab = laid_bridge_with_full_storage()
  cut(tab, 9)
  tab.set_storage_full(false)
  other = json.encode(lone_span(20))
  store_save(tab, other)
  pass_years(tab, 1)
  expect year(tab) == "Year 51" and is_warned(tab) and stored_save(tab) == other
}
