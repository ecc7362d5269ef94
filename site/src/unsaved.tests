// What the page says, and what it keeps, when the browser won't save.
import test_tabs { BrowserTab, css, role }
import ./helpers { year_fifty }
import ./page_helpers {
  canvas, cut, lead_east, open_game, open_key, pass_years, resume, status, text, year,
}

with test_tabs

const warning = "Not saved: a reload will lose your latest moves."

fn is_warned(tab: BrowserTab) -> Bool { tab.texts(css(".season-bar [role=alert]")) == [warning] }

fn grow_for_a_year(tab: BrowserTab) {
  lead_east(tab, 500ms)
  tab.pointer_up()
  tab.click("End the season")
  tab.click("Skip")
}

test "the warning stays through years that aren't saved, and the next save keeps them all" {
  set_time_limit(2m)
  tab = open_game()
  for _ in 0..2 { grow_for_a_year(tab) }
  expect not is_warned(tab)
  tab.set_storage_full(true)
  for next_year in 4..=6 {
    grow_for_a_year(tab)
    if tab.is_visible(role(:button, "Dismiss")) { tab.click("Dismiss") }
    expect year(tab) == "Year {next_year}" and is_warned(tab)
    expect status(tab).starts_with("Lead a new root")
  }

  tab.set_storage_full(false)
  pass_years(tab, 1)
  expect not is_warned(tab)
  tab.reload()
  expect year(tab) == "Year 7" and text(open_key(tab), ".key button") == "6 | 5 | 4 | 3 | 2"
}

test "a cut that isn't saved is warned of, in any window, until a reload undoes it" {
  set_time_limit(2m)
  tab = open_key(resume(year_fifty()))
  tab.set_storage_full(true)
  cut(tab, 9)
  expect text(tab, "dd").starts_with("60 kg") and is_warned(tab)
  for (width, height) in [(1280, 800), (700, 900), (390, 844), (320, 640)] {
    tab.resize(width, height)
    tab.scroll_by(css("main"), 0.0, -2000.0)
    box = tab.bounding_box(role(:alert))
    expect box.x >= 0.0 and box.x + box.width <= F64(width)
    expect box.y >= 0.0 and box.y + box.height <= F64(height)
    for other in [canvas(), css(".season-bar h2"), css(".season-bar p")] {
      expect not box.overlaps(tab.bounding_box(other))
    }
  }

  tab.reload()
  expect text(open_key(tab), ".key button") == "49 | 9 | 3 | 2"
  expect text(tab, "dd").starts_with("100 kg") and not is_warned(tab)
}
