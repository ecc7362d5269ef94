import test_tabs
import ./page_helpers { lead_across, open_game, pass_years, status, text }

with test_tabs

test "at first there's no span, and everyone is waiting" {
  tab = open_game()
  expect text(tab, "dd") == "No span | 2.0 m"
  expect text(tab, ".villagers b") == "12 kg | 27 kg | 48 kg | 69 kg | 93 kg | 126 kg"
  pass_years(tab, 1)
  expect text(tab, "dd") == "No span | 3.0 m"
}

test "three roots span the brook, but so low that the great flood takes the span" {
  set_time_limit(3m)
  tab = open_game()
  for season in 0..3 {
    lead_across(tab, season)
    tab.click("Skip")
  }

  expect text(tab, "dd") == "3 kg | 3.5 m" and status(tab).starts_with("The span dips")
  pass_years(tab, 2)
  expect text(tab, "dd") == "No span | 2.0 m"
}
