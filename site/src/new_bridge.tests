import test_tabs
import ./helpers/laid { lone_span }
import ./helpers/tabs { choose_gorge, figures, resume, village, year }

with test_tabs

test "Cancel keeps the bridge, and choosing a gorge replaces it, even in the monsoon" {
  tab = resume(lone_span(5))
  tab.click("New bridge")
  tab.click("Cancel")
  expect year(tab) == "Year 6"
  tab.click("Let a year pass")
  choose_gorge(tab, "Thunder Gorge")
  expect year(tab) == "Year 1" and not tab.is_visible("Skip")
  tab.reload()
  expect figures(tab) == "No span | 3.5 m | – | –" and village(tab).starts_with("12 kg")
}
