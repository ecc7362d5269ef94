import test_tabs { wait }
import ./helpers { braced_span }
import ./page_helpers { color, lead_east, meters_left, pass_years, resume, text, year }

with test_tabs

test "once the last villager is across, the bridge is shown by age, with its figures" {
  tab = resume(braced_span(41))
  tab.click("Let a year pass")
  expect not tab.is_visible("Keep growing")
  tab.click("Skip")
  expect text(tab, ".finale h2") == "A living bridge, in 42 years" and year(tab) == "Year 42"

  // The footway is 13 m long, the rail with its posts 20, and each hanger 7.75.
  expect text(tab, ".finale p") == "4 roots, with 48.5 m of living wood, fused in 5 places."
  wait(300ms)
  expect color(tab, 560.0, 360.0).b == 247
}

test "nothing grows during the finale, and the game goes on after it" {
  tab = resume(braced_span(42))
  lead_east(tab, 1s)
  tab.pointer_up()
  tab.click("Keep growing")
  expect year(tab) == "Year 43" and meters_left(tab) == 18.0 and not tab.is_checked("Color by age")
  pass_years(tab, 1)
  expect not tab.is_visible("Keep growing") and text(tab, "dd").starts_with("129 kg")
}
