import test_tabs { css, open_tab }

with test_tabs

test "the valley is painted, with a sky that's lighter than its floor" {
  tab = open_tab("/")
  scenery = css("canvas[aria-hidden]")
  expect tab.color_at(scenery, 450.0, 20.0).r > tab.color_at(scenery, 450.0, 500.0).r + 100
}
