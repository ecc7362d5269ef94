import test_tabs { css, open_tab }

with test_tabs

test "the valley is painted, with a sky that's lighter than its floor" {
  tab = open_tab("/")
  scenery = css("canvas[aria-hidden]")
  expect tab.color_at(scenery, 450.0, 20.0).r > tab.color_at(scenery, 450.0, 500.0).r + 100
}

test "each bank has a dark cliff, under a green tree" {
  tab = open_tab("/")
  scenery = css("canvas[aria-hidden]")
  scale = tab.bounding_box(scenery).width / 1200.0
  for x in [280.0, 920.0] {
    leaves = tab.color_at(scenery, x * scale, 70.0 * scale)
    expect leaves.g > leaves.r + 15
    expect tab.color_at(scenery, x * scale, 670.0 * scale).g < 70
  }
}
