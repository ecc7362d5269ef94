import test_tabs { css, open_tab }
import ./helpers/tabs { canvas, choose_gorge, open_game, scale }

with test_tabs

test "the valley is painted, with a sky that's lighter than its floor" {
  tab = open_tab("/")
  scenery = css("canvas[aria-hidden]")
  expect tab.color_at(scenery, 450.0, 20.0).r > tab.color_at(scenery, 450.0, 500.0).r + 100
}

test "each bank has a dark cliff, under a green tree" {
  tab = open_tab("/")
  scenery = css("canvas[aria-hidden]")
  for x in [280.0, 920.0] {
    leaves = tab.color_at(scenery, x * scale(tab), 70.0 * scale(tab))
    expect leaves.g > leaves.r + 15
    expect tab.color_at(scenery, x * scale(tab), 670.0 * scale(tab)).g < 70
  }
}

test "the page fits a phone, with both cliffs in reach" {
  tab = open_game()
  tab.resize(360, 740)
  expect not tab.overflows_horizontally(css("html"))
  left = tab.bounding_box(canvas()).x
  expect left + 340.0 * scale(tab) > 40.0 and left + 860.0 * scale(tab) < 320.0
}

test "random clicks, keys and reloads break nothing" {
  set_time_limit(3m)
  open_game().run_random_steps(40)
}

test "a wider gorge is painted with open air where the brook had rock" {
  tab = open_game()
  scenery = css("canvas[aria-hidden]")
  rock = tab.color_at(scenery, 320.0 * scale(tab), 400.0 * scale(tab))
  choose_gorge(tab, "Thunder Gorge")
  air = tab.color_at(scenery, 320.0 * scale(tab), 400.0 * scale(tab))

  // The hills behind Thunder Gorge are blue.
  expect rock.b < rock.g and air.b > air.g
}
