import test_tabs { becomes_true, css, open_tab, wait }
import ./helpers/tabs {
  canvas, choose_gorge, figures, open_game, scale, status, time_to_grow, year,
}

with test_tabs

test "the first season in README.md runs as it's shown there" {
  set_time_limit(2m)
  tab = open_game()
  tab.key_down("right")
  wait(time_to_grow(1))
  expect status(tab)
    == "Hold to grow, and let go to think. Aim a little high, since the root will sag."

  // These waits end two seconds after the press, and then six.
  wait(1500ms)
  expect status(tab) == "It droops, as a first root must. Next year’s can lean on it."
  wait(4s)
  expect status(tab)
    == "The root trails in the river. The flood rises 2.0 m, and takes 2.3 m of root."
  tab.key_up("right")
  expect becomes_true(4s, () => year(tab) == "Year 2")
  expect figures(tab).starts_with("No span")
}

test "the valley is painted, with a sky that's lighter than its floor" {
  tab = open_tab("/")
  scenery = css("canvas[aria-hidden]")
  expect tab.color_at(scenery, 450.0, 20.0).r > tab.color_at(scenery, 450.0, 500.0).r + 100
}

test "each bank has a dark cliff, under a green tree" {
  tab = open_tab("/")
  scenery = css("canvas[aria-hidden]")
  for x in [280.0, 920.0] {
    leaves = tab.color_at(scenery, x * scale(tab), 70.0 * scale(tab))
    expect leaves.g > leaves.r + 15
    expect tab.color_at(scenery, x * scale(tab), 670.0 * scale(tab)).g < 70
  }
}

test "the page fits a phone, with both cliffs in reach" {
  tab = open_game()
  tab.resize(360, 740)
  expect not tab.overflows_horizontally(css("html"))
  left = tab.bounding_box(canvas()).x
  expect left + 340.0 * scale(tab) > 40.0 and left + 860.0 * scale(tab) < 320.0
}

test "random clicks, keys and reloads break nothing" {
  set_time_limit(3m)
  open_game().run_random_steps(40)
}

test "a wider gorge is painted with open air where the brook had rock" {
  tab = open_game()
  scenery = css("canvas[aria-hidden]")
  rock = tab.color_at(scenery, 320.0 * scale(tab), 400.0 * scale(tab))
  choose_gorge(tab, "Thunder Gorge")
  air = tab.color_at(scenery, 320.0 * scale(tab), 400.0 * scale(tab))

  // The hills behind Thunder Gorge are blue.
  expect rock.b < rock.g and air.b > air.g
}
