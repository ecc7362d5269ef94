import json
import test_tabs { BrowserTab, becomes_true, css, open_blank_tab, wait }
import ./bridge { Bridge }
import ./helpers/laid { game_with, lay, lone_span }
import ./helpers/tabs {
  best_times, canvas, choose_gorge, color, figures, key_ages, lead_east, meters_left, open_game,
  pass_years, point, resume, scale, status, store_best_time, store_game, store_save, stored_game,
  stored_save, time_to_grow, village, year,
}

with test_tabs

const first_version: Str = embed "samples/first_version.json"

fn has_root_at_depth(tab: BrowserTab, y: F64) -> Bool {
  List.filled_by(45, i => 370.0 + F64(i)).any(x => color(tab, x, y).a > 200)
}

test "a flood takes the part of a root that hangs under its mark" {
  tab = open_game()
  point(tab, 340.0, 360.0)
  tab.pointer_down()
  point(tab, 410.0, 750.0)
  expect becomes_true(6s, () => tab.is_visible("Skip"))

  // The root hangs straight down through 2 m of flood, and its last knot is in the river.
  expect status(tab)
    == "The root trails in the river. The flood rises 2.0 m, and takes 2.3 m of root."
  expect year(tab) == "Year 1"
  expect has_root_at_depth(tab, 620.0)

  // The monsoon lasts 3.6 seconds.
  wait(4s)
  expect has_root_at_depth(tab, 520.0) and not has_root_at_depth(tab, 620.0)
  expect year(tab) == "Year 2" and color(tab, 349.0, 363.0).a == 255
}

test "a double click passes one year, and so does one on Skip" {
  tab = open_game()
  tab.double_click("Let a year pass")
  expect status(tab) == "The rains come. The flood rises 2.0 m, and takes nothing."
  tab.double_click("Skip")
  expect year(tab) == "Year 2" and not tab.is_visible("Skip")
}

test "a press during the monsoon grows nothing, then or afterward" {
  tab = open_game()
  tab.click("Let a year pass")
  lead_east(tab, 5s)
  expect year(tab) == "Year 2" and meters_left(tab) == 18.0
}

test "the advice follows the first root as it starts to droop" {
  tab = open_game()
  expect status(tab).starts_with("Press a glowing bud")
  lead_east(tab, 1s)
  expect status(tab).starts_with("Hold to grow")
  wait(1s)
  expect status(tab).starts_with("It droops")
}

test "a half-grown root is still there after a reload, and grows on" {
  tab = open_game()
  lead_east(tab, time_to_grow(2))
  tab.pointer_up()
  tab.reload()
  expect meters_left(tab) == 16.0
  lead_east(tab, 1s)
  expect meters_left(tab) < 15.0 and year(tab) == "Year 1"
}

test "a root is kept if the page is reloaded while an arrow is still held" {
  tab = open_game()
  tab.key_down("right")
  wait(time_to_grow(2))
  tab.reload()
  expect meters_left(tab) == 16.0
}

type Interruption = reload | leave | hide | cancel_touch

test "however a finger is interrupted, the root that it has grown is saved" {
  set_time_limit(2m)
  interruption = Interruption.all[each(0..Interruption.all.size)]
  tab = open_game()
  tab.finger_down(canvas(), 590.0 * scale(tab), 360.0 * scale(tab))
  wait(time_to_grow(2))
  match interruption {
    :reload => tab.reload()
    :leave => tab.visit("/?again")
    :hide => tab.hide()
    :cancel_touch => tab.cancel_touch()
  }

  expect stored_game(tab).tip?.steps == 8
}

test "after a reload, a gap that this season's root has closed still isn't a span" {
  var bridge = Bridge(:brook)
  lay(edit bridge, :west_foot, [(590, 360)])
  bridge.add_a_year()
  lay(edit bridge, :east_foot, [(610, 360)])
  bridge.add_a_year()
  lay(edit bridge, :west_bough, [(600, 360)])
  bridge.fuse(25)
  bridge.fuse(51)
  tab = resume(game_with(bridge))
  tab.reload()
  expect figures(tab) == "No span | 2.5 m | – | –"
  tab.click("End the season")
  expect figures(tab) == "6 kg | 2.5 m | 0% | 0%"
}

test "a reload in the monsoon neither loses the year nor repeats it" {
  tab = resume(lone_span(3))
  tab.click("Let a year pass")
  tab.reload()
  expect year(tab) == "Year 5" and figures(tab) == "12 kg | 5.5 m | 0% | 0%"
  expect village(tab).starts_with("✓ Year 4 | 27 kg")
}

test "two tabs share one game, even while one is growing a root" {
  first = open_game()
  second = open_game()
  lead_east(first, 500ms)
  pass_years(second, 1)
  wait(500ms)
  expect year(first) == "Year 2" and meters_left(first) == 18.0
  first.pointer_up()
  pass_years(first, 1)
  expect year(second) == "Year 3"
}

test "when both tabs are growing a root, the first to finish ends the year for both" {
  set_time_limit(2m)
  first = open_game()
  second = open_game()
  lead_east(first, 1s)
  lead_east(second, 1s)
  expect meters_left(first) < meters_left(second) < 18.0
  expect becomes_true(6s, () => first.is_visible("Skip"))
  wait(5s)
  for tab in [first, second] {
    tab.pointer_up()
    tab.click("Color by age")
    expect year(tab) == "Year 2" and key_ages(tab) == "1"
  }
}

test "a tab that slept through another's years doesn't save over them" {
  set_time_limit(2m)
  tab = resume(lone_span(3))
  tab.hide()
  store_game(tab, lone_span(20), is_heard: false)
  tab.show()
  tab.click("Let a year pass")
  tab.reload()
  expect year(tab) == "Year 21"
}

// Everything that a player can do which changes the saved game.
type Move = grow | pass_a_year | start_over

fn make_move(tab: BrowserTab, move: Move) {
  match move {
    :grow => {
      lead_east(tab, 500ms)
      tab.pointer_up()
    }
    :pass_a_year => tab.press("e")
    :start_over => { choose_gorge(tab, "Cloud Falls") }
  }
}

test "whatever the move, a tab saves over a game only once it has shown that game" {
  set_time_limit(2m)
  move = each(Move.grow, Move.pass_a_year, Move.start_over)
  newer = json.encode(lone_span(20))
  tab = open_game()
  store_save(tab, newer, is_heard: false)
  make_move(tab, move)
  expect stored_save(tab) == newer and year(tab) == "Year 21"
  make_move(tab, move)
  expect stored_save(tab) != newer
}

test "while the storage is full the game goes on, and it's saved once there's room" {
  set_time_limit(2m)
  tab = resume(lone_span(3))
  tab.set_storage_full(true)
  pass_years(tab, 3)
  expect year(tab) == "Year 7" and tab.has_text(css("body"), "Not saved")
  tab.set_storage_full(false)
  pass_years(tab, 1)
  tab.reload()
  expect year(tab) == "Year 8"
}

test "a saved game is refused if a living root in it has no tree" {
  tab = resume(lone_span(3))
  expect year(tab) == "Year 4"
  store_save(tab, json.encode(lone_span(3)).replace("true", "false"))
  tab.reload()
  expect year(tab) == "Year 1"
}

test "the page takes up a game that its first version saved, unless it's been made impossible" {
  tab = open_game()
  store_save(tab, first_version)
  tab.reload()
  expect year(tab) == "Year 6" and meters_left(tab) == 16.8
  for (from, to) in [(`"x":340`, `"x":600`), (`"age":5`, `"age":50`), ("[]", "[9]")] {
    store_save(tab, first_version.replace(from, to))
    tab.reload()
    expect year(tab) == "Year 1"
  }
}

test "a saved game that's too old to count is refused, and the page still opens" {
  ancient = json.encode(lone_span(3))
    .replace(`"age":3`, `"age":70000000000000000`)
    .replace(`"years_passed":3`, `"years_passed":70000000000000000`)
  tab = open_game()
  store_save(tab, ancient, is_heard: false)
  tab.reload()
  expect year(tab) == "Year 1"
}

const lost_bridge = "Your saved bridge couldn't be read, so this is a new one."

fn open_on_rubbish() -> BrowserTab {
  tab = open_blank_tab()
  store_save(tab, "rubbish")
  store_best_time(tab, :brook, 13)
  tab.visit("/")
  tab.set_frame_rate(8)
  tab
}

test "the page says that it has refused a save until a year passes, and keeps the best times" {
  set_time_limit(2m)
  tab = open_on_rubbish()
  expect year(tab) == "Year 1" and status(tab) == lost_bridge

  // None of this is a move.
  tab.press("3")
  point(tab, 500.0, 360.0)
  expect best_times(tab).starts_with("Best: 13 years")
  wait(5s)
  expect status(tab) == lost_bridge
  tab.reload()
  expect status(tab) == lost_bridge

  pass_years(tab, 1)
  expect status(tab).starts_with("Press a glowing bud")
  tab.reload()
  expect year(tab) == "Year 2" and status(tab).starts_with("Press a glowing bud")
  expect best_times(tab).starts_with("Best: 13 years")
}

test "the news of a lost bridge goes as soon as a root sprouts" {
  tab = open_on_rubbish()
  lead_east(tab, 500ms)
  expect status(tab).starts_with("Hold to grow")
  tab.reload()
  expect status(tab).starts_with("Hold to grow")
}

test "the news of a lost bridge goes for good with a new one, even at the same gorge" {
  set_time_limit(2m)
  tab = open_on_rubbish()
  choose_gorge(tab, each("Orange Brook", "Cloud Falls"))
  expect status(tab).starts_with("Press a glowing bud")
  tab.reload()
  expect status(tab).starts_with("Press a glowing bud")
}

test "the news of a lost bridge goes with a move that couldn't be saved" {
  tab = open_on_rubbish()
  tab.set_storage_full(true)
  pass_years(tab, 1)
  expect year(tab) == "Year 2" and status(tab).starts_with("Press a glowing bud")
}

test "no bridge is said to be lost on a first visit, or when the storage is cleared" {
  tab = open_game()
  expect status(tab).starts_with("Press a glowing bud")
  pass_years(tab, 1)
  store_save(tab, none)
  expect year(tab) == "Year 1" and status(tab).starts_with("Press a glowing bud")
}

test "the news of a lost bridge goes when another tab starts a new one" {
  set_time_limit(2m)
  first = open_on_rubbish()
  second = open_game()
  expect status(first) == lost_bridge and status(second) == lost_bridge
  choose_gorge(second, each("Orange Brook", "Cloud Falls"))
  wait(500ms)
  expect status(first).starts_with("Press a glowing bud")
}

test "a tab that's already open keeps its bridge if the save is spoiled, so none is lost" {
  tab = resume(lone_span(3))
  store_save(tab, "rubbish")
  expect year(tab) == "Year 4" and status(tab).starts_with("Weave a new root")
  pass_years(tab, 1)
  tab.reload()
  expect year(tab) == "Year 5"
}
