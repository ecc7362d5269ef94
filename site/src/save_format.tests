// A saved game is outside input. It's read only if it keeps the claims on Bridge and Game.
import json
import math { pi }
import ./game { Game }
import ./gorge { Bud, Gorge }
import ./helpers/laid { year_fifty }
import ./helpers/played { Plan, follow, weave, woven_game }
import ./survey { survey_of }

// The first version of the page saved this in year 6, five steps into its fourth root.
const sample: Str = embed "samples/first_version.json"

const numeral = ascii_set("-.0123456789")
const largest_size = "72057594037927936"

fn is_read(text: Str) -> Bool { Game.from_save(text) is not none }

// Changes the first `from` in the text.
fn edited(text: Str, from: Str, to: Str) -> Text {
  (before, after) = text.cut_text(from)
  "{before}{to}{after else panic("there's nothing to edit")}"
}

test "a game that the first version saved is read as it was" {
  expect json.encode(json.decode<Game>(sample)) == sample.trim()
}

test "a knot can't be on a tree or in a bank anywhere else than where they are" {
  (from, to) = each(
    (`"x":340,"y":360`, `"x":600,"y":360`),
    (`"x":840,"y":210`, `"x":839,"y":210`),
    (`"east_bough"`, `"west_bough"`),
    (`"is_on_tree":false`, `"is_on_tree":true`),
    (`"is_on_tree":false`, `"is_on_tree":false,"bank":"east"`),
    (`"bank":"west"`, `"bank":"east"`),
    (`,"bank":"west"`, ""),
    (`"brook"`, `"chasm"`),
  )
  expect not is_read(edited(sample, from, to))
}

test "a join may be 0.4 m long, and no more" {
  expect is_read(edited(sample, `"x":820.2,"y":212.9`, `"x":830.1,"y":227.3`))
  expect not is_read(edited(sample, `"x":820.2,"y":212.9`, `"x":830.1,"y":227.5`))
}

test "a join can't leap from one bank to the other" {
  expect is_read(edited(sample, `],"lifelines"`, `,{"older":0,"newer":23}],"lifelines"`))
  expect not is_read(edited(sample, `],"lifelines"`, `,{"older":0,"newer":8}],"lifelines"`))
}

test "a knot can't borrow another strand's age" {
  expect not is_read(
    edited(sample, `"strand":3,"is_on_tree":false`, `"strand":0,"is_on_tree":false`)
  )
}

// The sample's strands are 5, 4, 1 and 0 years old.
test "the strands' ages have to fit the calendar" {
  (from, to) = each(
    (`"age":5`, `"age":50`),
    (`"age":5`, `"age":6`),
    (`"age":4`, `"age":5`),
    (`"age":1`, `"age":0`),
    (`"years_passed":5`, `"years_passed":0`),
    (`"tip":`, `"no_tip":`),
  )
  expect not is_read(edited(sample, from, to))
}

fn is_read_with_crossings(years_passed: Int, years: Str) -> Bool {
  is_read(edited(sample, `5,"crossing_years":[]`, "{years_passed},\"crossing_years\":{years}"))
}

test is_read_with_crossings {
  5, "[1, 3, 3, 5, 5, 5]"    => true
  5, "[1, 3, 3, 5, 5, 5, 5]" => false
  5, "[6]"                   => false
  5, "[0]"                   => false
  5, "[4, 3]"                => false
  // Here the first root sprouted in year 4.
  8, "[4]"                   => true
  8, "[3]"                   => false
}

test "a time that counts has to be the year in which the last villager crossed" {
  expect is_read_with_crossings(5, `[1, 3, 3, 4, 4, 5], "braced_finish": 5`)
  expect not is_read_with_crossings(5, `[1, 3, 3, 4, 4, 5], "braced_finish": 4`)
  expect not is_read_with_crossings(5, `[1, 3, 3, 4, 5], "braced_finish": 5`)
}

test "the tip has to be where its root has got to" {
  (from, to) = each(
    (`"tip":{"place":{"x":389`, `"tip":{"place":{"x":850`),
    (`"overhang":1,"steps":5`, `"overhang":1,"steps":4`),
    (`"overhang":1,"steps":5`, `"overhang":1,"steps":20`),
    (`"overhang":1,"steps":5`, `"overhang":6,"steps":5`),
  )
  expect not is_read(edited(sample, from, to))
}

test "a save is refused if a root that's cut is alive in it, or was never grown" {
  var game = year_fifty()
  game.cut(1)
  expect Game.from_save(json.encode(game)) == game
  to = each(`"cut_strands":[1,2]`, `"cut_strands":[1,4]`)
  expect not is_read(edited(json.encode(game), `"cut_strands":[1]`, to))
}

test "whichever roots are cut, they stay dead through reloads, growth and floods" (
  seasons: [(u8, Plan); 3],
) {
  set_time_limit(2m)
  var game = woven_game(3), cut = List<Size>()
  for (choice, plan) in seasons {
    strand = Int(choice) % game.bridge.strands.size
    game.cut(strand)
    cut.push(strand)
    game = Game.from_save(json.encode(game)) else panic("the save is refused")
    join_count = game.bridge.joins.size
    follow(edit game, plan)
    _ = game.end_season()
    touched = game.bridge.living_knots() + game.bridge.joins[join_count..].map(join => join.older)
    expect touched.all(knot => not cut.has(game.bridge.knots[knot].strand))
  }
}

// This also tries the test in Bridge.extend, that a step is short enough to join.
test "however wildly a root is steered, it grows by quarter meters, and its game reads back" (
  gorge: Gorge,
  seasons: [(Bud, [i8; 18]); 6],
) {
  set_time_limit(2m)
  var game = Game(gorge)
  for (bud, aims) in seasons {
    for aim in aims.flat_map(aim => List.filled(4, F64(aim) / 128.0 * pi)) {
      if game.ending() is not none { break }
      before = game.tip?.place else gorge.place_of(bud)
      game.grow(bud, aim)
      expect game.tip is some(tip) and tip.place.distance_to(before).is_near(10.0, 0.08)
    }

    expect Game.from_save(json.encode(game)) == game
    _ = game.end_season()
    expect Game.from_save(json.encode(game)) == game
  }
}

test "a save with any one digit changed is either refused, or can be played on" {
  set_time_limit(2m)
  var read_count = 0
  for at, byte in sample.bytes {
    if not byte.is_digit() { continue }
    for digit in ["0", "2", "9"] {
      var game = Game.from_save("{sample[..at]}{digit}{sample[at + 1..]}") else continue
      read_count += 1
      _ = survey_of(game)
      weave(edit game)
      _ = game.end_season()
      expect is_read(json.encode(game))
    }
  }

  expect read_count > 100
}

// Where each number in the text starts and ends.
fn numbers_in(text: Str) -> List<(Int, Int)> {
  var numbers = List<(Int, Int)>()
  for at in 1..text.size {
    if text[at - 1] == ':' and numeral.has(text[at]) {
      numbers.push((at, text.bytes.skip(at, numeral)))
    }
  }

  numbers
}

test "a save with any number made huge is either refused, or can be played on" {
  set_time_limit(2m)
  years = each("5", "1000000000", largest_size)
  huge = each("1000000000", largest_size, "1e308", "-1e308", "1e999")
  text = edited(sample, `"years_passed":5`, `"years_passed":` + years)
  expect years == largest_size or is_read(text)
  for (start, end) in numbers_in(text) {
    var game = Game.from_save("{text[..start]}{huge}{text[end..]}") else continue
    years_before = game.years_passed
    _ = survey_of(game)
    weave(edit game)
    _ = game.end_season()
    expect game.years_passed == years_before + 1
  }
}

const laid_bridge: Str = embed "samples/year_fifty.json"

test "the save that test/graphics_restart.mjs opens is the laid bridge" {
  expect Game.from_save(laid_bridge) == year_fifty()
}
