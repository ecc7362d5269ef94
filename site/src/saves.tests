// A saved game is outside input. It's read only if it keeps the claims on Bridge and Game.
import json
import ./game { Game }

// The first version of the page saved this in year 6, five steps into its fourth root.
const sample: Str = embed "samples/first_version.json"

fn is_read(text: Str) -> Bool { json.try_decode<Game>(text) is not none }

// Changes the first `from` in the text.
fn edited(text: Str, from: Str, to: Str) -> Text {
  (before, after) = text.cut_text(from)
  "{before}{to}{after else panic("there's nothing to edit")}"
}

test "a game that the first version saved is read as it was" {
  expect json.encode(json.decode<Game>(sample)) == sample.trim()
}

test "a knot can't be on a tree or in a bank anywhere else than where they are" {
  (from, to) = each(
    (`"x":340,"y":360`, `"x":600,"y":360`),
    (`"x":840,"y":210`, `"x":839,"y":210`),
    (`"east_bough"`, `"west_bough"`),
    (`"is_on_tree":false`, `"is_on_tree":true`),
    (`"is_on_tree":false`, `"is_on_tree":false,"bank":"east"`),
    (`"bank":"west"`, `"bank":"east"`),
    (`,"bank":"west"`, ""),
    (`"brook"`, `"chasm"`),
  )
  expect not is_read(edited(sample, from, to))
}

test "a join may be 0.4 m long, and no more" {
  expect is_read(edited(sample, `"x":820.2,"y":212.9`, `"x":830.1,"y":227.3`))
  expect not is_read(edited(sample, `"x":820.2,"y":212.9`, `"x":830.1,"y":227.5`))
}

test "a join can't leap from one bank to the other" {
  expect is_read(edited(sample, `],"lifelines"`, `,{"older":0,"newer":23}],"lifelines"`))
  expect not is_read(edited(sample, `],"lifelines"`, `,{"older":0,"newer":8}],"lifelines"`))
}

test "a knot can't borrow another strand's age" {
  expect not is_read(
    edited(sample, `"strand":3,"is_on_tree":false`, `"strand":0,"is_on_tree":false`)
  )
}
