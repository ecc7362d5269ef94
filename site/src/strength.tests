import ./helpers { lay }

// Knots 0 to 11 are three years old. Knots 12 to 28 are one year old, and 28 is fused to 6.
// Knot 8 hangs lower than the rest.
fn propped_root() -> Bridge {
  var bridge = Bridge(:brook)
  lay(edit bridge, :west_foot, [(410, 360), (416, 368), (422, 360), (442, 360)])
  bridge.add_a_year()
  bridge.add_a_year()
  lay(edit bridge, :west_bough, [(400, 355)])
  bridge.fuse(6)
  bridge.add_a_year()
  bridge
}

const prop_strengths: List<Size> = List.filled(12, Size(3)) + List.filled(5, Size(12))

test "a knot bears 3 kg for each year of its own wood, and of wood that's fused within a meter" {
  expect of_knots(propped_root()) == [9, 9, 12, 12, 12, 12, 12, 12, 12, 12, 12, 9] + prop_strengths
}

test "a strand that's fused twice is counted once" {
  var bridge = propped_root()
  bridge.fuse(5)
  expect of_knots(bridge) == [9, 12, 12, 12, 12, 12, 12, 12, 12, 12, 12, 9] + prop_strengths
}

test "a dead knot bears nothing, and help doesn't pass through it" {
  var bridge = propped_root()
  lay(edit bridge, :east_bough, [(442, 355)])
  bridge.fuse(11)
  bridge.flood(365.0)
  newest = List.filled(39, Size(0)) + List.filled(5, Size(9))
  expect of_knots(bridge) == [9, 9, 12, 12, 12, 12, 12, 12, 0, 9, 9, 9] + prop_strengths + newest
}

test "an empty gorge has no strengths" { expect of_knots(Bridge(:brook)).is_empty() }
