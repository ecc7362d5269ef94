import ./helpers { lay }

// Knots 0 to 3 go from west to east, and knots 4 to 7 come back.
fn two_spans() -> Bridge {
  var bridge = Bridge(:brook)
  lay(edit bridge, :west_foot, [(500, 400), (700, 400), (860, 370)])
  lay(edit bridge, :east_foot, [(700, 340), (500, 340), (340, 370)])
  bridge
}

test "the route with the strongest weakest knot wins, and not the one with the most wood" {
  expect strongest(two_spans(), [90, 90, 6, 90, 9, 12, 9, 9])
    == Route { knots: [7, 6, 5, 4], strength: 9 }
}

test "a route changes strands only where they've fused" {
  var bridge = Bridge(:brook)
  lay(edit bridge, :west_foot, [(600, 380)])
  lay(edit bridge, :east_foot, [(600, 380)])
  expect strongest(bridge, [6, 6, 3, 3]) is none
  bridge.fuse(1)
  expect strongest(bridge, [6, 6, 3, 3]) == Route { knots: [0, 1, 3, 2], strength: 3 }
}

test "nobody can step onto a root that only leaves from a bough" {
  var bridge = Bridge(:brook)
  lay(edit bridge, :west_bough, [(600, 300), (860, 370)])
  expect strongest(bridge, [50, 50, 50]) is none
}

test "a span that a flood has cut is no route, however strong it was" {
  var bridge = two_spans()
  bridge.flood(390.0)
  expect strongest(bridge, [90, 90, 90, 90, 9, 9, 9, 9])?.strength == 9
  expect strongest(Bridge(:brook), []) is none
}

test "of two equally strong routes, the shorter is taken" {
  var bridge = two_spans()
  lay(edit bridge, :west_foot, [(600, 350), (860, 365)])
  expect strongest(bridge, List.filled(11, 9))?.knots == [8, 9, 10]
}
