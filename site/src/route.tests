import ./helpers/laid { lay, stretch }
import ./point { Point }

// Knots 0 to 54 hang from west to east, and knots 55 to 109 arch back.
fn two_spans() -> Bridge {
  var bridge = Bridge(:brook)
  lay(edit bridge, :west_foot, [(380, 390), (820, 390), (860, 360)])
  lay(edit bridge, :east_foot, [(820, 330), (380, 330), (340, 360)])
  bridge
}

// Strengths that are the same all along each strand.
fn by_strand(bridge: Bridge, strengths: [Size]) -> List<Size> {
  bridge.knots.map(knot => strengths[knot.strand])
}

test "the route with the strongest weakest knot wins, and not the one with the most wood" {
  var strengths = by_strand(two_spans(), [90, 9])
  strengths[30] = 6
  strengths[70] = 12
  expect strongest(two_spans(), strengths) == Route { knots: stretch(109, 55), strength: 9 }
}

test "a route changes strands only where they've fused" {
  var bridge = Bridge(:brook)
  lay(edit bridge, :west_foot, [(600, 360)])
  lay(edit bridge, :east_foot, [(600, 360)])
  expect strongest(bridge, by_strand(bridge, [6, 3])) is none
  bridge.fuse(26)
  expect strongest(bridge, by_strand(bridge, [6, 3]))
    == Route { knots: stretch(0, 26) + stretch(53, 27), strength: 3 }
}

test "nobody can step onto a root that only leaves from a bough" {
  var bridge = Bridge(:brook)
  lay(edit bridge, :west_bough, [(600, 300), (860, 370)])
  expect strongest(bridge, by_strand(bridge, [50])) is none
}

test "a path can go over a bough, if a root leads up to it from the bank" {
  var bridge = Bridge(:brook)
  lay(edit bridge, :west_bough, [(340, 360)])
  lay(edit bridge, :west_bough, [(370, 210)])
  bridge.fuse(0)
  for step in 1..=50 {
    bridge.extend(Point(370.0 + 9.8 * F64(step), 210.0 + 3.0 * F64(step)))
  }

  expect strongest(bridge, by_strand(bridge, [6, 3]))?.knots == stretch(16, 0) + stretch(18, 68)
}

test "a span that a flood has cut is no route, however strong it was" {
  var bridge = two_spans()
  bridge.flood(390.0)
  expect strongest(bridge, by_strand(bridge, [90, 9]))?.strength == 9
  expect strongest(Bridge(:brook), []) is none
}

test "of two equally strong routes, the shorter is taken" {
  var bridge = two_spans()
  lay(edit bridge, :west_foot, [(860, 360)])
  expect strongest(bridge, by_strand(bridge, [9, 9, 9]))?.knots == stretch(110, 162)
}
