import ./helpers { lay }

// Knots 0 to 4, of which 2 is the lowest.
fn dipping_root() -> Bridge {
  var bridge = Bridge(:brook)
  lay(edit bridge, :west_foot, [(400, 400), (450, 520), (500, 400), (600, 380)])
  bridge
}

test "a flood takes the low knots, and the dry ones beyond them" {
  var bridge = dipping_root()
  bridge.flood(521.0)
  expect bridge.living_knots() == [0, 1, 2, 3, 4]
  bridge.flood(520.0)
  expect bridge.living_knots() == [0, 1]
  bridge.flood(600.0)
  expect bridge.living_knots() == [0, 1]
}

test "a cut root lives on through a younger one from the other tree" {
  var bridge = dipping_root()
  lay(edit bridge, :east_foot, [(700, 370), (605, 380)])
  bridge.fuse(4)
  expect bridge.sap_line(3) == [0, 1, 2, 3]
  bridge.flood(500.0)
  expect bridge.living_knots() == [0, 1, 3, 4, 5, 6, 7]
  expect bridge.sap_line(3) == [5, 6, 7, 4, 3]
}

test "a hold on the far bank doesn't keep a root alive without a tree" {
  var bridge = Bridge(:brook)
  lay(edit bridge, :west_foot, [(600, 520), (860, 380)])
  expect bridge.knots[2].bank == Bank.east
  bridge.flood(500.0)
  expect bridge.living_knots() == [0]
}

test "a graft stops counting when one of its knots dies" {
  var bridge = dipping_root()
  lay(edit bridge, :west_bough, [(450, 514)])
  bridge.fuse(2)
  expect bridge.joins.count(join => bridge.is_graft(join)) == 1
  bridge.flood(516.0)
  expect bridge.joins.count(join => bridge.is_graft(join)) == 0
}

test "each strand is as old as the years since it sprouted" {
  var bridge = dipping_root()
  bridge.add_a_year()
  bridge.add_a_year()
  bridge.sprout(:east_bough)
  bridge.add_a_year()
  expect bridge.strands.map(strand => strand.age) == [3, 1]
}

test "a piece ends at a gap, and where its strand ends" {
  var bridge = dipping_root()
  lay(edit bridge, :east_foot, [(700, 370)])
  expect bridge.pieces([0, 1, 3, 4, 5, 6]) == [[0, 1], [3, 4], [5, 6]]
}
