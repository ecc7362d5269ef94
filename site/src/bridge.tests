import ./helpers/laid { lay, stretch }

// Knots 0 to 4, of which 2 is the lowest.
fn dipping_root() -> Bridge {
  var bridge = Bridge(:brook)
  lay(edit bridge, :west_foot, [(348, 364), (354, 372), (360, 364), (368, 362)])
  bridge
}

test "a flood takes the low knots, and the dry ones beyond them" {
  var bridge = dipping_root()
  bridge.flood(373.0)
  expect bridge.living_knots() == [0, 1, 2, 3, 4]
  bridge.flood(372.0)
  expect bridge.living_knots() == [0, 1]
  bridge.flood(600.0)
  expect bridge.living_knots() == [0, 1]
}

test "a root that a flood has parted lives on through a younger one from the other tree" {
  var bridge = dipping_root()
  lay(edit bridge, :east_foot, [(370, 360)])
  bridge.fuse(4)
  expect bridge.sap_line(3) == [0, 1, 2, 3]
  bridge.flood(370.0)
  expect bridge.living_knots() == stretch(0, 1) + stretch(3, 54)
  expect bridge.sap_line(3) == stretch(5, 54) + [4, 3]
}

test "cutting takes a whole strand, even where another tree feeds it, and spares the other" {
  (strand, left) = each((0, stretch(5, 54)), (1, stretch(0, 4)))
  var bridge = dipping_root()
  lay(edit bridge, :east_foot, [(370, 360)])
  bridge.fuse(4)
  bridge.cut(strand)
  expect bridge.living_knots() == left
  bridge.flood(600.0)
  expect bridge.living_knots() == left
}

test "wood that lived on only through a strand dies when that's cut" {
  var bridge = dipping_root()
  lay(edit bridge, :east_foot, [(370, 360)])
  bridge.fuse(4)
  bridge.flood(370.0)
  bridge.cut(1)
  expect bridge.living_knots() == [0, 1] and bridge.cut_strands == [1]
}

test "a hold on the far bank doesn't keep a root alive without a tree" {
  var bridge = Bridge(:brook)
  lay(edit bridge, :west_foot, [(346, 368), (352, 360), (860, 360)])
  expect bridge.knots.last()?.bank == Bank.east
  bridge.flood(365.0)
  expect bridge.living_knots() == [0]
}

test "a graft stops counting when one of its knots dies" {
  var bridge = dipping_root()
  lay(edit bridge, :west_bough, [(354, 366)])
  bridge.fuse(2)
  expect bridge.joins.count(join => bridge.is_graft(join)) == 1
  bridge.flood(368.0)
  expect bridge.joins.count(join => bridge.is_graft(join)) == 0
}

test "each strand is as old as the years since it sprouted" {
  var bridge = dipping_root()
  bridge.add_a_year()
  bridge.add_a_year()
  bridge.sprout(:east_bough)
  bridge.add_a_year()
  expect bridge.strands.map(strand => strand.age) == [3, 1]
}

test "a piece ends at a gap, and where its strand ends" {
  var bridge = dipping_root()
  lay(edit bridge, :east_foot, [(850, 360)])
  expect bridge.pieces([0, 1, 3, 4, 5, 6]) == [[0, 1], [3, 4], [5, 6]]
}
