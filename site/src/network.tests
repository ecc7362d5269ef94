// Five knots in a ring, and a sixth by itself.
const ring = [
  Join { older: 0, newer: 1 },
  Join { older: 1, newer: 2 },
  Join { older: 2, newer: 3 },
  Join { older: 3, newer: 4 },
  Join { older: 0, newer: 4 },
]

test "a search takes the short way round, against a join's direction" {
  marks = explore(ring, [:start, :open, :open, :open, :open, :open])
  expect walk_to(ring, marks, 3) == [0, 4, 3]
  expect walk_to(ring, marks, 0) == [0]
  expect not is_marked(marks, 5)
}

test "it takes the long way when the short one is closed" {
  marks = explore(ring, [:start, :open, :open, :open, :closed, :open])
  expect walk_to(ring, marks, 3) == [0, 1, 2, 3]
  expect not is_marked(marks, 4)
}

test "nothing is reached without a start" {
  expect explore(ring, List.filled(6, Access.open)).all(mark => mark is none)
  expect explore([], []).is_empty()
}

test "a search with a limit reaches just the knots that are that near to some start" {
  neighbors: List<List<Size>> = [[1, 4], [0, 2], [1, 3], [2, 4], [3, 0], []]
  expect within(neighbors, [0], 0) == [true, false, false, false, false, false]
  expect within(neighbors, [0], 1) == [true, true, false, false, true, false]
  expect within(neighbors, [0], 2) == [true, true, true, true, true, false]
  expect within(neighbors, [2, 5], 1) == [false, true, true, true, false, true]
  expect not within(neighbors, [], 9).has(true)
}
