// Finds what can be reached along joins. Floods use this to learn which roots still lead to a tree,
// villagers to find a way across, and bracing to learn what a handrail or a hanger is tied to.
import json { Json }

// Two knots that have grown together, by their numbers. It can be followed either way.
pub data Join { older: Size, newer: Size }
pub Join is Json

pub fn Join.links(self, a: Int, b: Int) -> Bool {
  (@older == a and @newer == b) or (@older == b and @newer == a)
}

// What a search may do at a knot.
pub type Access = closed | open | start

// How a knot was reached: from which knot, along which join, and in how many steps from a start.
pub data Mark { previous: Size = 0, join: Size = 0, steps: Size = 0 }
pub Mark is Json

pub fn is_marked(marks: [Mark?], knot: Size) -> Bool {
  knot < marks.size and marks[knot] is not none
}

// Whether this knot's mark names a real join, to a marked knot that's nearer to a start.
pub fn leads_back(joins: [Join], marks: [Mark?], knot: Size, mark: Mark) -> Bool {
  mark.join < joins.size
    and joins[mark.join].links(mark.previous, knot)
    and mark.previous < marks.size
    and marks[mark.previous] is some(before)
    and before.steps < mark.steps
}

// A walk has at least one knot, and a join between each knot and the next.
pub spec fn is_walk(joins: [Join], walk: [Size]) -> Bool {
  walk.size > 0 and every i in 1..walk.size {
    any join in joins { join.links(walk[i - 1], walk[i]) }
  }
}

pub spec fn is_open(access: [Access], knot: Size) -> Bool {
  knot < access.size and access[knot] != :closed
}

// A walk that begins at a start, and keeps off the closed knots.
pub spec fn is_open_walk(joins: [Join], access: [Access], walk: [Size]) -> Bool {
  is_walk(joins, walk)
    and (every knot in walk { is_open(access, knot) })
    and access[walk[0]] == :start
}

// Every start is marked, and every mark is on an open knot and leads back to a start.
pub spec fn are_sound(joins: [Join], access: [Access], marks: [Mark?]) -> Bool {
  marks.size == access.size and every knot in 0..marks.size {
    match marks[knot] {
      none => access[knot] != :start
      some(mark) if mark.steps == 0 => access[knot] == :start
      some(mark) => access[knot] == :open and leads_back(joins, marks, knot, mark)
    }
  }
}

pub spec fn steps_to(marks: [Mark?], knot: Size) -> Int {
  if knot < marks.size and marks[knot] is some(mark) { mark.steps } else { 0 }
}

// There's nothing more to be reached along this join, and it's no short cut.
pub spec fn is_settled(access: [Access], marks: [Mark?], join: Join) -> Bool {
  if is_open(access, join.older) and is_open(access, join.newer) {
    is_marked(marks, join.older) == is_marked(marks, join.newer)
      and -1 <= steps_to(marks, join.older) - steps_to(marks, join.newer) <= 1
  } else {
    true
  }
}

spec fn unmarked_count(marks: [Mark?]) -> Int { marks.count(mark => mark is none) }
spec fn total_steps(marks: [Mark?]) -> Int { marks.sum(mark => Int(mark?.steps else 0)) }

// No way has more steps than there are marked knots, so counting them can't overflow.
spec fn has_few_steps(marks: [Mark?]) -> Bool {
  every one in marks {
    if one is some(mark) { mark.steps < marks.size - unmarked_count(marks) }
  }
}

// More knots have been reached, or the same number in fewer steps. That can't go on for ever.
spec fn has_improved(marks: [Mark?], before: [Mark?]) -> Bool {
  unmarked_count(marks) < unmarked_count(before)
    or (unmarked_count(marks) == unmarked_count(before)
      and total_steps(marks) < total_steps(before))
}

// Marks each knot that can be reached from a start, with a shortest way there.
pub fn explore(joins: [Join], access: [Access]) -> List<Mark?> {
  proved require every join in joins { join.older < access.size and join.newer < access.size }
  claim terminates
  claim never panics
  claim are_sound(joins, access, result)
  claim every join in joins { is_settled(access, result, join) }
  claim every one in result {
    if one is some(mark) { mark.steps < result.size }
  }

  var marks: List<Mark?> = access.map(kind => if kind == :start { some(Mark {}) } else { none })
  loop {
    decreases (unmarked_count(marks), total_steps(marks))

    spec before = marks
    var has_changed = false
    for number, join in joins {
      invariant if has_changed { has_improved(marks, before) } else { identical(marks, before) }
      invariant has_changed or every done in joins[..number] { is_settled(access, marks, done) }

      if follow(joins, access, edit marks, number, join.older, join.newer) { has_changed = true }
      if follow(joins, access, edit marks, number, join.newer, join.older) { has_changed = true }
    }

    if not has_changed { return marks }
  }
}

// Marks `to` if this join is the best way there so far, and says whether it was.
fn follow(
  joins: [Join],
  access: [Access],
  edit marks: List<Mark?>,
  join: Size,
  from: Size,
  to: Size,
) -> Bool {
  proved require are_sound(joins, access, marks)
  proved require join < joins.size and joins[join].links(from, to)
  proved require has_few_steps(marks) and from < marks.size and to < marks.size
  claim never panics
  claim are_sound(joins, access, marks) and has_few_steps(marks)
  claim if result { has_improved(marks, old marks) } else { identical(marks, old marks) }
  claim if is_marked(old marks, from) and is_open(access, to) { is_marked(marks, to) }

  steps = (marks[from] else return false).steps + 1
  if access[to] == :closed or (marks[to] is some(known) and known.steps <= steps) { return false }
  marks[to] = Mark { previous: from, join, steps }
  true
}

// A search misses nothing: it marks every knot of every open walk, with a way that's no longer.
pub proof fn marks_cover(joins: [Join], access: [Access], marks: [Mark?], walk: [Size]) {
  require are_sound(joins, access, marks)
  require every join in joins { is_settled(access, marks, join) }
  require is_open_walk(joins, access, walk)
  claim every i in 0..walk.size { is_marked(marks, walk[i]) and steps_to(marks, walk[i]) <= i }
}

// Reads from the marks a walk that goes from a start to `end`.
pub fn walk_to(joins: [Join], marks: [Mark?], end: Size) -> List<Size> {
  proved require is_marked(marks, end)
  proved require every knot in 0..marks.size {
    if marks[knot] is some(mark) { mark.steps == 0 or leads_back(joins, marks, knot, mark) }
  }

  claim terminates
  claim is_walk(joins, result) and result[result.size - 1] == end
  claim every knot in result { is_marked(marks, knot) }
  claim marks[result[0]] is some(mark) and mark.steps == 0
  claim result.size <= steps_to(marks, end) + 1

  var walk: List<Size> = [end]
  while marks[walk[0]] is some(mark) and mark.steps > 0 {
    decreases marks[walk[0]]?.steps else 0
    invariant walk.size + steps_to(marks, walk[0]) <= steps_to(marks, end) + 1

    walk.insert(0, mark.previous)
  }

  walk
}

// Whether a knot is at most `limit` steps from a start. `neighbors` has the knots that are a step
// from each.
pub spec fn is_within(neighbors: [List<Size>], starts: [Size], limit: Int, knot: Size) -> Bool {
  decreases max(limit, 0)

  if limit <= 0 { return starts.has(knot) }
  is_within(neighbors, starts, limit - 1, knot) or any before in 0..neighbors.size {
    neighbors[before].has(knot) and is_within(neighbors, starts, limit - 1, before)
  }
}

// Answers that for each knot. Unlike `explore`, this looks no further than the limit, so it's quick
// enough to call often.
pub fn within(neighbors: [List<Size>], starts: [Size], limit: Size) -> List<Bool> {
  claim terminates
  claim result.size == neighbors.size
  claim every knot in 0..result.size { result[knot] == is_within(neighbors, starts, limit, knot) }

  var is_reached = List.filled(neighbors.size, false), edge: List<Size> = starts
  for start in starts { is_reached[start] = true }
  for steps in 0..limit {
    invariant every knot in 0..is_reached.size {
      is_reached[knot] == is_within(neighbors, starts, steps, knot)
    }

    // Only the knots on the edge can lead anywhere new.
    invariant every knot in edge { knot < is_reached.size and is_reached[knot] }
    invariant every knot in 0..is_reached.size {
      if is_reached[knot] and not edge.has(knot) {
        every other in neighbors[knot] { other < is_reached.size and is_reached[other] }
      }
    }

    edge = spread(neighbors, edit is_reached, edge)
  }

  is_reached
}

// Marks the neighbors of the knots on an edge, and returns those that weren't marked yet.
fn spread(neighbors: [List<Size>], edit is_reached: List<Bool>, edge: [Size]) -> List<Size> {
  claim is_reached.size == old is_reached.size
  claim every knot in edge {
    every other in neighbors[knot] { other < is_reached.size }
  }

  claim every knot in 0..is_reached.size {
    is_reached[knot]
      == ((old is_reached)[knot] or any before in edge { neighbors[before].has(knot) })
  }

  claim every knot: Size {
    result.has(knot) == (knot < is_reached.size and is_reached[knot] and not (old is_reached)[knot])
  }

  var fresh = List<Size>()
  for before in edge {
    for knot in neighbors[before] {
      if is_reached[knot] { continue }
      is_reached[knot] = true
      fresh.push(knot)
    }
  }

  fresh
}
