import ./bridge { Bridge }
import ./gorge { Bank, Gorge, ground_y, meter }
import ./helpers/laid { add_years, brace, game_of, game_with, lay, shoot_over_gap }
import ./helpers/played { Plan, follow, woven_game }
import ./strength

test "over the river, a walker is always drawn at a living knot that bears them" {
  var game = woven_game(6)
  var playing = Interlude { report: game.end_season() }
  expect playing.report.walkers == [Villager.dog]
  strengths = strength.of_knots(game.bridge)
  strong_knots = game.bridge.living_knots().filter(knot => strengths[knot] >= 12)

  var stages = List<Stage>()
  while not playing.is_over(game) {
    playing.seconds += 0.05
    pose = pose_of(:dog, game, playing)
    if stages.last() != pose.stage { stages.push(pose.stage) }
    expect pose_of(:child, game, playing).stage == :waiting
    if 345.0 < pose.place.x < 855.0 {
      expect strong_knots.any(knot => game.bridge.knots[knot].place.distance_to(pose.place) < 6.0)
    }
  }

  expect stages == [:waiting, :walking, :across]
  expect pose_of(:dog, game, none).place == Point(1040.0, 360.0)
}

test "roots tear loose only once the flood is at its full height" {
  var game = Game(:brook)
  crest = Interlude { report: game.end_season(), seconds: crest_time }
  expect crest.flood_share() == 1.0 and crest.aftermath() == 0.0
  end = Interlude { ..crest, seconds: monsoon_time }
  expect end.flood_share() == 0.0 and end.aftermath() == 1.0 and end.is_over(game)
}

// On top of a bank, or on the ladder that covers the outer 17 units of its cliff.
fn is_on_land(land: Gorge, feet: Point) -> Bool {
  Bank.all.any(bank => {
    depth = (feet.x - land.cliff_at(bank, feet.y).x) * bank.side
    feet.y >= ground_y and depth > -0.001 and (depth <= 17.0 or feet.y <= ground_y + 10.0)
  })
}

// On a join whose knots both bear this load.
fn is_on_sound_wood(bridge: Bridge, strengths: [Size], feet: Point, load: Int) -> Bool {
  bridge.joins.any(join => {
    if min(strengths[join.older], strengths[join.newer]) < load { return false }
    (from, to) = (bridge.knots[join.older].place, bridge.knots[join.newer].place)
    from.distance_to(feet) + feet.distance_to(to) < from.distance_to(to) + 0.001
  })
}

// Looks at the whole village together, all through an interlude.
fn watch_crowd(game: Game, report: Report) {
  land = game.bridge.gorge
  var playing = Interlude { report }, set_out = List<Villager>()
  while not playing.is_over(game) {
    playing.seconds += 0.07
    var on_roots = List<Villager>(), waiting = List<Point>()
    for villager in Villager.all {
      pose = pose_of(villager, game, playing)
      if not is_on_land(land, pose.place) { on_roots.push(villager) }
      if pose.stage == :walking and not set_out.has(villager) { set_out.push(villager) }
      if pose.stage == :waiting {
        expect land.bank_at(pose.place) == Bank.west and pose.place.y == ground_y
        expect waiting.all(other => other.distance_to(pose.place) > 0.5 * meter)
        waiting.push(pose.place)
      }
    }

    expect on_roots.sum(one => one.kilograms) <= (report.route?.strength else 0)
    expect on_roots.size <= 1
  }

  expect set_out == report.walkers.sorted_by(one => one.kilograms)
}

// Ends the season, and follows all six villagers through its interlude.
fn watch_season(edit game: Game) -> Report {
  crossed_count = game.crossing_years.size
  report = game.end_season()
  watch_crowd(game, report)
  strengths = strength.of_knots(game.bridge)
  for villager in Villager.all {
    var playing = Interlude { report }
    var last = pose_of(villager, game, playing)
    var stages: List<Stage> = [last.stage]
    while not playing.is_over(game) {
      playing.seconds += 0.07
      pose = pose_of(villager, game, playing)
      expect is_on_land(game.bridge.gorge, pose.place)
        or is_on_sound_wood(game.bridge, strengths, pose.place, villager.kilograms)

      // Nobody skips a knot between two looks.
      expect pose.place.distance_to(last.place) < 10.0
      if pose.stage != last.stage { stages.push(pose.stage) }
      last = pose
    }

    if report.walkers.has(villager) {
      expect stages == [:waiting, :walking, :across]
    } else {
      expect stages == [if Int(villager) < crossed_count { Stage.across } else { Stage.waiting }]
    }
  }

  report
}

test "two walkers both take the old arch, though a shorter root would bear the first" {
  var bridge = Bridge(:brook)
  lay(edit bridge, :east_foot, [(800, 300), (400, 300), (340, 360)])
  add_years(edit bridge, 4)
  lay(edit bridge, :west_foot, [(860, 360)])
  add_years(edit bridge, 4)
  var game = game_with(bridge)
  var playing = Interlude { report: watch_season(edit game) }
  expect playing.report.walkers == [Villager.dog, Villager.child]

  while not playing.is_over(game) {
    playing.seconds += 0.1
    for walker in playing.report.walkers {
      feet = pose_of(walker, game, playing).place
      if 400.0 < feet.x < 800.0 { expect feet.y == 300.0 }
    }
  }
}

test "the whole village keeps to the ladder or the ground, wherever a root has taken hold" {
  set_time_limit(2m)
  (bud, turn, hold) = each(
    (gorge.Bud.west_foot, (800, 590), (835, 590)),
    (gorge.Bud.east_foot, (400, 590), (359, 590)),
    (gorge.Bud.west_foot, (900, 330), (900, 368)),
    (gorge.Bud.east_foot, (292, 330), (292, 368)),
  )
  var bridge = Bridge(:brook)
  lay(edit bridge, bud, [(if bud == :west_foot { 800 } else { 400 }, 360), turn, hold])
  add_years(edit bridge, 45)
  brace(edit bridge)
  var game = game_with(bridge)
  expect watch_season(edit game).walkers == Villager.all
}

test "on bridges that players grow, nobody is drawn in the air or on weak wood" (plans: [Plan; 5]) {
  set_time_limit(2m)
  var game = woven_game(6)
  for plan in plans {
    follow(edit game, plan)
    _ = watch_season(edit game)
  }

  // The first six roots alone would get two across, so there was someone to watch.
  expect game.crossing_years.size >= 2
}

test "over a 0.75 m gap all six cross in one year, with never two on the roots" {
  var game = shoot_over_gap(30, is_braced: true)
  var playing = Interlude { report: game.end_season() }
  expect playing.report.walkers == Villager.all
  while not playing.is_over(game) {
    playing.seconds += 0.05
    expect Villager.all.count(one => 340.0 <= pose_of(one, game, playing).place.x <= 860.0) <= 1
  }
}

test "however many a root bears, and wherever it hangs, it never has more weight on it than that" (
  age: u8,
  dip: i8,
  is_from_west: Bool,
) {
  set_time_limit(2m)
  var bridge = Bridge(:brook)
  (bud, end) = if is_from_west { (gorge.Bud.west_foot, 860) } else { (gorge.Bud.east_foot, 340) }
  lay(edit bridge, bud, [(600, 300 + Int(dip)), (end, 370)])
  add_years(edit bridge, Int(age) % 48)
  var game = game_with(bridge)
  report = game.end_season()
  watch_crowd(game, report)
}

test "on a root that bears 27 kg, Iba steps on only after Khlur is off" {
  var game = game_of([(:footway, 8)])
  var playing = Interlude { report: game.end_season() }
  expect playing.report.route?.strength == 27
  while pose_of(:dog, game, playing).place.x <= 860.0 {
    expect pose_of(:child, game, playing).place.x < 340.0
    playing.seconds += 0.01
  }

  expect game.crossing_years == [9, 9] and not playing.is_over(game)
}
