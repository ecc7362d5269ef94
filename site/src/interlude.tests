import ./helpers { woven_game }
import ./strength

test "over the river, a walker is always drawn at a living knot that bears them" {
  var game = woven_game(5)
  var playing = Interlude { report: game.end_season() }
  expect playing.report.walkers == [Villager.dog]
  strengths = strength.of_knots(game.bridge)
  strong_knots = game.bridge.living_knots().filter(knot => strengths[knot] >= 12)

  var stages = List<Stage>()
  while not playing.is_over(game) {
    playing.seconds += 0.05
    pose = pose_of(:dog, game, playing)
    if stages.last() != pose.stage { stages.push(pose.stage) }
    expect pose_of(:child, game, playing).stage == :waiting
    if 345.0 < pose.place.x < 855.0 {
      expect strong_knots.any(knot => game.bridge.knots[knot].place.distance_to(pose.place) < 6.0)
    }
  }

  expect stages == [:waiting, :walking, :across]
  expect pose_of(:dog, game, none).place == Point(1040.0, 360.0)
}

test "roots tear loose only once the flood is at its full height" {
  var game = Game(:brook)
  crest = Interlude { report: game.end_season(), seconds: crest_time }
  expect crest.flood_share() == 1.0 and crest.aftermath() == 0.0
  end = Interlude { ..crest, seconds: monsoon_time }
  expect end.flood_share() == 0.0 and end.aftermath() == 1.0 and end.is_over(game)
}
