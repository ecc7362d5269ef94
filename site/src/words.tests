import ./helpers { woven_game }

test "the advice moves on as a span is made, and is then raised above the floods" {
  (years, opening) = each((1, "Lead a new root"), (3, "The span dips"), (8, "Weave a new root"))
  game = woven_game(years)
  expect advice(game, game.survey()).starts_with(opening)
}
