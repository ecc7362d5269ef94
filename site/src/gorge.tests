test "the brook's cliffs are 13 meters apart at the top, and closer lower down" {
  expect Gorge.brook.bank_at(Point(340.0, 360.0)) == Bank.west
  expect Gorge.brook.bank_at(Point(341.0, 360.0)) is none
  expect Gorge.brook.bank_at(Point(859.0, 360.0)) is none
  expect Gorge.brook.bank_at(Point(860.0, 360.0)) == Bank.east
  expect Gorge.brook.bank_at(Point(850.0, 460.0)) == Bank.east
  expect Gorge.brook.bank_at(Point(900.0, 359.0)) is none
}

test "a bud at a tree's foot is on its bank, and one on a bough is in the air" (
  gorge: Gorge,
  bud: Bud,
) {
  place = gorge.place_of(bud)
  expect gorge.bank_at(place) == if bud.is_on_ground { some(bud.bank) } else { none }
  expect gorge.nearest_bud(place + Point(30.0, 30.0)) == bud
}

test "the forecast finds the next great flood, this year's included" {
  expect Gorge.brook.next_great_flood(0) == 4
  expect Gorge.brook.next_great_flood(4) == 4
  expect Gorge.brook.next_great_flood(10) == 14
  expect Gorge.brook.flood_y(4) == 460.0
}

test "no flood reaches the top of the cliffs" (gorge: Gorge, years: u16) {
  expect ground_y < gorge.flood_y(years) < river_y
}

test "the floods are the ones that people's best times were set against" {
  (gorge, floods) = each(
    (Gorge.brook, "2.0 3.0 2.5 3.5 5.5 2.0 4.0 3.0 2.5 6.0 2.0 3.0 2.5"),
    (Gorge.falls, "3.0 2.5 4.0 6.0 3.0 4.5 3.5 6.5 2.5 4.0 3.0 7.0 3.0"),
    (Gorge.chasm, "3.5 4.5 6.5 3.0 4.0 7.0 4.5 3.5 7.5 3.5 4.5 6.5 3.0"),
  )
  expect List.filled_by(13, years => gorge.flood_meters(years).to_fixed(1)).join(" ") == floods
}
