expect map.size == grid.rows and map.all(row => row.size == grid.columns)

test "woods bring a fiddler, water a horn player and hills a drummer" {
  expect instrument_at(Cell(1, 3)) == some(:fiddle)
  expect instrument_at(Cell(2, 7)) == some(:horn)
  expect instrument_at(Cell(16, 1)) == some(:drums)
  expect instrument_at(Cell(3, 4)) is none
}

test "a landscape that only touches a corner counts" {
  expect instrument_at(Cell(4, 2)) == some(:drums)
}

test "the commonest landscape decides, and woods win a tie" {
  expect instrument_at(Cell(1, 7)) == some(:horn)
  expect instrument_at(Cell(7, 2)) == some(:fiddle)
}

test "each platform is in the junction, and is reached over open meadow" {
  side = each(Side.all)
  expect ground_at(platform(side)) == :junction and ground_at(approach(side)) == :meadow
}
