import ./plan_text { layout_of, plan_of }

test "track crosses any landscape, and laying it twice does no harm" {
  var layout = Layout()
  for cell in [Cell(0, 0), Cell(0, 8), Cell(5, 3), Cell(5, 3)] { layout.apply(:track, cell, []) }
  expect layout.pieces.size == 3
}

test "each mistake is refused for its own reason" {
  var layout = Layout()
  layout.apply(:track, Cell(2, 4), [])
  layout.apply(:halt, Cell(3, 4), [])
  expect layout.apply(:track, Cell(19, 0), []) fails Refusal.off_board
  expect layout.apply(:lift, Cell(9, 5), []) fails Refusal.junction
  expect layout.apply(:track, Cell(3, 4), []) fails Refusal.taken
  expect layout.apply(:halt, Cell(2, 4), []) fails Refusal.on_the_line
  expect layout.apply(:halt, Cell(7, 5), []) fails Refusal.approach
  expect layout.apply(:cottage, Cell(0, 0), []) fails Refusal.rough_ground
  expect layout.apply(:cottage, Cell(3, 3), []) fails Refusal.no_landscape
}

test "the box has eight halts and twelve cottages, and a lifted one can be used again" {
  var layout = Layout()
  for column in 1..=8 { layout.apply(:halt, Cell(column, 2), []) }
  expect layout.apply(:halt, Cell(9, 2), []) fails Refusal.out_of_halts
  layout.apply(:lift, Cell(3, 2), [])
  layout.apply(:halt, Cell(9, 2), [])
  expect plan_of(layout)[2] == ".AB.DEFGHC........."

  for cell in grid.cells {
    layout.apply(:cottage, cell, []) catch _ { continue }
  }

  expect layout.pieces.size == 20
  expect layout.apply(:cottage, Cell(2, 7), []) fails Refusal.out_of_cottages
}

const late = Timetable { first_train: 60, layover: 48, waits_for_solos: true }

test "lifting a halt forgets its timetable, and leaves the others'" {
  var layout = layout_of(["", "", "...AB"])
  for column in 3..=5 { layout.set_timetable(Cell(column, 2), late) }
  expect layout.timetables[..3] == [late, late, usual]
  layout.apply(:lift, Cell(3, 2), [])
  layout.apply(:halt, Cell(3, 2), [])
  expect layout.timetables[..3] == [usual, late, usual]
}
