test "track crosses any landscape, and laying it twice does no harm" {
  var layout = Layout()
  for cell in [Cell(0, 0), Cell(0, 8), Cell(5, 3), Cell(5, 3)] { layout.apply(:track, cell, []) }
  expect layout.pieces.size == 3
}

test "each mistake is refused for its own reason" {
  var layout = Layout()
  layout.apply(:track, Cell(2, 4), [])
  layout.apply(:halt, Cell(3, 4), [])
  expect layout.apply(:track, Cell(19, 0), []) fails Refusal.off_board
  expect layout.apply(:lift, Cell(9, 5), []) fails Refusal.junction
  expect layout.apply(:track, Cell(3, 4), []) fails Refusal.taken
  expect layout.apply(:halt, Cell(2, 4), []) fails Refusal.on_the_line
  expect layout.apply(:halt, Cell(7, 5), []) fails Refusal.approach
  expect layout.apply(:cottage, Cell(0, 0), []) fails Refusal.rough_ground
  expect layout.apply(:cottage, Cell(3, 3), []) fails Refusal.no_landscape
}

test "the box has eight halts and twelve cottages, and a lifted one can be used again" {
  var layout = Layout()
  for column in 1..=8 { layout.apply(:halt, Cell(column, 2), []) }
  expect layout.apply(:halt, Cell(9, 2), []) fails Refusal.out_of_halts
  layout.apply(:lift, Cell(3, 2), [])
  layout.apply(:halt, Cell(9, 2), [])
  expect layout.plan()[2] == ".AB.DEFGHC........."

  for cell in grid.cells {
    layout.apply(:cottage, cell, []) catch _ { continue }
  }

  expect layout.pieces.size == 20
  expect layout.apply(:cottage, Cell(2, 7), []) fails Refusal.out_of_cottages
}

test "a layout reads back from its plan" (steps: List<(BuildingTool, u8)>) {
  var layout = Layout()
  for (tool, at) in steps {
    cell = grid.cells[at % grid.cells.size]
    if layout.refusal(tool, cell) is none { layout.apply(tool, cell, []) }
  }

  expect Layout.from_plan(layout.plan()) == layout
}

test "a damaged plan keeps only what could have been built" {
  plan = Layout.from_plan(["A=?.BB.z.aZ........===="]).plan()
  expect plan[0] == ".=..B....a........."
}

const late = Timetable { first_train: 60, layover: 48, waits_for_solos: true }

test "lifting a halt forgets its timetable, and leaves the others'" {
  var layout = Layout.from_plan(["", "", "...AB"])
  for column in 3..=5 { layout.set_timetable(Cell(column, 2), late) }
  expect layout.timetables[..3] == [late, late, usual]
  layout.apply(:lift, Cell(3, 2), [])
  layout.apply(:halt, Cell(3, 2), [])
  expect layout.timetables[..3] == [usual, late, usual]
}

test "timetables read back from a plan, however many halts share a row" (
  changes: List<(u8, Timetable)>,
) {
  var layout = Layout.from_plan(["", "", ".HGFEDC", "", "", "...AB"])
  for (at, timetable) in changes {
    layout.set_timetable(Cell(at % 8, if at < 128 { 2 } else { 5 }), timetable)
  }

  expect Layout.from_plan(layout.plan()) == layout
}

test "a damaged timetable becomes the usual one, and costs nothing else" {
  damaged = each("A:184,16,0", "A:60,16", "A:", "A", "A:leaves", "é:60,16,0", "C:60,16,0", "")
  layout = Layout.from_plan(["", "", "...AB=............. {damaged} B:60,48,1"])
  expect layout.timetables[..3] == [usual, late, usual]
  expect layout.plan()[2] == "...AB=............. B:60,48,1"
}
