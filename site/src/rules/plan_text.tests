import ./grid { Cell }
import ./layout { BuildingTool }

test "a layout reads back from its plan" (steps: List<(BuildingTool, u8)>) {
  var layout = Layout()
  for (tool, at) in steps {
    cell = grid.cells[at % grid.cells.size]
    if layout.refusal(tool, cell) is none { layout.apply(tool, cell, []) }
  }

  expect layout_of(plan_of(layout)) == layout
}

test "a damaged plan keeps only what could have been built" {
  plan = plan_of(layout_of(["A=?.BB.z.aZ........===="]))
  expect plan[0] == ".=..B....a........."
}

test "timetables read back from a plan, however many halts share a row" (
  changes: List<(u8, Timetable)>,
) {
  var layout = layout_of(["", "", ".HGFEDC", "", "", "...AB"])
  for (at, timetable) in changes {
    layout.set_timetable(Cell(at % 8, if at < 128 { 2 } else { 5 }), timetable)
  }

  expect layout_of(plan_of(layout)) == layout
}

const late = Timetable { first_train: 60, layover: 48, waits_for_solos: true }

test "a damaged timetable becomes the usual one, and costs nothing else" {
  damaged = each("A:184,16,0", "A:60,16", "A:", "A", "A:leaves", "é:60,16,0", "C:60,16,0", "")
  layout = layout_of(["", "", "...AB=............. {damaged} B:60,48,1"])
  expect layout.timetables[..3] == [usual, late, usual]
  expect plan_of(layout)[2] == "...AB=............. B:60,48,1"
}
