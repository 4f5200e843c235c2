// A plan is a layout as text, which is how it's saved, with a string for each row. Track is '=',
// the halts are lettered from 'A', and the cottages from 'a'. A timetable that isn't the usual one
// follows its halt's row, as in " A:60,16,0", so whatever happens to its text, the squares can
// still be read.
import ./grid
import ./layout { HaltNumber, Layout, Piece }
import ./musician { CottageNumber }
import ./timetable { Timetable, usual }

pub fn plan_of(layout: Layout) -> List<Text> {
  var plan: List<Text> = List.filled(grid.rows, "")
  for cell in grid.cells {
    plan[cell.row].push(match layout.pieces.get(cell) {
      none => '.'
      some(:track) => '='
      some(:halt(number)) => 'A' + u8(number)
      some(:cottage(number)) => 'a' + u8(number)
    })
  }

  for cell in grid.cells {
    number = layout.halt_at(cell) else continue
    if layout.timetables[number] == usual { continue }
    plan[cell.row].add("{timetable_label(number)}{layout.timetables[number].code()}")
  }

  plan
}

fn timetable_label(halt: HaltNumber) -> Text { " {Char('A' + u8(halt))}:" }

// A saved plan may have been changed by hand, so this leaves out whatever couldn't have been built.
pub fn layout_of(plan: [Text]) -> Layout {
  var layout = Layout()
  for cell in grid.cells {
    row = plan.get(cell.row) else continue
    letter = row.bytes.get(cell.column) else continue
    layout.restore(cell, read_piece(letter) else continue)
    if layout.halt_at(cell) is some(number) {
      layout.set_timetable(cell, read_timetable(row, number) else usual)
    }
  }

  layout
}

fn read_timetable(row: Str, halt: HaltNumber) -> Timetable? {
  rest = try row.cut_text(timetable_label(halt)).1
  Timetable.from_code(rest.cut(' ').0)
}

fn read_piece(letter: u8) -> Piece? {
  match letter {
    '=' => :track
    'A'..='Z' => :halt(try HaltNumber.of(letter - 'A'))
    'a'..='z' => :cottage(try CottageNumber.of(letter - 'a'))
    else => none
  }
}
