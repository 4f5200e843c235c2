// The card that shows a halt's timetable.
import ../rules/grid { Cell }
import ../rules/layout { HaltNumber }
import ../rules/timetable { Timetable }
import ./edits
import ./workshop

// The halt whose timetable is open.
pub data Card { halt: HaltNumber, cell: Cell }

pub var current: Card? = none

pub fn open(cell: Cell) {
  @current = Card { halt: workshop.built.halt_at(cell) else return, cell }
  Window.focus("timetable")
  Window.scroll_into_view("timetable")
}

pub fn close() {
  if @current.take() is not none { Window.focus("board") }
}

fn is_standing(shown: Card) -> Bool { workshop.built.halt_at(shown.cell) == shown.halt }

task close_card_of_lost_halt {
  restart on workshop.built

  if is_standing(@current else return) { return }
  has_focus = not Window.find("#timetable:focus-within", "id").is_empty()
  if has_focus { close() } else { @current = none }
}

// Only the one setting is changed, so that another tab's change to the rest is kept.
pub fn change_timetable(shown: Card, change: fn(edit Timetable)) {
  before = edits.begin()
  if not is_standing(shown) { return }

  var next = copy before, timetable = copy before.timetables[shown.halt]
  change(edit timetable)
  next.set_timetable(shown.cell, timetable)
  workshop.change_to(next)
  edits.finish(before)
}
