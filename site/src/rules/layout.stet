// What the player has built, and where each piece may go.
import ./grid { Cell, Side }
import ./musician { CottageNumber }
import ./tenancy { Lifted, cottage_for, wrongs_nobody }
import ./timetable { Timetable, usual }
import ./valley

pub const max_halts = 8

pub type HaltNumber = Int where 0 <= it < max_halts
pub type Piece = track | halt(HaltNumber) | cottage(CottageNumber)
pub type BuildingTool = track | halt | cottage | lift

pub table Refusal | reason: Str {
  off_board       | "That's off the edge of the board."
  junction        | "The junction stays as it is. Run track up to one of its four platforms."
  taken           | "Something is already there. Lift it first."
  on_the_line     | "That would block the line. Build beside the track, or just past its end."
  approach        | "The way into a platform is kept for track."
  rough_ground    | "Buildings need open meadow. Only track crosses woods, water and hills."
  no_landscape    | "Musicians only settle beside woods, water or hills."
  out_of_halts    | "All eight halts are in use. Lift one to move it."
  out_of_cottages | "All twelve cottages are in use. Lift one to move it."
}

const halt_names: List<Text> = [
  "Bowfield", "Uptempo", "Reedham", "Humby", "Riffley", "Coda End",
  "Quaverly", "Longrest",
]

pub fn halt_name(halt: HaltNumber) -> Text { halt_names[halt] }

// The timetables are in the order of their halts' numbers.
pub type Layout {
  pub readonly pieces: Map<Cell, Piece>,
  pub readonly timetables: [Timetable; max_halts],
}

pub fn Layout.new() -> Layout { Layout { pieces: Map(), timetables: [usual; max_halts] } }

pub fn Layout.halt_at(self, cell: Cell) -> HaltNumber? {
  if @pieces.get(cell) is some(:halt(number)) { number } else { none }
}

pub fn Layout.has_track(self, cell: Cell) -> Bool { @pieces.get(cell) is some(:track) }

pub fn Layout.has(self, piece: Piece) -> Bool { @pieces.any((_, other) => other == piece) }

// Why the tool can't be used on this square, or none if it can.
pub fn Layout.refusal(self, tool: BuildingTool, cell: Cell) -> Refusal? {
  ground = valley.ground_at(cell)
  if not cell.is_on_board() { return :off_board }
  if ground == :junction { return :junction }
  if tool == :lift { return none }
  if @pieces.has(cell) and not @has_track(cell) { return :taken }
  if tool == :track { return none }

  if @has_track(cell) { return :on_the_line }
  if ground != :meadow { return :rough_ground }
  if Side.all.any(side => valley.approach(side) == cell) { return :approach }
  if tool == :cottage and valley.instrument_at(cell) is none { return :no_landscape }

  // What has been lifted decides who gets a cottage, but never whether there's one to get.
  if @piece_for(tool, cell, []) is not none { return none }
  if tool == :halt { :out_of_halts } else { :out_of_cottages }
}

// The piece that the tool would take from the box for this square, if any.
pub fn Layout.piece_for(self, tool: BuildingTool, cell: Cell, lifted: [Lifted]) -> Piece? {
  match tool {
    :track => :track
    :halt => :halt(try @spare_halt())
    :cottage => :cottage(try cottage_for(self, cell, lifted))
    :lift => none
  }
}

fn Layout.spare_halt(self) -> HaltNumber? {
  for number in 0..max_halts {
    if not @has(:halt(number)) { return number }
  }

  none
}

// `lifted` has the cottages that have gone since the last bar line, in order.
pub fn Layout.apply(edit self, tool: BuildingTool, cell: Cell, lifted: [Lifted]) {
  claim if fails { identical(self, old self) }

  // Only lifting loses anything, and then only what's on the chosen square.
  claim every at, piece in old @pieces {
    (tool == :lift and at == cell) or @pieces.get(at) == piece
  }

  // A halt that's lifted forgets its timetable, and no tool touches any other.
  claim every number in 0..max_halts {
    is_lifted = succeeds and tool == :lift and (old self).halt_at(cell) == number
    @timetables[number] == if is_lifted { usual } else { (old @timetables)[number] }
  }

  // A cottage that's put back keeps its tenant, unless her name is on another.
  claim if succeeds and tool == :cottage and lifted.last_where(it => it.cell == cell) is some(own) {
    (old self).has(:cottage(own.number)) or @pieces.get(cell) == some(:cottage(own.number))
  }

  claim if succeeds and tool == :cottage {
    @pieces.get(cell) is some(:cottage(given)) and wrongs_nobody(old self, lifted, cell, given)
  }

  if @refusal(tool, cell) is some(refusal) { fail refusal }
  if tool == :lift {
    if @pieces.swap_remove(cell) is some(:halt(number)) { @timetables[number] = usual }
    return
  }

  if @piece_for(tool, cell, lifted) is some(piece) { @pieces[cell] = piece }
}

// Changes the timetable of the halt on this square, if there is one.
pub fn Layout.set_timetable(edit self, cell: Cell, timetable: Timetable) {
  claim identical(@pieces, old @pieces)
  claim every number in 0..max_halts {
    @timetables[number]
      == if @halt_at(cell) == number { timetable } else { (old @timetables)[number] }
  }

  if @halt_at(cell) is some(number) { @timetables[number] = timetable }
}

// Puts back a piece that already has its number, unless it couldn't have been built there.
pub fn Layout.restore(edit self, cell: Cell, piece: Piece) {
  tool: BuildingTool = match piece {
    :track => :track
    :halt(_) => :halt
    :cottage(_) => :cottage
  }

  is_repeat = piece != :track and @has(piece)
  if @refusal(tool, cell) is none and not is_repeat { @pieces[cell] = piece }
}
