// The layout that's on the board, and the cottages that have just gone from it.
import ../rules/grid { Cell }
import ../rules/layout { BuildingTool, Layout, Piece }
import ../rules/network { Network }
import ../rules/tenancy { Lifted, lifted_between }
import ./saving

pub var built = saving.saved_layout()
pub live joined = Network(@built)

// The cottages that have gone since the last bar line, whose tenants may yet be given another.
var lifted: List<Lifted> = []

// Every change to the layout comes through here, so a cottage counts as lifted however it goes.
pub fn change_to(take next: Layout) {
  @lifted.append(lifted_between(@built, next))
  @built = next
}

// The piece that `apply_if_allowed` would put on the square, for its preview.
pub fn piece_for(tool: BuildingTool, cell: Cell) -> Piece? { @built.piece_for(tool, cell, @lifted) }

pub fn apply_if_allowed(tool: BuildingTool, cell: Cell) {
  var next = copy @built
  next.apply(tool, cell, @lifted) catch _ { return }
  change_to(next)
}

// The session calls this as each bar begins, including the first of a new evening.
pub fn forget_lifted() { @lifted.clear() }
