// The layout that's on the board, and the cottages that have just gone from it.
import ../rules/grid { Cell }
import ../rules/layout { Layout, Lifted, BuildingTool }
import ../rules/network { Network }
import ./saving

pub var built = saving.saved_layout()
pub live joined = Network(@built)

// The cottages that have gone since the last bar line, whose tenants may yet be given another.
var lifted: List<Lifted> = []

// Every change to the layout comes through here, so a cottage counts as lifted however it goes.
pub fn change_to(take next: Layout) {
  @lifted.append(@built.lifted_in(next))
  @built = next
}

pub fn apply_if_allowed(tool: BuildingTool, cell: Cell) {
  var next = copy @built
  next.apply(tool, cell, lifted: @lifted) catch _ { return }
  change_to(next)
}

// The session calls this as each bar begins, including the first of a new evening.
pub fn forget_lifted() { @lifted.clear() }
