// The layout, and the tool that the player is changing it with.
import widgets/toasts
import ../rules/grid { Cell }
import ../rules/layout { Layout, Tool }
import ../rules/network { Network }
import ../rules/samples

// One press of the pointer, until it's let go.
data Stroke { pointer: Int, tool: Tool, last: Cell, before: Layout }

pub var built = Layout.from_plan(samples.first_village)
pub live joined = Network(@built)

pub var tool = Tool.track
pub var cursor: Cell? = none
var stroke: Stroke? = none

pub fn choose(chosen: Tool) { @tool = chosen }

// A building goes down where the pointer is let go, while the other tools work all along a drag.
fn is_dragged(used: Tool) -> Bool { used is :track | :lift }

pub fn press(pointer: Int, cell: Cell) {
  if @stroke is some(stroke) and stroke.pointer != pointer { return }
  @cursor = cell
  @stroke = Stroke { pointer, tool: @tool, last: cell, before: @built }
  if is_dragged(@tool) { apply_if_allowed(@tool, cell) }
}

pub fn point(pointer: Int, cell: Cell) {
  if @stroke is some(stroke) {
    if stroke.pointer != pointer or stroke.last == cell { return }
    if is_dragged(stroke.tool) {
      for passed in stroke.last.path_to(cell) { apply_if_allowed(stroke.tool, passed) }
    }

    @stroke = Stroke { ..stroke, last: cell }
  }

  @cursor = if cell.is_on_board() { cell } else { none }
}

pub fn release(pointer: Int) {
  ended = end_stroke(pointer) else return
  refusal = @built.refusal(ended.tool, ended.last)
  apply_if_allowed(ended.tool, ended.last)

  // It's natural to drag track from a halt into the junction, so that needs no complaint.
  if @built == ended.before and refusal is some(why) { toasts.show(why.reason, kind: :warning) }
}

// Takes back a stroke that was interrupted.
pub fn cancel(pointer: Int) {
  if end_stroke(pointer) is some(ended) { @built = ended.before }
}

pub fn leave() { @cursor = none }

fn end_stroke(pointer: Int) -> Stroke? {
  if @stroke?.pointer == pointer { @stroke.take() } else { none }
}

fn apply_if_allowed(used: Tool, cell: Cell) {
  @built.apply(used, cell) catch _ { return }
}
