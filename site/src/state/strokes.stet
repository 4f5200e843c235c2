// What a pointer does on the board: it moves the cursor, and makes strokes with the chosen tool.
import widgets/toasts
import ../rules/grid { Cell }
import ../rules/layout { Layout }
import ./card
import ./edits
import ./saving
import ./session
import ./tools { Tool }
import ./workshop { apply_if_allowed }

// One press of the pointer, until it's let go.
data Stroke { pointer: Int, tool: Tool, last: Cell, before: Layout }

var stroke: Stroke? = none
pub live is_in_stroke = @stroke is not none

pub var cursor: Cell? = none

// The pointer that last put the cursor somewhere, which may be the keyboard.
var cursor_owner: Int? = none

// Track and Lift work all along a drag, and the other tools where the pointer is let go.
fn drag_over(used: Tool, cell: Cell) {
  if used is :build(building) and building is :track | :lift { apply_if_allowed(building, cell) }
}

pub fn press(pointer: Int, cell: Cell) {
  if tools.is_sliding { return }
  if @stroke is some(stroke) and stroke.pointer != pointer { return }
  @cursor = cell
  @cursor_owner = pointer

  // If the last release was never heard, that stroke's work becomes part of this one.
  before = @stroke?.before else workshop.built
  @stroke = Stroke { pointer, tool: tools.tool, last: cell, before }
  drag_over(tools.tool, cell)
}

pub fn point(pointer: Int, cell: Cell) {
  if @stroke is some(stroke) {
    if stroke.pointer != pointer or stroke.last == cell { return }
    for passed in stroke.last.path_to(cell) { drag_over(stroke.tool, passed) }
    @stroke = Stroke { ..stroke, last: cell }
  }

  @cursor = if cell.is_on_board() { cell } else { none }
  @cursor_owner = pointer
}

// The board has moved under a pointer that hasn't, which mustn't take the cursor from another.
pub fn point_again(pointer: Int, cell: Cell) {
  if @cursor_owner == pointer { point(pointer, cell) }
}

pub fn leave() { @cursor = none }

// The pointer is let go over the board. That starts the band even if it had no stroke, as a tap
// with Slide hasn't, and then it counts as a use of the tool that was last chosen.
pub fn release(pointer: Int) { start_band(finish(pointer) else tools.tool) }

// The board has lost the pointer, perhaps without hearing it let go. This also follows each release
// and each cancel, so it starts the band only if there's still a stroke to finish.
pub fn lose(pointer: Int) {
  if finish(pointer) is some(used) { start_band(used) }
}

// Looking at a timetable builds nothing, and so leaves the band alone.
fn start_band(used: Tool) {
  if used is :build(_) { session.start_once() }
}

// Returns the stroke's tool, or none if this pointer had no stroke to finish.
fn finish(pointer: Int) -> Tool? {
  saving.catch_up()
  if @stroke?.pointer != pointer { return none }
  ended = try @stroke.take()
  refusal = tools.refusal(ended.tool, ended.last)
  if ended.tool is :build(building) { apply_if_allowed(building, ended.last) }

  // It's natural to drag from a halt into the junction, so only a stroke that did nothing is
  // refused.
  if workshop.built == ended.before and refusal is some(why) { toasts.show(why, kind: :warning) }

  edits.finish(ended.before)
  if ended.tool == :timetable { card.open(ended.last) }
  ended.tool
}

// The browser has interrupted this pointer.
pub fn cancel(pointer: Int) {
  if @stroke?.pointer == pointer { take_back() }
}

// Ends any stroke, and puts the layout back as it was before it.
pub fn take_back() {
  if @stroke.take() is some(ended) { workshop.change_to(ended.before) }
}

// Ends any stroke without putting anything back, since another tab has replaced the layout.
pub fn forget() { @stroke = none }
