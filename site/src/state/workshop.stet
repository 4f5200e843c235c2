// The layout, and the tool that the player is changing it with.
import widgets/toasts
import ../rules/grid { Cell }
import ../rules/layout { HaltNumber, Layout, Lifted, Tool }
import ../rules/network { Network }
import ../rules/timetable { Timetable }
import ./saving { catch_up, save, saved_history, saved_layout }

// One press of the pointer, until it's let go.
data Stroke { pointer: Int, tool: Tool, last: Cell, before: Layout }

// The halt whose timetable is open.
pub data Card { halt: HaltNumber, cell: Cell }

pub var built = saved_layout()
pub var history = saved_history()
pub live joined = Network(@built)

// The cottages that have gone since the last bar line, whose tenants may yet be given another.
var lifted: List<Lifted> = []

pub var tool = Tool.track
pub var cursor: Cell? = none
var stroke: Stroke? = none
pub var card: Card? = none

// The pointer that last put the cursor somewhere, which may be the keyboard.
var cursor_owner: Int? = none

pub live is_in_stroke = @stroke is not none

// A finger can slide the board along instead of building on it.
pub var is_sliding = false

pub fn choose(chosen: Tool) {
  @tool = chosen
  @is_sliding = false
}

pub fn toggle_sliding() { @is_sliding = not @is_sliding }

// Track and Lift work all along a drag, and the other tools where the pointer is let go.
fn is_dragged(used: Tool) -> Bool { used is :track | :lift }

pub fn press(pointer: Int, cell: Cell) {
  if @is_sliding { return }
  if @stroke is some(stroke) and stroke.pointer != pointer { return }
  @cursor = cell
  @cursor_owner = pointer

  // If the last release was never heard, that stroke's work becomes part of this one.
  before = @stroke?.before else @built
  @stroke = Stroke { pointer, tool: @tool, last: cell, before }
  if is_dragged(@tool) { apply_if_allowed(@tool, cell) }
}

pub fn point(pointer: Int, cell: Cell) {
  if @stroke is some(stroke) {
    if stroke.pointer != pointer or stroke.last == cell { return }
    if is_dragged(stroke.tool) {
      for passed in stroke.last.path_to(cell) { apply_if_allowed(stroke.tool, passed) }
    }

    @stroke = Stroke { ..stroke, last: cell }
  }

  @cursor = if cell.is_on_board() { cell } else { none }
  @cursor_owner = pointer
}

// The board has moved under a pointer that hasn't, which mustn't take the cursor from another.
pub fn point_again(pointer: Int, cell: Cell) {
  if @cursor_owner == pointer { point(pointer, cell) }
}

// Returns the stroke's tool, or none if this pointer had no stroke to finish.
pub fn release(pointer: Int) -> Tool? {
  catch_up()
  ended = try end_stroke(pointer)
  refusal = @built.refusal(ended.tool, ended.last)
  apply_if_allowed(ended.tool, ended.last)

  // It's natural to drag from a halt into the junction, so only a stroke that did nothing is
  // refused.
  if @built == ended.before and refusal is some(why) { toasts.show(why.reason, kind: :warning) }
  finish_change(ended.before)
  if ended.tool == :timetable { open_card(ended.last) }
  ended.tool
}

// Takes back a stroke that was interrupted.
pub fn cancel(pointer: Int) {
  if end_stroke(pointer) is some(ended) { change_to(ended.before) }
}

pub fn leave() { @cursor = none }

fn end_stroke(pointer: Int) -> Stroke? {
  if @stroke?.pointer == pointer { @stroke.take() } else { none }
}

fn apply_if_allowed(used: Tool, cell: Cell) {
  var next = copy @built
  next.apply(used, cell, lifted: @lifted) catch _ { return }
  change_to(next)
}

// A cottage counts as lifted however it goes: by the tool, by Undo or Redo, or in another tab.
fn change_to(take next: Layout) {
  @lifted.append(@built.lifted_in(next))
  @built = next
}

pub fn forget_lifted() { @lifted.clear() }

fn open_card(cell: Cell) {
  @card = Card { halt: @built.halt_at(cell) else return, cell }
  Window.focus("timetable")
  Window.scroll_into_view("timetable")
}

pub fn close_card() {
  if @card.take() is not none { Window.focus("board") }
}

fn is_standing(shown: Card) -> Bool { @built.halt_at(shown.cell) == shown.halt }

task close_card_of_lost_halt {
  restart on @built

  if is_standing(@card else return) { return }
  has_focus = not Window.find("#timetable:focus-within", "id").is_empty()
  if has_focus { close_card() } else { @card = none }
}

// Only the one setting is changed, so that another tab's change to the rest is kept.
pub fn change_timetable(shown: Card, change: fn(edit Timetable)) {
  catch_up()
  drop_stroke()
  if not is_standing(shown) { return }

  before = copy @built
  var timetable = copy before.timetables[shown.halt]
  change(edit timetable)
  @built.set_timetable(shown.cell, timetable)
  finish_change(before)
}

// Returns false if the board was already like that.
pub fn replace_with(plan: [Text]) -> Bool {
  catch_up()
  drop_stroke()
  finish_change(replace(edit @built, Layout.from_plan(plan)))
}

// In the middle of a stroke, Undo takes back just that stroke.
pub fn undo_change() {
  catch_up()
  if @stroke is not none { return drop_stroke() }
  if @history.undo(@built.plan()) is some(plan) { restore(plan) }
}

pub fn redo_change() {
  catch_up()
  if @stroke is none and @history.redo(@built.plan()) is some(plan) { restore(plan) }
}

fn restore(plan: [Text]) {
  change_to(Layout.from_plan(plan))
  save(@built, @history)
}

fn drop_stroke() {
  if @stroke?.pointer is some(pointer) { cancel(pointer) }
}

fn finish_change(before: Layout) -> ignorable Bool {
  if @built == before { return false }
  @history.record(before.plan())
  save(@built, @history)
  true
}

pub fn follow_other_tab() {
  @stroke = none
  @history = saved_history()
  change_to(saved_layout())
}
