// Undo and Redo. Each finished change is one step, and is saved for the other tabs to follow.
import ../rules/layout { Layout }
import ../rules/plan_text { layout_of, plan_of }
import ./saving
import ./strokes
import ./workshop

pub var history = saving.saved_history()

// Makes way for a change that isn't a stroke, and gives the layout that it starts from.
pub fn begin() -> Layout {
  saving.catch_up()
  strokes.take_back()
  workshop.built
}

// Makes one step of all that has changed since `before`. Returns false if nothing has.
pub fn finish(before: Layout) -> ignorable Bool {
  if workshop.built == before { return false }
  @history.record(plan_of(before))
  saving.save(workshop.built, @history)
  true
}

// Returns false if the board was already like that.
pub fn replace_with(plan: [Text]) -> Bool {
  before = begin()
  workshop.change_to(layout_of(plan))
  finish(before)
}

// In the middle of a stroke, Undo takes back just that stroke.
pub fn undo() {
  saving.catch_up()
  if strokes.is_in_stroke { return strokes.take_back() }
  if @history.undo(plan_of(workshop.built)) is some(plan) { restore(plan) }
}

pub fn redo() {
  saving.catch_up()
  if strokes.is_in_stroke { return }
  if @history.redo(plan_of(workshop.built)) is some(plan) { restore(plan) }
}

fn restore(plan: [Text]) {
  workshop.change_to(layout_of(plan))
  saving.save(workshop.built, @history)
}

pub fn follow_other_tab() {
  strokes.forget()
  @history = saving.saved_history()
  workshop.change_to(saving.saved_layout())
}
