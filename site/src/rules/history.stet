// The railways that Undo and Redo bring back.
import json { Json }

// Past this many steps, the oldest is forgotten.
pub const max_steps = 1000

// These hold plans (see plan_text.stet), and each begins with the one that's a single step away.
pub type History { pub readonly earlier: List<List<Text>>, pub readonly later: List<List<Text>> }

pub History is Json { is_saved = true }

pub fn History.new() -> History { History { earlier: [], later: [] } }

// Every railway in the order that it was built, with `present` in its place among them.
spec fn railways(history: History, present: List<Text>) -> [List<Text>] {
  history.earlier.reversed() + [present] + history.later
}

// Adds a step for a change that has been made to `before`.
pub fn History.record(edit self, take before: List<Text>) {
  claim @later.is_empty() and @earlier.size == min(old @earlier.size + 1, max_steps)
  claim @earlier[0] == old before
  claim every i in 1..@earlier.size { @earlier[i] == (old @earlier)[i - 1] }

  @earlier.insert(0, before)
  @earlier.truncate(max_steps)
  @later.clear()
}

// These two give the plan that takes the place of `present`, or none if there's no such step.
// Neither loses a railway, or changes their order.
pub fn History.undo(edit self, present: List<Text>) -> List<Text>? {
  claim result == old @earlier.first()
  claim @earlier.size == max(old @earlier.size - 1, 0)
  claim railways(self, result else present) == railways(old self, present)

  if @earlier.is_empty() { return none }
  @later.insert(0, present)
  @earlier.remove(0)
}

pub fn History.redo(edit self, present: List<Text>) -> List<Text>? {
  claim result == old @later.first()
  claim @later.size == max(old @later.size - 1, 0)
  claim railways(self, result else present) == railways(old self, present)

  if @later.is_empty() { return none }
  @earlier.insert(0, present)
  @later.remove(0)
}

// As much of the history as lies within so many steps, in either direction.
pub fn History.within(self, steps: Size) -> History {
  claim every i in 0..steps {
    result.earlier.get(i) == @earlier.get(i) and result.later.get(i) == @later.get(i)
  }

  History {
    earlier: @earlier[..min(steps, @earlier.size)],
    later: @later[..min(steps, @later.size)],
  }
}

pub proof fn reads_back(history: History) {
  claim json.try_decode<History>(json.encode(history)) == history
}
