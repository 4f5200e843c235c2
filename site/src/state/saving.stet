// The railway and its history, as they're kept in the browser for every tab to share.
import json { Json, RawJson }
import storage
import ../rules/history { History, max_steps }
import ../rules/layout { Layout }
import ../rules/plan_text { layout_of, plan_of }
import ../rules/samples
import ./edits

// How many steps of Undo and of Redo are saved if there's no room for them all.
const steps_when_short = 50

// The history is saved in one piece with its railway, so that the two always match. It's decoded
// separately, so that a damaged one doesn't cost the railway.
data Saved { plan: List<Text>, history: RawJson? = none }
Saved is Json

live saved = storage.slot(
  "railway",
  Saved { plan: samples.first_village },
  on.outside_change: edits.follow_other_tab(),
)

pub fn saved_layout() -> Layout { layout_of(@saved.value.plan) }

pub fn saved_history() -> History {
  text = @saved.value.history?.text() else return History()
  json.try_decode<History>(text) else History()
}

// If storage is short, the history gives way to the railway. This tab still remembers all of it.
pub fn save(built: Layout, history: History) {
  for steps in [max_steps, steps_when_short] {
    @saved.set(Saved { plan: plan_of(built), history: json.encode_raw(history.within(steps)) })
    if not @saved.has_failed { return }
  }

  @saved.set(Saved { plan: plan_of(built) })
}

// Before each change, this takes in any save by another tab that hasn't been heard of yet.
pub fn catch_up() { @saved.read_again() }
