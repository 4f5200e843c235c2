// The best that the player has done toward each goal, on any evening.
import json { Json }
import storage
import widgets/toasts
import ../rules/chart { Bar }
import ../rules/goals { Goal }

data Bests { by_goal: Map<Text, Int> = Map() }
Bests is Json

live saved = storage.slot("goals", Bests {})

pub fn best(goal: Goal) -> Int { @saved.value.by_goal.get(goal.name) else 0 }

pub fn is_met(goal: Goal) -> Bool { best(goal) >= goal.target }

pub fn record(bars: [Bar]) {
  for goal in Goal.all {
    progress = goal.progress(bars)
    if progress <= best(goal) { continue }
    @saved.change(it => it.by_goal[goal.name] = max(progress, it.by_goal.get(goal.name) else 0))
    if progress == goal.target { toasts.show("Done: {goal.title}!", kind: :success) }
  }
}
