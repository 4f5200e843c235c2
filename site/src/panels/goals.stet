// The goals, and a hint toward the first that hasn't been met.
import icons { Icon }
import ../rules/goals { Goal, duet_hint }
import ../state/progress
import ../state/session
import ../state/tonight

fn hint(goal: Goal) -> Text {
  match goal {
    :duet => duet_hint(tonight.evening, tonight.chart, session.is_playing)
    :every_instrument => "Build cottages by water and by hills. Put a halt within two squares of each, and lay a line to it."
    :shared_line =>
      "Branch a new line off one that you have. The two trains will have to take turns."
    :traded_solos =>
      "Whoever has waited longest solos next. Longer lines make longer visits, so more get a turn."
    :good_company => "Look for the gaps in the bill, and add a line whose length will fill them."
    :long_evening => "You'll need two of each, in shifts. Try shared lines, or more cottages than a train has seats."
    :full_house =>
      "Use all twelve cottages and all four platforms, with journeys of about the same length."
  }
}

pub view Goals() {
  live next = Goal.all.first_where(goal => not progress.is_met(goal))

  <section aria-labelledby="goals-title">
    <h2 id="goals-title">
      "Things to try"
      <small>"{Goal.all.count(goal => progress.is_met(goal))} of {Goal.all.size}"</small>
    </h2>
    <ul>
      for goal in Goal.all {
        is_met = progress.is_met(goal)
        <li class="goal" class.met={is_met} class.next={@next == goal}>
          <Icon name={if is_met { icons.circle_check } else { icons.circle }}/>
          <span class="title">{goal.title}</span>
          <span class="score">
            if is_met { "done" } else { "{progress.best(goal)}/{goal.target}" }
          </span>
          if @next == goal { <p class="hint">{hint(goal)}</p> }
        </li>
      }
    </ul>
  </section>
}
