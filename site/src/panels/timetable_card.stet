// A halt's timetable. It isn't a dialog, so the board, the bill and Undo go on working beside it.
import icons { Icon }
import ../rules/evening { clock_time }
import ../rules/layout { halt_name }
import ../rules/timetable { first_trains, layovers }
import ../state/card { Card, change_timetable }
import ../state/workshop

pub view TimetableCard(shown: Card) {
  live settings = workshop.built.timetables[shown.halt]
  live users = workshop.joined.cottages.filter(cottage => cottage.halt == shown.halt)
  live names = @users.map(cottage => cottage.tenant.name()).join(", ")

  <section
    id="timetable"
    class="livery-{shown.halt}"
    aria-labelledby="timetable-title"
    tabindex="-1"
  >
    <header>
      <h2 id="timetable-title">"{halt_name(shown.halt)}'s timetable"</h2>
      <button class="icon ghost small" aria-label="Close timetable" on.click={card.close()}>
        <Icon name={icons.x}/>
      </button>
    </header>
    <p class="users">
      if @users.is_empty() { "Nobody uses this halt." } else { "Used by {@names}." }
    </p>
    <div class="settings">
      <label>
        "First train"
        <select
          value={@settings.first_train}
          on.change={change_timetable(shown, it => it.first_train = value)}
        >
          for time in first_trains { <option value={time}>{clock_time(time)}</option> }
        </select>
      </label>
      <label>
        "Layover"
        <select
          value={@settings.layover}
          on.change={change_timetable(shown, it => it.layover = value)}
        >
          for minutes in layovers { <option value={minutes}>"{minutes} min"</option> }
        </select>
      </label>
      <label>
        "Wait for solos"
        <input
          type="checkbox"
          role="switch"
          checked={@settings.waits_for_solos}
          on.change={change_timetable(shown, it => it.waits_for_solos = checked)}
        />
      </label>
    </div>
  </section>
}
