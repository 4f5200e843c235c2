// How the railway works, and its keys.
import widgets/dialog
import widgets/shortcuts
import ../state/keys

pub view Help(on.close) {
  <dialog.Dialog aria-label="How it works" on.close={on.close()}>
    <h2 tabindex="-1" autofocus>"How it works"</h2>
    <p>
      <b>"Cottages. "</b>
      "The commonest landscape in the eight squares round a cottage decides who moves in. They'll walk two squares to a halt."
    </p>
    <p>
      <b>"Trains. "</b>
      "Each halt has one, with three seats. Musicians play while it goes home, rests and comes back, so a longer line makes a later and longer visit. Trains that share track take turns."
    </p>
    <p>
      <b>"The session. "</b>
      "Newcomers join on the next bar. Each solo goes to whoever has waited longest, and a train will wait for it to end. After ten, only those who haven't been yet set out."
    </p>
    <p>
      <b>"Timetables. "</b>
      "Choose a halt with the Timetable tool. Its train won't set out before its First train. It rests for its Layover while anyone from there is at the session, and otherwise for 16 minutes. With Wait for solos, it stands at the platform until those it's taking home have each had one. A little clock marks an unusual timetable."
    </p>
    <p>
      <b>"Requests. "</b>
      "While the bill says that a villager is Playing, press their name to ask for a solo. They take it when their turn comes, and their train home waits for it, whatever its timetable says. Until it begins, press again to take the request back. It lasts only for this visit, and you can't ask Walter."
    </p>
    <p>
      <b>"Changing the evening. "</b>
      "A new timetable never turns a train back, unless the clock still says 7:00. Start again takes you back to 7:00 on the same railway."
    </p>
    <p>
      <b>"Keys. "</b>
      "On the board, the arrows move and Enter uses the tool. Hold Shift to use it as you move. Escape closes a timetable."
    </p>
    <shortcuts.Sheet commands={keys.commands}/>
    <footer><button class="primary" on.click={on.close()}>"All aboard"</button></footer>
  </dialog.Dialog>
}
