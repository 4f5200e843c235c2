// A chart of who plays when: as it happened up to now, and as it will go from here.
import ../rules/band { beats_per_bar }
import ../rules/bill { Entry, spells }
import ../rules/evening { clock_time }
import ../rules/service { last_train }
import ../state/tonight

live minutes = tonight.chart.size * beats_per_bar

pub view Bill() {
  <section aria-labelledby="bill-title">
    <h2 id="bill-title">
      "Tonight's bill" <small>"Last train to the jam: {clock_time(last_train)}"</small>
    </h2>
    <div class="hours" aria-hidden="true">
      for minute in 0..@minutes by 60 * (@minutes / 600 + 1) {
        <span style.left="{(100.0 * F64(minute) / F64(@minutes)).round_to(1)}%">
          {clock_time(minute).cut(':').0}
        </span>
      }
    </div>
    <ul class="bill">
      for entry in bill.entries(tonight.evening) key entry.musician.number { <Row entry={entry}/> }
    </ul>
    <p class="key">
      <i class="key-name"></i>"can be asked"
      <i class="key-visit"></i>"at the session" <i class="key-solo"></i>"taking a solo"
    </p>
  </section>
}

view Row(entry: Entry) {
  live musician = entry.musician
  live visits = spells(tonight.chart, bar => bar.players.has(@musician))
  live solos = spells(tonight.chart, bar => bar.soloist == @musician)
  live times = @visits.map(
    it => "{clock_time(it.start * beats_per_bar)} to {clock_time(it.end * beats_per_bar)}"
  )

  <li class={@musician.instrument.name}>
    <Name entry={entry}/>
    <span class="activity is-{entry.activity.name}">{entry.words()}</span>
    <span class="journey">
      if entry.journey is some(journey) { "{journey} min" }
    </span>
    <svg
      viewBox="0 0 {tonight.chart.size} 10"
      preserveAspectRatio="none"
      role="img"
      aria-label="The {@musician.instrument.player} {if @times.is_empty() { "isn't coming" } else { "plays {@times.join(", ")}" }}"
    >
      for visit in @visits key visit.start {
        <rect class="visit" x={visit.start} y="2" width={visit.end - visit.start} height="6"/>
      }
      for solo in @solos key solo.start {
        <rect class="solo" x={solo.start} y="1" width={solo.end - solo.start} height="8"/>
      }
      <path class="now" d="M{F64(tonight.evening.now) / F64(beats_per_bar)} 0v10"/>
    </svg>
  </li>
}

// When the button goes, its focus falls to the name, so that the keyboard keeps its place.
view Name(entry: Entry) {
  live name = entry.musician.name()

  <b tabindex="-1">
    if entry.press is some(press) {
      label = match press {
        :ask => "Ask {@name} for a solo"
        :take_back => "Take back the request for {@name}'s solo"
      }
      <button
        class="plain"
        class.is-standing={press == :take_back}
        aria-label={label}
        on.click={tonight.toggle_request(entry.musician)}
      >
        {@name}
      </button>
    } else {
      {@name}
    }
  </b>
}
