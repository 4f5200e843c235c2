// The tune, the time, and whose solo it is.
import ../rules/bill { next_soloist }
import ../rules/evening { clock_time }
import ../state/session
import ../state/tonight

table ensemble(players: Int) -> Str {
  1    => "Bass alone"
  2    => "Duet"
  3    => "Trio"
  4    => "Quartet"
  5    => "Quintet"
  6    => "Sextet"
  7    => "Septet"
  8    => "Octet"
  9    => "Nonet"
  else => "Big band"
}

pub view NowPlaying() {
  <section aria-labelledby="tune-title">
    <h2 id="tune-title">
      {session.tune.title} <small class="time">{clock_time(tonight.evening.now)}</small>
    </h2>
    <p class="lineup"><b>"{ensemble(tonight.evening.band.players.size)}. "</b> {solo_news()}</p>
  </section>
}

fn solo_news() -> Text {
  solo = tonight.evening.band.solo else panic("the bassist is always there")
  name = solo.musician.name()
  if tonight.evening.is_last_bar { return "{name} plays everyone goodnight." }

  match next_soloist(solo, tonight.chart, tonight.evening.bars.size) {
    some(next) => "{name} has the solo, and {next.name()} is next."
    none => "{name} has the solo."
  }
}
