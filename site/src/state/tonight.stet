// The evening that's being played, and its chart. Only this file can change the evening, so the
// chart is never out of date.
import ../rules/evening { Evening }
import ../rules/musician { Musician, bassist }
import ./workshop

pub var evening = Evening(workshop.joined)
pub var chart = @evening.chart()

// The chart already shows the next beat, and is too slow to draw again on each.
pub fn advance() { @evening.advance() }

// Any other change may alter the rest of the evening.
fn change(how: fn(edit Evening)) {
  how(edit @evening)
  @chart = @evening.chart()
}

pub fn begin() {
  claim @evening.now == 0 and every it in @evening.band.players { it.musician == bassist }
  claim every it in @evening.service.villagers { it.place != :at_session }

  change(it => it = Evening(workshop.joined))
}

pub fn toggle_request(musician: Musician) { change(it => it.toggle_request(musician)) }

task follow_layout {
  restart on workshop.joined

  change(it => it.follow(workshop.joined))
}
