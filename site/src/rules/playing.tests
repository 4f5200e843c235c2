// Ways to play an evening, and to read its chart, that several files of tests share.
import ./bill
import ./chart { Bar }
import ./evening { Evening, clock_time }
import ./plans { network_of }

pub fn evening_at(plan: [Text], beat: Int) -> Evening {
  var evening = Evening(network_of(plan))
  for _ in 0..beat { evening.advance() }
  evening
}

pub fn play_until(edit evening: Evening, time: Str) {
  while clock_time(evening.now) != time { evening.advance() }
}

// The times between which a musician plays.
pub fn visits(bars: [Bar], name: Str) -> List<Text> {
  var found = List<Text>(), joined: Int? = none
  for index, bar in bars {
    is_playing = bar.players.any(player => player.name() == name)
    if is_playing and joined is none { joined = index }
    if not is_playing and joined.take() is some(first) {
      found.push("{clock_time(first * 4)}-{clock_time(index * 4)}")
    }
  }

  found
}

// The times at which a musician's solos begin.
pub fn solos(bars: [Bar], name: Str) -> List<Text> {
  spells = bill.spells(bars, bar => bar.soloist?.name() == name)
  spells.map(spell => clock_time(spell.start * 4))
}
