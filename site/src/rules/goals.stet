// Things to aim for. Each is judged by the bars that have really been played in one evening.
import ./band { bars_per_phrase }
import ./bill { spells }
import ./evening { Bar }
import ./musician { Musician }

pub table Goal     | target: Int | title: Str {
  duet             | 2           | "Get a duet going"
  every_instrument | 4           | "Bass, drums, fiddle and horn at once"
  shared_line      | 1           | "Hold a train at a signal on a shared line"
  traded_solos     | 6           | "Six solos in a row, by six players"
  good_company     | 60          | "Keep Walter company for 60 bars on end"
  long_evening     | 48          | "All four instruments for 48 bars on end"
  full_house       | 13          | "All thirteen players at once"
}

// How far the evening has got toward the target.
pub fn Goal.progress(self, bars: [Bar]) -> Int {
  scores: List<Int> = match self {
    :duet | :full_house => bars.map(bar => bar.players.size)
    :every_instrument => bars.map(instrument_count)
    :shared_line => bars.map(bar => bar.held_trains)
    :traded_solos => runs_of_soloists(bars)
    :good_company => spells(bars, bar => bar.players.size > 1).map(it => it.end - it.start)
    :long_evening => spells(bars, bar => instrument_count(bar) == 4).map(it => it.end - it.start)
  }

  min(scores.max() else 0, @target)
}

fn instrument_count(bar: Bar) -> Int { Set.of(bar.players.map(player => player.instrument)).size }

// For each solo, how many have gone by up to then without anyone's taking two.
fn runs_of_soloists(bars: [Bar]) -> List<Int> {
  var run = List<Musician>(), lengths = List<Int>()
  for index, bar in bars {
    soloist = bar.soloist else continue
    is_new_solo = index % bars_per_phrase == 0 or bar.soloist != bars[index - 1].soloist
    if not is_new_solo { continue }
    if run.find(soloist) is some(earlier) { run.remove_range(0, earlier + 1) }
    run.push(soloist)
    lengths.push(run.size)
  }

  lengths
}
