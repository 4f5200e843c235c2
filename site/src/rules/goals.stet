// Things to aim for. Each is judged by the bars that have really been played in one evening.
import ./band { bars_per_phrase, beats_per_bar }
import ./bill { spells }
import ./chart { Bar }
import ./evening { Evening, clock_time }
import ./layout { halt_name }
import ./musician { Musician, bassist }
import ./network { Network }

pub table Goal     | target: Int | title: Str {
  duet             | 2           | "Get a duet going"
  every_instrument | 4           | "Bass, drums, fiddle and horn at once"
  shared_line      | 1           | "Hold a train at a signal on a shared line"
  traded_solos     | 6           | "Six solos in a row, by six players"
  good_company     | 60          | "Keep Walter company for 60 bars on end"
  long_evening     | 48          | "All four instruments for 48 bars on end"
  full_house       | 13          | "All thirteen players at once"
}

// How far the evening has got toward the target.
pub fn Goal.progress(self, bars: [Bar]) -> Int {
  scores: List<Int> = match self {
    :duet | :full_house => bars.map(bar => bar.players.size)
    :every_instrument => bars.map(instrument_count)
    :shared_line => bars.map(bar => bar.held_trains)
    :traded_solos => runs_of_soloists(bars)
    :good_company => spells(bars, bar => bar.players.size > 1).map(it => it.end - it.start)
    :long_evening => spells(bars, bar => instrument_count(bar) == 4).map(it => it.end - it.start)
  }

  min(scores.max() else 0, @target)
}

fn instrument_count(bar: Bar) -> Int { Set.of(bar.players.map(player => player.instrument)).size }

// For each solo, how many have gone by up to then without anyone's taking two.
fn runs_of_soloists(bars: [Bar]) -> List<Int> {
  var run = List<Musician>(), lengths = List<Int>()
  for index, bar in bars {
    soloist = bar.soloist else continue
    is_new_solo = index % bars_per_phrase == 0 or bar.soloist != bars[index - 1].soloist
    if not is_new_solo { continue }
    if run.find(soloist) is some(earlier) { run.remove_range(0, earlier + 1) }
    run.push(soloist)
    lengths.push(run.size)
  }

  lengths
}

// What's still needed for a duet.
pub fn duet_hint(evening: Evening, chart: [Bar], is_playing: Bool) -> Text {
  then = if is_playing { "All you need do is wait." } else { "Press Play, and wait." }
  for index in evening.bars.size..chart.size {
    guest = chart[index].players.first_where(player => player != bassist) else continue
    return "{introduce(guest)} is due to play at {clock_time(index * beats_per_bar)}. {then}"
  }

  // The hint is about whoever lacks the least.
  network = evening.service.network
  cottage = network.cottages.min_by(it => (network.route_for(it) is none, it.halt is none))
    else return first_cottage_hint(network)
  (who, their) = (introduce(cottage.tenant), cottage.tenant.possessive())
  if network.route_for(cottage) is not none { return "{who} will come next evening. {then}" }
  if cottage.halt is none { return "{who} wants to come, and {needs_halt}" }
  "{who} wants to come. Drag track from {their} halt to a platform of the junction."
}

const needs_halt = "needs a halt within two squares, with a line to the junction."

fn first_cottage_hint(network: Network) -> Text {
  build = "Build a cottage beside woods, water or hills"
  halt = network.halts.min_by(it => it.route is none) else return "{build}. It {needs_halt}"
  beside_halt = "{build}, within two squares of {halt_name(halt.number)}."
  if halt.route is none {
    "{beside_halt} That halt needs a line to the junction."
  } else {
    beside_halt
  }
}

fn introduce(musician: Musician) -> Text { "{musician.name()} the {musician.instrument.player}" }
