// An evening's chart is a list of its bars: those that have been played, and then those to come.
import ./musician { Musician }

// What happened in one bar. `held_trains` is the most that stood at signals at once.
pub data Bar { players: List<Musician>, soloist: Musician?, held_trains: Int = 0 }

// Whether the musician was in the band in any of these bars, so that her row shows a visit.
pub fn has_played(bars: [Bar], musician: Musician) -> Bool {
  bars.any(bar => bar.players.has(musician))
}
