// A speaker for tests to listen in on.
import ../music/cues { Cue }
import ../state/speaker { Speaker }

// Writes down the initials of those who start a note in each beat.
pub data Listener {
  beats: List<Text> = [],
  cues: List<Cue> = [],
  seconds: F64 = 0.0,
  last_note_ends: Map<Text, F64> = Map(),
  is_hushed: Bool = true,
  hushes: Int = 0,
}

pub Listener is Speaker {
  fn play_beat(edit self, cues: [Cue], beat_seconds: F64) {
    var initials = ""
    for player in Set.of(cues.map(cue => cue.player)) { initials.add(player.name().first_bytes(1)) }
    @beats.push(initials)
    @cues.extend(cues)
    for cue in cues {
      @last_note_ends[cue.player.name()] = @seconds + cue.delay + cue.seconds
    }

    @seconds += beat_seconds
    @is_hushed = false
  }

  fn hush(edit self) {
    @is_hushed = true
    @hushes += 1
  }
}
