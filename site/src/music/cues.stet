// Turns a beat of the evening into sounds that are timed in seconds.
import ../rules/band { beats_per_bar }
import ../rules/evening { Evening, is_present }
import ../rules/musician { Musician }
import ./score { Sound, beats_at, is_played_on, notes_of_bar }
import ./tunes { Tune }

// `delay` is counted from the start of the beat.
pub data Cue { player: Musician, sound: Sound, delay: F64, seconds: F64, loudness: F64 }

pub fn cues_of_beat(evening: Evening, tune: Tune) -> List<Cue> {
  claim every cue in result {
    is_present(evening.service, cue.player) and evening.band.has(cue.player)
  }

  claim every cue in result { is_played_on(cue.sound, cue.player.instrument) }

  beat = evening.now % beats_per_bar
  var cues = List<Cue>()
  for note in notes_of_bar(evening, tune) {
    if note.start / 2 != beat { continue }
    cues.push(Cue {
      player: note.player,
      sound: note.sound,
      delay: (beats_at(note.start) - F64(beat)) * tune.beat_seconds(),
      seconds: (beats_at(note.end) - beats_at(note.start)) * tune.beat_seconds(),
      loudness: note.loudness,
    })
  }

  cues
}
