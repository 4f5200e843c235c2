// How a musician moves, which is worked out from the very notes that are heard.
import ../music/score { Note, beats_at }

// `effort` jumps to 1 as a note starts, and dies away. `stroke` goes from -1 to 1 over one note and
// back over the next, as a bow does.
pub data Gesture { effort: F64 = 0.0, stroke: F64 = 0.0 }

pub fn gesture_at(notes: [Note], beat: F64) -> Gesture {
  latest = notes.find_last_where(note => beats_at(note.start) <= beat) else return Gesture {}
  (start, end) = (beats_at(notes[latest].start), beats_at(notes[latest].end))
  part = min((beat - start) / (end - start), 1.0)
  direction = if latest % 2 == 0 { 1.0 } else { -1.0 }
  Gesture { effort: (1.0 - part).powi(2), stroke: direction * (2.0 * part - 1.0) }
}
