// The chord sequences that the band plays, one for each evening. Pitches are MIDI note numbers.

// Each kind of chord comes with the scale that's played over it.
pub type Quality = major | seventh | minor | natural_minor | seventh_of_minor

fn Quality.scale(self) -> List<Int> {
  match self {
    :major => [0, 2, 4, 5, 7, 9, 11]
    :seventh => [0, 2, 4, 5, 7, 9, 10]
    :minor => [0, 2, 3, 5, 7, 9, 10]
    :natural_minor => [0, 2, 3, 5, 7, 8, 10]
    :seventh_of_minor => [0, 1, 4, 5, 7, 8, 10]
  }
}

// The root is in semitones above C.
pub data Chord { name: Text, root: Int, quality: Quality }

// The pitch of a degree of the chord's scale, where 1 is the first root at or above `lowest`.
pub fn Chord.pitch(self, degree: Int, lowest: Int) -> Int {
  root = lowest + (@root - lowest).floor_mod(12)
  root + 12 * (degree - 1).floor_div(7) + @quality.scale()[(degree - 1).floor_mod(7)]
}

pub data Tune { title: Text, beats_a_minute: Int, chords: List<Chord> }

pub fn Tune.chord(self, bar: Int) -> Chord { @chords[bar.floor_mod(@chords.size)] }

pub fn Tune.beat_seconds(self) -> F64 { 60.0 / F64(@beats_a_minute) }

pub const tunes: List<Tune> = [
  tune("Branch Line Blues", 120, "F7 Bb7 F7 F7 Bb7 Bb7 F7 D7b9 Gm7 C7 F7 C7"),
  tune("Minor Delays", 132, "Am Am Dm7 Dm7 E7b9 E7b9 Am Am Dm7 Dm7 Am Am F7 E7b9 Am E7b9"),
  tune("The Slow Train Home", 104, "Eb Cm Fm7 Bb7 Eb Eb7 Ab Db7 Eb C7b9 F7 F7 Fm7 Bb7 Eb Bb7"),
  tune("Signal Box Stomp", 140, "G G B7b9 B7b9 E7 E7 A7 A7 C C G E7b9 A7 D7 G D7"),
]

fn tune(title: Str, beats_a_minute: Int, chart: Str) -> Tune {
  Tune { title, beats_a_minute, chords: chart.split(' ').list().map(read_chord) }
}

fn read_chord(name: Str) -> Chord {
  natural = "C.D.EF.G.A.B".bytes.find(name[0]) else panic("a chord begins with a note's letter")
  flats = if name[1..].starts_with("b") { 1 } else { 0 }
  quality: Quality = match name[1 + flats..] {
    "" => :major
    "7" => :seventh
    "m7" => :minor
    "m" => :natural_minor
    "7b9" => :seventh_of_minor
    else => panic("the band doesn't know that chord")
  }

  Chord { name, root: natural - flats, quality }
}
