// Turns a bar of the evening into the notes that are heard.
import ../rules/band { bars_per_phrase }
import ../rules/evening { Evening, is_present }
import ../rules/musician { Instrument, Musician }
import ./figures
import ./tunes { Chord, Tune }

pub const quavers_per_bar = 8

pub type Drum = kick | snare | high_tom | low_tom | ride | hi_hat | shaker | woodblock
pub type Sound = bass(pitch: Int) | fiddle(pitch: Int) | horn(pitch: Int) | drum(Drum)

// `start` and `end` count quavers.
pub type Note {
  pub readonly player: Musician,
  pub readonly sound: Sound,
  pub readonly start: Int,
  pub readonly end: Int,
  pub readonly loudness: F64,
}
  // A note never crosses a bar line, where its player might leave.
  claim 0 <= @start < @end <= quavers_per_bar
  claim is_played_on(@sound, @player.instrument)

// Without this, an instrument could be heard under someone else's name while its player was away.
pub spec fn is_played_on(sound: Sound, instrument: Instrument) -> Bool {
  match sound {
    :bass(_) => instrument == :bass
    :fiddle(_) => instrument == :fiddle
    :horn(_) => instrument == :horn
    :drum(_) => instrument == :drums
  }
}

// What one player has to go on in a bar.
data Part { player: Musician, figure: Text, is_solo: Bool, chord: Chord, next_chord: Chord }

pub fn notes_of_bar(evening: Evening, tune: Tune) -> List<Note> {
  // Only those who have arrived, and haven't left, are heard.
  claim every note in result { is_present(evening.service, note.player) }
  claim every note in result { evening.band.has(note.player) }

  var notes = List<Note>()
  for player in evening.band.players {
    notes.append(part_for(evening, tune, player.musician).notes())
  }

  notes
}

fn part_for(evening: Evening, tune: Tune, player: Musician) -> Part {
  bar = if evening.is_last_bar { 0 } else { evening.bars.size - 1 }
  is_solo = evening.band.solo?.musician == player
  phrases = if is_solo {
    figures.solos(player.instrument)
  } else {
    figures.backings(player.instrument, chair_of(evening, player))
  }

  // A soloist works through their own phrases in turn, while the backing players change together.
  chorus = bar / tune.chords.size
  turn = if is_solo { player.number + solos_so_far(evening, player) } else { chorus }
  figure = figure_in(phrases[turn % phrases.size], bar % bars_per_phrase)
  Part {
    player,
    figure: if evening.is_last_bar { figures.last_bar } else { figure },
    is_solo,
    chord: tune.chord(bar),
    next_chord: tune.chord(bar + 1),
  }
}

// How many players of the same instrument joined the band before this one.
fn chair_of(evening: Evening, player: Musician) -> Int {
  section = evening.band.players.filter(other => other.musician.instrument == player.instrument)
  section.find_where(other => other.musician == player) else panic("the player is in the band")
}

fn solos_so_far(evening: Evening, player: Musician) -> Int {
  bar = evening.bars.size - 1
  earlier_phrases = evening.bars[..bar - bar % bars_per_phrase]
  earlier_phrases.count(earlier => earlier.soloist == player) / bars_per_phrase
}

fn figure_in(phrase: Str, bar: Int) -> Text { phrase.split(' ').list()[bar] }

fn Part.notes(self) -> List<Note> {
  claim every note in result { note.player == @player }

  var notes = List<Note>()
  for start in 0..quavers_per_bar {
    var end = start + 1
    while end < quavers_per_bar and @figure[end] == '-' { end += 1 }
    for sound in @sounds(@figure[start]) {
      notes.push(Note { player: @player, sound, start, end, loudness: @loudness(start) })
    }
  }

  notes
}

fn Part.sounds(self, symbol: u8) -> List<Sound> {
  if symbol is '-' | '.' { return [] }
  match @player.instrument {
    :bass => [:bass(@pitch(symbol, if @is_solo { 36 } else { 31 }))]
    :fiddle => [:fiddle(@pitch(symbol, if @is_solo { 62 } else { 57 }))]
    :horn => [:horn(@pitch(symbol, if @is_solo { 55 } else { 48 }))]
    :drums => drums_for(symbol).map(drum => Sound.drum(drum))
  }
}

fn Part.pitch(self, symbol: u8, lowest: Int) -> Int {
  match symbol {
    'b' => @chord.pitch(3, lowest) - 1
    'n' => @next_chord.pitch(1, lowest) - 1
    else => @chord.pitch(symbol.to_digit(10) else panic("a figure has a stray symbol"), lowest)
  }
}

// A capital letter is an accent.
fn drums_for(symbol: u8) -> List<Drum> {
  match symbol {
    'X' => [:ride, :kick]
    'H' => [:ride, :hi_hat]
    'r' => [:ride]
    'k' | 'K' => [:kick]
    's' | 'S' => [:snare]
    't' | 'T' => [:high_tom]
    'l' | 'L' => [:low_tom]
    'z' | 'Z' => [:shaker]
    'w' | 'W' => [:woodblock]
    else => panic("a figure has a stray symbol")
  }
}

// Swing leans on the offbeats, and everyone plays down behind a solo.
fn Part.loudness(self, quaver: Int) -> F64 {
  is_drummer = @player.instrument == :drums
  is_accent = if is_drummer { @figure[quaver] is 'A'..='Z' } else { quaver % 2 == 1 }
  level = if @is_solo { 1.0 } else if @player.instrument == :bass { 0.85 } else { 0.5 }
  if is_accent { level } else { level * 0.8 }
}

// How many beats into the bar a quaver falls. The first of each pair is the longer.
pub fn beats_at(quaver: Int) -> F64 { F64(quaver / 2) + F64(quaver % 2) * 0.64 }
