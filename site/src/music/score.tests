import ../rules/plans { network_of, one_village }

fn notes_at(plan: [Text], beat: Int) -> List<Note> {
  var evening = Evening(network_of(plan))
  for _ in 0..beat { evening.advance() }
  notes_of_bar(evening, tunes.tunes[0])
}

fn played_by(notes: [Note], name: Str) -> List<(Int, Int, Sound)> {
  notes.filter(note => note.player.name() == name).map(note => (note.start, note.end, note.sound))
}

test "the bass walks through B flat, and leads into the F that follows" {
  walk = played_by(notes_at(one_village, 20), "Walter")
  expect walk == [(0, 2, :bass(34)), (2, 4, :bass(41)), (4, 6, :bass(38)), (6, 8, :bass(40))]
}

test "a fiddler is heard from the bar after she arrives until she boards the train home" {
  expect played_by(notes_at(one_village, 11), "Nell") == []
  expect played_by(notes_at(one_village, 12), "Nell")[0] == (0, 3, :fiddle(69))
  expect played_by(notes_at(one_village, 63), "Nell") != []
  expect played_by(notes_at(one_village, 64), "Nell") == []
}

test "a second fiddler has a part of their own, and the soloist is the louder" {
  plan: List<Text> = ["", "", "", "", ".ba", "...A===="]
  chops = played_by(notes_at(plan, 12), "Otis")
  expect chops == [(2, 3, :fiddle(77)), (5, 6, :fiddle(72)), (6, 7, :fiddle(77))]
  for note in notes_at(plan, 16) {
    if note.player.name() == "Nell" { expect note.loudness >= 0.8 }
    if note.player.name() == "Otis" { expect note.loudness <= 0.5 }
  }
}

test "the evening ends on the tune's keynote" {
  expect played_by(notes_at([], 240), "Walter").last() == (4, 8, Sound.bass(41))
}

test "every figure can be played over every chord, and none is silent" {
  instrument = each(musician.Instrument.all)
  var phrases = figures.solos(instrument)
  for chair in 0..4 { phrases.append(figures.backings(instrument, chair)) }
  player = Musician { number: 0, instrument }
  for phrase in phrases {
    expect phrase.split(' ').list().map(figure => figure.size) == [8, 8, 8, 8]
    for chord in tunes.tunes.flat_map(tune => tune.chords) {
      for figure in phrase.split(' ') {
        part = Part { player, figure, is_solo: true, chord, next_chord: chord }
        expect not part.notes().is_empty()
      }
    }
  }
}
