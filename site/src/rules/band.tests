fn guest(number: musician.CottageNumber, arrived: Int) -> Guest {
  Guest { musician: Musician { number, instrument: :fiddle }, arrived }
}

const nell = guest(0, -3)
const otis = guest(1, -2)

// Plays the bars in a range, and gives the initial of each one's soloist.
fn soloists(edit band: Band, first_bar: Int, end_bar: Int, guests: [Guest]) -> Text {
  var initials = ""
  for bar in first_bar..end_bar {
    band.begin_bar(bar * beats_per_bar, guests)
    initials.add((band.solo?.musician.name() else "-").first_bytes(1))
  }

  initials
}

test "four-bar solos go round in the order that people arrived" {
  var band = Band()
  expect soloists(edit band, 0, 16, [guest(2, -1), nell, otis]) == "NNNNOOOOIIIINNNN"
}

test "a newcomer goes behind those who are waiting, and ahead of the soloist" {
  var band = Band()
  expect soloists(edit band, 0, 2, [nell, otis]) == "NN"
  expect soloists(edit band, 2, 13, [nell, otis, guest(2, 6)]) == "NNOOOOIIIIN"
}

test "someone who goes home and comes back has lost their place" {
  var band = Band()
  expect soloists(edit band, 0, 1, [nell, otis, guest(2, -1)]) == "N"
  expect soloists(edit band, 1, 2, [nell, guest(2, -1)]) == "N"
  expect soloists(edit band, 2, 9, [nell, guest(1, 6), guest(2, -1)]) == "NNIIIIO"
}

test "if the soloist goes, the next in line finishes the phrase" {
  var band = Band()
  expect soloists(edit band, 0, 1, [nell, otis, guest(2, -1)]) == "N"
  expect soloists(edit band, 1, 5, [otis, guest(2, -1)]) == "OOOI"
  expect soloists(edit band, 5, 6, []) == "-"
}
