import ./evening { Evening }
import ./plans { network_of, one_village, shared_line }
import ./samples

fn progress_of(plan: [Text]) -> List<Int> {
  bars = Evening(network_of(plan)).forecast()
  Goal.all.map(goal => goal.progress(bars))
}

// Nell's longest visit is from 7:12 to 8:04.
expect progress_of(one_village) == [2, 2, 0, 2, 13, 0, 2]
expect progress_of([]) == [1, 1, 0, 1, 0, 0, 1]

test "the sample railway leaves the last three goals for the player" {
  progress = progress_of(samples.whole_valley)
  expect progress[..4] == [2, 4, 1, 6]
    and progress[4] < 60
    and progress[5] < 48
    and progress[6] < 13
}

test "four equal lines bring all thirteen together" {
  plan: List<Text> = [
    ".........e",
    ".......f.B",
    "........d=",
    "....a....=..g",
    "....bc......h",
    "......A=...=C",
    "............i",
    ".........=",
    ".........D",
    "........jkl",
  ]
  expect progress_of(plan)[6] == 13
}

test "two shifts from one halt can keep all four instruments going" {
  plan: List<Text> = ["", "", "", "", "..a.be", "..d.A===", "...cf"]
  expect progress_of(plan)[5] == 48
}

// Otis's train is held from 7:18 to 7:20.
test "a train that's held at a signal between two bar lines meets the goal" {
  var evening = Evening(network_of(one_village))
  for _ in 0..10 { evening.advance() }
  evening.rebuild(network_of(shared_line))
  for _ in 0..8 { evening.advance() }
  expect evening.service.railway.trains[1].is_held_at_signal()
  for _ in 0..8 { evening.advance() }
  expect Goal.shared_line.progress(evening.bars) == 1
}

// Nell's cottage is lifted a bar into her solo, and Otis finishes the phrase.
test "a solo that begins in the middle of a phrase counts toward the run" {
  var evening = Evening(network_of(["", "", "", "", ".ba", "...A===="]))
  for _ in 0..17 { evening.advance() }
  evening.rebuild(network_of(["", "", "", "", ".b", "...A===="]))
  for _ in 0..15 { evening.advance() }
  expect Goal.traded_solos.progress(evening.bars) == 3
}
