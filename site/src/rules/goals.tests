import ./evening { Evening }
import ./grid
import ./layout
import ./network { Network }
import ./plan_text { layout_of }
import ./plans { network_of, one_village, shared_line }
import ./samples

fn progress_of(plan: [Text]) -> List<Int> {
  bars = Evening(network_of(plan)).chart()
  Goal.all.map(goal => goal.progress(bars))
}

// Nell's longest visit is from 7:12 to 8:04.
expect progress_of(one_village) == [2, 2, 0, 2, 13, 0, 2]
expect progress_of([]) == [1, 1, 0, 1, 0, 0, 1]

test "the sample railway leaves the last three goals for the player" {
  progress = progress_of(samples.whole_valley)
  expect progress[..4] == [2, 4, 1, 6]
    and progress[4] < 60
    and progress[5] < 48
    and progress[6] < 13
}

test "four equal lines bring all thirteen together" {
  plan: List<Text> = [
    ".........e",
    ".......f.B",
    "........d=",
    "....a....=..g",
    "....bc......h",
    "......A=...=C",
    "............i",
    ".........=",
    ".........D",
    "........jkl",
  ]
  expect progress_of(plan)[6] == 13
}

test "two shifts from one halt can keep all four instruments going" {
  plan: List<Text> = ["", "", "", "", "..a.be", "..d.A===", "...cf"]
  expect progress_of(plan)[5] == 48
}

// Otis's train is held from 7:18 to 7:20.
test "a train that's held at a signal between two bar lines meets the goal" {
  var evening = Evening(network_of(one_village))
  for _ in 0..10 { evening.advance() }
  evening.follow(network_of(shared_line))
  for _ in 0..8 { evening.advance() }
  expect evening.service.railway.trains[1].is_held_at_signal()
  for _ in 0..8 { evening.advance() }
  expect Goal.shared_line.progress(evening.bars) == 1
}

// Nell's cottage is lifted a bar into her solo, and Otis finishes the phrase.
test "a solo that begins in the middle of a phrase counts toward the run" {
  var evening = Evening(network_of(["", "", "", "", ".ba", "...A===="]))
  for _ in 0..17 { evening.advance() }
  evening.follow(network_of(["", "", "", "", ".b", "...A===="]))
  for _ in 0..15 { evening.advance() }
  expect Goal.traded_solos.progress(evening.bars) == 3
}

// The most solos in a row among which nobody has two.
fn longest_run(soloists: [Musician]) -> Int {
  var longest = 0
  for end in 0..=soloists.size {
    for start in 0..end {
      if Set.of(soloists[start..end]).size == end - start { longest = max(longest, end - start) }
    }
  }

  longest
}

test "the goals agree with someone who watches every beat, whenever a piece is laid or lifted" {
  (tool, square) =
    each((layout.BuildingTool.track, grid.Cell(6, 6)), (layout.BuildingTool.lift, grid.Cell(2, 4)))
  changed_on = each(0..40)
  var built = layout_of(shared_line)
  if tool == :track { built.apply(:lift, square, []) }

  var evening = Evening(Network(built)), was_held = false
  var soloists: List<Musician> = [musician.bassist]
  for beat in 0..59 {
    if beat == changed_on {
      built.apply(tool, square, [])
      evening.follow(Network(built))
    }

    solo_before = evening.band.solo
    evening.advance()
    if evening.band.solo is some(solo) and solo != solo_before { soloists.push(solo.musician) }
    if evening.service.railway.trains.any(train => train.is_held_at_signal()) { was_held = true }
    expect (Goal.shared_line.progress(evening.bars) == 1) == was_held
    expect Goal.traded_solos.progress(evening.bars) == longest_run(soloists)
  }
}

test "someone whose line is finished in the last bar is said to come next evening" {
  var evening = Evening(network_of([]))
  while not evening.is_last_bar { evening.advance() }
  evening.follow(network_of(shared_line))
  expect duet_hint(evening, evening.chart(), true)
    == "Nell the fiddler will come next evening. All you need do is wait."
}
