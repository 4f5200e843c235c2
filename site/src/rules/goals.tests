import ./evening { Evening }
import ./plans { network_of, one_village }
import ./samples

fn progress_of(plan: [Text]) -> List<Int> {
  bars = Evening(network_of(plan)).forecast()
  Goal.all.map(goal => goal.progress(bars))
}

// Nell's longest visit is from 7:12 to 8:04.
expect progress_of(one_village) == [2, 2, 0, 2, 13, 0, 2]
expect progress_of([]) == [1, 1, 0, 1, 0, 0, 1]

test "the sample railway leaves the last three goals for the player" {
  progress = progress_of(samples.whole_valley)
  expect progress[..4] == [2, 4, 1, 6]
    and progress[4] < 60
    and progress[5] < 48
    and progress[6] < 13
}

test "four equal lines bring all thirteen together" {
  plan: List<Text> = [
    ".........e",
    ".......f.B",
    "........d=",
    "....a....=..g",
    "....bc......h",
    "......A=...=C",
    "............i",
    ".........=",
    ".........D",
    "........jkl",
  ]
  expect progress_of(plan)[6] == 13
}

test "two shifts from one halt can keep all four instruments going" {
  plan: List<Text> = ["", "", "", "", "..a.be", "..d.A===", "...cf"]
  expect progress_of(plan)[5] == 48
}
