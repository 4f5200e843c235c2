// How trains bring people and take them home, while the railway changes under them. Timetables,
// requests and random evenings have files of their own.
import ./grid
import ./plan_text { layout_of }
import ./plans {
  broken_line, four_at_one_halt, long_way_round, network_of, one_village, shared_line, short_cut,
  slowest,
}
import ./playing { evening_at, play_until, visits }

expect [0, 65, 300, 361].map(clock_time) == ["7:00", "8:05", "12:00", "1:01"]

test "with no railway, the bassist plays alone until eleven" {
  bars = evening_at([], 0).chart()
  expect bars.size == 61 and bars.all(bar => bar.players == [bassist] and bar.soloist == bassist)
}

// Five sections take ten minutes. The train leaves the junction at 7:14, is home at 7:24, rests
// until 7:40 and is back at 7:50. By then Nell has begun a solo, which ends at 8:04.
test "a musician joins on the bar after arriving, and the train home waits for her solo" {
  expect evening_at(one_village, 9).service.villagers[0].place == :riding_out(0)
  expect evening_at(one_village, 10).service.villagers[0].place == :at_session
  expect visits(evening_at(one_village, 0).chart(), "Nell")
    == ["7:12-8:04", "8:44-9:24", "10:04-10:44"]
}

test "a longer line means a later and longer visit" {
  plan: List<Text> = ["", "", "..A==", ".a..=", "....=", "....====", ""]
  expect visits(evening_at(plan, 0).chart(), "Nell")[0] == "7:20-8:20"
}

test "a train that shares a line comes once the other has cleared it" {
  bars = evening_at(shared_line, 0).chart()
  expect visits(bars, "Otis")[0].starts_with("7:28-")
  expect bars[..6].map(bar => bar.held_trains) == [0, 1, 1, 1, 1, 0]
}

test "a fourth villager waits for the next train, and takes over from the other three" {
  bars = evening_at(four_at_one_halt, 0).chart()
  expect bars[3].players.map(it => it.name()) == ["Walter", "Nell", "Otis", "Ida"]
  expect visits(bars, "Nell")[0] == "7:12-8:04" and visits(bars, "Joss")[0].starts_with("7:52-")
}

test "lifting the track under a train sends its passengers home" {
  var evening = evening_at(one_village, 5)
  evening.follow(network_of(broken_line))
  expect evening.service.railway.trains.is_empty() and visits(evening.chart(), "Nell") == []
}

test "a short cut from another side of a halt doesn't take off its train" {
  var evening = evening_at(long_way_round, 15)
  evening.follow(network_of(short_cut))
  expect evening.service.villagers[0].place == :riding_out(0)
  expect visits(evening.chart(), "Nell")[0].starts_with("7:20-")
}

test "a stranded musician plays until closing time, unless the line is mended" {
  var evening = evening_at(one_village, 20)
  evening.follow(network_of(broken_line))
  expect visits(evening.chart(), "Nell") == ["7:12-11:00"]
  evening.follow(network_of(one_village))
  expect visits(evening.chart(), "Nell")[0] == "7:12-7:36"
}

test "a musician whose cottage is lifted finishes the bar" {
  var evening = evening_at(one_village, 21)
  evening.follow(network_of([]))
  expect visits(evening.chart(), "Nell") == ["7:12-7:24"]
}

test "a village that's joined after the last train still gets one visit" {
  var evening = evening_at([], 231)
  evening.follow(network_of(one_village))
  expect visits(evening.chart(), "Nell") == ["11:04-11:44"]
}

// Her cottage goes at 7:11, after she has stepped off the train and before she can join in.
test "someone who left without playing hasn't been, and still gets a visit after ten" {
  var evening = evening_at(one_village, 11)
  evening.follow(network_of([]))
  play_until(edit evening, "10:51")
  evening.follow(network_of(one_village))
  expect visits(evening.chart(), "Nell") == ["11:04-11:44"]
}

// Her line is cut at 11:03, after she has stepped off the train and before she can join in.
test "someone who walks home without playing has still been, and doesn't set out again" {
  var evening = evening_at([], 231)
  evening.follow(network_of(one_village))
  play_until(edit evening, "11:03")
  expect evening.service.villagers[0].place == :at_session
  evening.follow(network_of(broken_line))
  play_until(edit evening, "11:04")
  evening.follow(network_of(one_village))
  expect not evening.is_last_bar and visits(evening.chart(), "Nell") == []
}

// Nell arrives on the bar line at 11:04, and the train from her new halt comes in at 11:06.
test "a musician whose cottage is moved while she travels isn't taken home before she's played" {
  var evening = evening_at([], 231)
  evening.follow(network_of(["", "", "", "", ".a", "..A=====...======B", "................b"]))
  for _ in 0..4 { evening.advance() }
  evening.follow(network_of([
    "", "", "", "", "...............a", "..A=====...======B", "................b",
  ]))
  expect visits(evening.chart(), "Nell").map(visit => visit[..5]) == ["11:08"]
}

test "track that's laid at 7:00 still gets its train on the next half bar" {
  var evening = evening_at(broken_line, 0)
  evening.follow(network_of(one_village))
  expect visits(evening.chart(), "Nell")[0] == "7:16-8:04"
}

test "on one long, crowded line everyone gets their turn, however late it gets" {
  plan: List<Text> = [
    "...................",
    ".........==========",
    ".........=........=",
    ".........=........=",
    ".ab.cd............=",
    "...ABC............=",
    "..====D...........=",
    ".eE..=F...........=",
    ".....=Gf..........=",
    ".....=.Hg.........=",
    ".....==============",
  ]
  evening = evening_at(plan, 0)
  expect evening.service.railway.trains.size == 8 and evening.service.villagers.size == 7
  expect Set.of(evening.chart().flat_map(bar => bar.players)).size == 8

  var layout = layout_of(plan)
  for cell in grid.cells { layout.set_timetable(cell, slowest) }
  bars = Evening(Network(layout)).chart()
  expect Set.of(bars.filter_map(bar => bar.soloist)).size == 8
}
