import ./plans { four_at_one_halt, network_of, shared_line, with_timetable }
import ./timetable { Timetable }

test "the bill follows a musician from home to the session and back" {
  var evening = Evening(network_of(shared_line)), seen = List<Activity>()
  for _ in 0..100 {
    activity = entries(evening)[2].activity
    if seen.last() != activity { seen.push(activity) }
    evening.advance()
  }

  expect seen[..6] == [:traveling, :held, :traveling, :unpacking, :playing, :soloing]
  expect seen[seen.size - 2..] == [:leaving, :resting]
  expect entries(evening).map(entry => entry.journey) == [none, some(10), some(12)]
}

test "the bill says what a musician lacks" {
  var evening = Evening(network_of(shared_line))
  for _ in 0..12 { evening.advance() }
  evening.follow(network_of(["", "", ".c", "", ".ba", "...A"]))
  expect entries(evening).map(entry => entry.activity) == [:soloing, :stranded, :no_line, :no_halt]
}

test "a name can be pressed just while its row says Playing, and Walter's never can" {
  var evening = Evening(network_of(shared_line))
  while not evening.is_last_bar {
    expect entries(evening)[0].press is none
    for entry in entries(evening)[1..] {
      expect entry.press == if entry.activity == :playing { some(Press.ask) } else { none }
    }

    evening.advance()
  }
}

test "a request can be taken back until its solo begins, even from someone who's stranded" {
  var evening = Evening(network_of(shared_line))
  for _ in 0..12 { evening.advance() }
  evening.toggle_request(entries(evening)[1].musician)
  expect entries(evening)[1].words() == "Asked" and entries(evening)[1].press == some(:take_back)
  evening.follow(network_of(["", "", "", "", "..a", "...A"]))
  expect entries(evening)[1].words() == "Stranded" and entries(evening)[1].press == some(:take_back)
  for _ in 0..4 { evening.advance() }
  expect entries(evening)[1].words() == "Soloing" and entries(evening)[1].press is none
}

fn words(evening: Evening) -> List<Text> { entries(evening)[1..].map(entry => entry.words()) }

test "the bill gives a First train that's to come, for those at home who have a line" {
  late = Timetable { first_train: 60 }
  plan = with_timetable(four_at_one_halt, "Bowfield", late)
  var evening = Evening(network_of(plan))
  for _ in 0..59 { evening.advance() }
  expect words(evening) == List.filled(4, "Train at 8:00")
  evening.advance()
  expect words(evening) == ["On the way", "On the way", "On the way", "At home"]

  evening.follow(network_of(with_timetable(plan, "Bowfield", Timetable { first_train: 180 })))

  expect words(evening) == ["On the way", "On the way", "On the way", "Train at 10:00"]
  expect words(
    Evening(network_of(with_timetable(["", "", "", "", "..a", "...A"], "Bowfield", late)))
  ) == ["No line"]
}
