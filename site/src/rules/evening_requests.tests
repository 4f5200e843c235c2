// What a request for a solo does to the evening.
import ./evening { Evening }
import ./musician { bassist }
import ./plans {
  broken_line, four_at_one_halt, nells_line, network_of, no_cottage, one_village, slowest,
}
import ./playing { evening_at, play_until, solos, visits }
import ./samples { whole_valley }

fn press(edit evening: Evening, name: Str) {
  villager = evening.service.villagers.first_where(it => it.musician.name() == name)
  evening.toggle_request(villager?.musician else bassist)
}

fn asked_at(plan: [Text], time: Str, names: [Text]) -> Evening {
  var evening = evening_at(plan, 0)
  play_until(edit evening, time)
  for name in names { press(edit evening, name) }
  evening
}

test "a request keeps Nell's train for her second solo of the visit, unless it's taken back" {
  var evening = asked_at(one_village, "9:12", ["Nell"])
  expect visits(evening.chart(), "Nell") == ["7:12-8:04", "8:44-9:40"]
  expect solos(evening.chart(), "Nell")[2..] == ["8:52", "9:24"]
  press(edit evening, "Nell")
  expect evening == evening_at(one_village, 132)
}

test "a request gets Kofi his solo, and Otis plays on with him, but only on that visit" {
  bars = asked_at(whole_valley, "8:28", ["Kofi"]).chart()
  expect solos(bars, "Kofi")[0] == "8:36"
  for name in ["Otis", "Kofi"] { expect visits(bars, name) == ["7:28-8:52", "10:04-11:16"] }
  expect visits(bars, "Nell") == ["7:12-7:52", "9:08-9:48"]
}

test "a train that was waiting only for a request leaves on the bar line after it's taken back" {
  var evening = asked_at(whole_valley, "8:08", ["Mabel"])
  expect solos(evening.chart(), "Mabel")[0] == "8:20"
  expect visits(evening.chart(), "Mabel") == ["7:20-8:36", "9:32-10:28"]
  play_until(edit evening, "8:18")
  press(edit evening, "Mabel")
  expect solos(evening.chart(), "Otis")[0] == "8:20"
  expect visits(evening.chart(), "Mabel") == ["7:20-8:20", "9:16-10:12"]
}

test "asking someone whose solo was coming anyway changes nothing" {
  bars = asked_at(whole_valley, "7:52", ["Ida"]).chart()
  expect solos(bars, "Ida")[0] == "8:04" and bars == evening_at(whole_valley, 0).chart()
}

// Otis and Kofi came on the same train, and it's Otis who moved in first.
test "a request doesn't move anyone up the queue, even in a tie" {
  bars = asked_at(whole_valley, "7:28", ["Kofi"]).chart()
  expect solos(bars, "Otis")[0] == "8:20" and solos(bars, "Kofi")[0] == "8:36"
}

test "a request is forgotten with a cottage that's lifted, unless it's back within the bar" {
  var evening = asked_at(one_village, "9:12", ["Nell"])
  evening.follow(network_of(no_cottage))
  (back_at, later_visits): (Text, List<Text>) =
    each(("9:15", ["8:44-9:40"]), ("9:20", ["8:44-9:16", "10:04-10:44"]))
  play_until(edit evening, back_at)
  evening.follow(network_of(one_village))
  expect visits(evening.chart(), "Nell")[1..] == later_visits
}

test "someone who's stranded keeps a request and can take it back, but can't be asked afresh" {
  var evening = asked_at(one_village, "9:12", ["Nell"])
  evening.follow(network_of(broken_line))
  nell = evening.service.villagers[0].musician
  expect evening.band.is_asked(nell)
  for _ in 0..2 {
    press(edit evening, "Nell")
    expect not evening.band.is_asked(nell)
  }
}

// Walter has the solo from 11:00, and hers would come at 11:16.
test "a request doesn't keep someone who walks home at closing time" {
  var evening = asked_at(nells_line(slowest), "11:02", ["Nell"])
  expect evening.band.is_asked(evening.service.villagers[0].musician)
  evening.follow(network_of(broken_line))
  expect visits(evening.chart(), "Nell") == ["10:12-11:04"]
}

// Nell has had her solo from 8:52. Walter's turn comes between Ida's and her next.
test "a train waits for all its passengers who've been asked" {
  var evening = asked_at(four_at_one_halt, "9:12", ["Nell", "Ida"])
  bars = evening.chart()
  expect solos(bars, "Ida")[1] == "9:24" and solos(bars, "Nell")[2] == "9:56"
  for name in ["Nell", "Otis", "Ida"] { expect visits(bars, name)[1] == "8:44-10:12" }
  press(edit evening, "Nell")
  expect visits(evening.chart(), "Nell")[1] == "8:44-9:40"
}

test "a request doesn't hold a train that has just brought her" {
  evening = asked_at(four_at_one_halt, "7:52", ["Joss"])
  expect evening.band.players.any(player => player.is_asked)
  expect evening.chart() == evening_at(four_at_one_halt, 0).chart()
}

// Joss comes last, from a halt of his own. Once that's lifted, he's fourth in line at Bowfield.
test "a request doesn't hold a train that has no seat for her" {
  village: List<Text> = ["", "", "", ".b", ".ca", "...A====", "......=", ".....d="]
  var evening = asked_at(village + ["......B"], "7:40", ["Joss"])
  evening.follow(network_of(village))
  joss = evening.service.villagers[3].musician
  expect evening.band.is_asked(joss) and evening.service.halt_of(joss) == 0
  expect visits(evening.chart(), "Nell")[0] == "7:12-8:04"
  expect solos(evening.chart(), "Joss")[0] == "8:20"
}

test "Walter can't be asked, nor anyone who's away, unpacking, soloing or going home" {
  (time, name) = each(
    ("7:20", "Walter"),
    ("7:06", "Nell"),
    ("7:10", "Nell"),
    ("7:20", "Nell"),
    ("8:04", "Nell"),
    ("8:20", "Nell"),
  )
  expect asked_at(one_village, time, [name]) == asked_at(one_village, time, [])
}
