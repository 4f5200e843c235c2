// What a halt's timetable does to the evening.
import ./evening { clock_time }
import ./plans {
  broken_line, four_at_one_halt, nells_line, network_of, one_village, slowest, with_timetable,
}
import ./playing { evening_at, solos, visits }
import ./samples { whole_valley }
import ./timetable { Timetable }

test "a train stands at its halt until its First train" {
  evening = evening_at(nells_line(Timetable { first_train: 60 }), 59)
  expect evening.service.railway.trains[0].leg == :at_halt
  expect visits(evening.chart(), "Nell") == ["8:12-8:52", "9:32-10:12"]
}

test "a First train that's put back lets a train finish its trip, but not set out to fetch" {
  var evening = evening_at(one_village, 6)
  trains = copy evening.service.railway.trains
  evening.follow(network_of(nells_line(Timetable { first_train: 120 })))
  expect evening.service.railway.trains == trains
  expect visits(evening.chart(), "Nell") == ["7:12-9:12", "9:52-10:44"]
}

test "a timetable that changes at 7:00 was set before the evening began, but not at 7:01" {
  late = nells_line(Timetable { first_train: 60 })
  (from, to) = each((one_village, late), (late, one_village))
  var evening = evening_at(from, 0)
  evening.follow(network_of(to))
  expect evening == evening_at(to, 0)

  evening = evening_at(from, 1)
  evening.follow(network_of(to))
  expect evening.service.railway == evening_at(from, 1).service.railway
}

test "a layover lengthens each visit, and not the time between them" {
  bars = evening_at(nells_line(Timetable { layover: 48 }), 0).chart()
  expect visits(bars, "Nell") == ["7:12-8:36", "9:16-10:28"]
}

test "a layover that's cut short sends the train out at its next chance" {
  var evening = evening_at(nells_line(Timetable { layover: 64 }), 60)
  evening.follow(network_of(one_village))
  for _ in 0..2 { evening.advance() }
  expect evening.service.villagers[0].place == :at_session
  expect evening.service.railway.trains[0].leg_began == 62
  expect visits(evening.chart(), "Nell")[..2] == ["7:12-8:16", "8:56-9:36"]
}

test "a new train has already rested, even if its layover is lengthened before it goes" {
  long_rest = Timetable { layover: 64 }
  var evening = evening_at(nells_line(long_rest), 30)
  evening.follow(network_of(broken_line))
  if each(false, true) { evening.follow(network_of(one_village)) }
  evening.follow(network_of(nells_line(long_rest)))
  for _ in 0..2 { evening.advance() }
  expect evening.service.railway.trains[0].leg_began == 32
  expect visits(evening.chart(), "Nell")[..2] == ["7:12-7:44", "8:24-9:56"]
}

const waiting = Timetable { waits_for_solos: true }

test "a train that waits for solos gets Kofi his, and keeps Nell's train at its signal" {
  expect solos(evening_at(whole_valley, 0).chart(), "Kofi") == []
  bars = evening_at(with_timetable(whole_valley, "Uptempo", waiting), 0).chart()
  for name in ["Otis", "Kofi"] { expect visits(bars, name) == ["7:28-8:52", "10:04-11:16"] }
  expect solos(bars, "Otis") == ["8:20", "10:44"] and solos(bars, "Kofi") == ["8:36", "11:00"]
  expect visits(bars, "Nell") == ["7:12-7:52", "9:08-9:48"]
}

test "a train that's told to stop waiting leaves when the solo ends" {
  var evening = evening_at(with_timetable(whole_valley, "Uptempo", waiting), 88)
  evening.follow(network_of(whole_valley))
  expect visits(evening.chart(), "Otis")[0] == "7:28-8:36"
  expect evening.chart() == evening_at(whole_valley, 0).chart()
}

// Nell's solo is over at 7:32, and her train is back at 7:50.
test "a solo counts even if it came before the train was told to wait" {
  var evening = evening_at(whole_valley, 40)
  evening.follow(network_of(with_timetable(whole_valley, "Bowfield", waiting)))
  expect visits(evening.chart(), "Nell")[0] == "7:12-7:52"
}

test "the latest, slowest timetable still gets Nell a visit and a train home" {
  bars = evening_at(nells_line(slowest), 0).chart()
  expect visits(bars, "Nell") == ["10:12-11:40"] and clock_time(bars.size * 4) == "12:08"
}

// The first train brings three, and the second brings Joss and takes those three home.
test "someone whom the train has just brought doesn't hold it" {
  plan = with_timetable(four_at_one_halt, "Bowfield", waiting)
  bars = evening_at(plan, 0).chart()
  expect solos(bars, "Ida")[0] == "7:48" and visits(bars, "Ida")[0] == "7:12-8:04"
  expect solos(bars, "Joss")[0] == "8:20"
}
