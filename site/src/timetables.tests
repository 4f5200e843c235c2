// What a timetable does to the evening that's shown and heard.
import test_tabs { css, open_tab, wait }
import ./helpers/listener { Listener }
import ./helpers/shown { activities, billing, chart, clock, marks, tenants, usual_bill }
import ./helpers/steps { choose, load_plan, open_bowfields_card, play_until, use_tool }
import ./state/speaker { Speaker }

with test_tabs, Speaker = Listener {}

const late_bill = "The fiddler plays 8:12 to 8:52, 9:32 to 10:12"

fn first_heard(initial: Str, since_beat: Int) -> Int? {
  Speaker.beats[since_beat..].find_where(beat => beat.contains(initial))
}

test "a First train of 8:00 can be undone and redone, and leaves the bass alone until 8:12" {
  set_time_limit(120s)
  tab = open_bowfields_card()
  tab.type("First train", "8:00")
  expect billing(tab, 1) == late_bill and activities(tab)[1] == "Train at 8:00" and marks(tab) == 1
  tab.click("Undo")
  expect billing(tab, 1) == usual_bill and activities(tab)[1] == "On the way" and marks(tab) == 0
  tab.click("Redo")
  expect billing(tab, 1) == late_bill and activities(tab)[1] == "Train at 8:00" and marks(tab) == 1

  standing = tab.attribute(css(".engine"), "transform")
  play_until(tab, "7:59")
  expect tab.attribute(css(".engine"), "transform") == standing
  play_until(tab, "8:02")
  expect tab.attribute(css(".engine"), "transform") != standing
  play_until(tab, "8:11")
  expect Speaker.cues.all(cue => cue.player.name() == "Walter")
  play_until(tab, "8:15")
  expect Speaker.cues.any(cue => cue.player.name() == "Nell")
}

test "the bill follows each of the three settings" {
  tab = open_bowfields_card()
  tab.type("Layover", "48 min")
  expect billing(tab, 1) == "The fiddler plays 7:12 to 8:36, 9:16 to 10:28"
  tab.type("First train", "10:00")
  tab.type("Layover", "64 min")
  tab.click("Wait for solos")
  expect billing(tab, 1) == "The fiddler plays 10:12 to 11:40"
  expect billing(tab, 0) == "The bassist plays 7:00 to 12:08"
  expect not tab.overflows_horizontally(css(".fiddle .activity"))
}

test "any one unusual setting marks its halt, until it's set back" {
  tab = open_bowfields_card()
  for (field, unusual, usual) in [
    ("First train", "7:04", "7:00"), ("Layover", "20 min", "16 min"),
  ] {
    tab.type(field, unusual)
    expect marks(tab) == 1
    tab.type(field, usual)
    expect marks(tab) == 0
  }

  tab.click("Wait for solos")
  expect marks(tab) == 1
}

// The longest names are side by side, both above and below their halts, and under cottages' names.
const crowded: List<Text> = [
  "",
  "....a.bc",
  "....GHFCD.......... G:4,16,0 H:4,16,0 F:4,16,0 C:4,16,0 D:4,16,0",
  "....=..=E.......... E:4,16,0",
  "...AB.............. A:4,16,0 B:4,16,0",
]

test "every mark is clear of every name, however the buildings are packed" {
  tab = open_tab("/")
  load_plan(tab, crowded)
  var (found, names) = (List<test_tabs.BoundingBox>(), List<test_tabs.BoundingBox>())
  for i in 0..8 {
    halt = ".halt-name:nth-child({i + 1} of .halt-name)"
    found.push(tab.bounding_box(css("{halt} .timetable-mark")))
    names.push(tab.bounding_box(css("{halt} > text")))
  }

  for i in 0..tenants(tab).size {
    names.push(tab.bounding_box(css(".tenant-name:nth-child({i + 1} of .tenant-name) > text")))
  }

  expect names.size == 11
  for mark in found {
    expect names.all(
      name => mark.x + mark.width <= name.x
        or name.x + name.width <= mark.x
        or mark.y + mark.height <= name.y
        or name.y + name.height <= mark.y
    )
  }
}

test "Wait for solos gets Kofi his, until it's switched off" {
  set_time_limit(120s)
  tab = open_tab("/")
  tab.set_frame_rate(1)
  choose(tab, "Lay the sample railway")
  (samples_chart, kofis_solos) = (chart(tab), css(".bill li:nth-child(7) .solo"))
  expect tab.count(kofis_solos) == 0
  use_tool(tab, "Timetable", 4, 9)
  tab.click("Wait for solos")
  for row in [2, 6] {
    expect billing(tab, row) == "The horn player plays 7:28 to 8:52, 10:04 to 11:16"
  }

  expect tab.count(kofis_solos) == 2
  expect billing(tab, 1) == "The fiddler plays 7:12 to 7:52, 9:08 to 9:48"
  play_until(tab, "8:28")
  tab.click("Wait for solos")
  expect chart(tab) == samples_chart and clock(tab) == "8:28"
}

test "a change while she's on the way moves nothing, and Start again goes by it" {
  set_time_limit(120s)
  tab = open_bowfields_card()
  play_until(tab, "7:06")
  engine = tab.attribute(css(".engine"), "transform")
  tab.type("First train", "9:00")
  expect clock(tab) == "7:06" and tab.attribute(css(".engine"), "transform") == engine
  expect activities(tab)[1] == "On the way"
  expect billing(tab, 1) == "The fiddler plays 7:12 to 9:12, 9:52 to 10:44"

  tab.click("Start again")
  expect activities(tab)[1] == "Train at 9:00"
  already_heard = Speaker.beats.size
  tab.click("Play")
  wait(68s)
  expect first_heard("N", already_heard) == 132
}

test "a Layover that's cut at 8:00 lets the train go at 8:02" {
  set_time_limit(120s)
  tab = open_bowfields_card()
  tab.type("Layover", "64 min")
  play_until(tab, "8:00")
  tab.type("Layover", "16 min")
  expect billing(tab, 1).starts_with("The fiddler plays 7:12 to 8:16, 8:56 to 9:36")
}

test "the train of a line that's mended has already had its Layover" {
  tab = open_bowfields_card()
  tab.type("Layover", "64 min")
  play_until(tab, "7:30")
  use_tool(tab, "Lift", 5, 5)
  tab.click("Undo")
  expect billing(tab, 1).starts_with("The fiddler plays 7:12 to 7:44, 8:24 to 9:56")
}

test "another tab's change counts as set before the evening, but only at 7:00" {
  tab = open_bowfields_card()
  is_under_way = each(false, true)
  if is_under_way { play_until(tab, "7:01") }
  other = open_tab("/")
  use_tool(other, "Timetable", 3, 5)
  other.type("First train", "8:00")
  expect billing(other, 1) == late_bill
  expect billing(tab, 1)
    .starts_with("The fiddler plays {if is_under_way { "7:12" } else { "8:12" }}")
}

test "a change in the first beat neither cuts the sound nor plays the beat again" {
  tab = open_bowfields_card()
  tab.click("Play")
  wait(200ms)
  (hushes, beats) = (Speaker.hushes, Speaker.beats.size)
  tab.type("First train", "8:00")
  wait(400ms)
  expect billing(tab, 1) == late_bill and clock(tab) == "7:01"
  expect Speaker.hushes == hushes and Speaker.beats.size == beats + 1
}
