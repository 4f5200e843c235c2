// Asking someone for a solo, by her name on the bill.
import test_tabs { BrowserTab, css, open_tab, wait }
import ./helpers/listener { Listener }
import ./helpers/shown { activities, billing, chart, clock, marks, settings, solos, usual_bill }
import ./helpers/steps {
  load_plan, nells_line_at, open_touch_screen, play_until, sample_at, use_tool,
}
import ./rules/plans
import ./state/speaker { Speaker }

with test_tabs, Speaker = Listener {}

const asked_bill = "The fiddler plays 7:12 to 8:04, 8:44 to 9:40"

const ask_nell = "Ask Nell for a solo"
const take_back_nell = "Take back the request for Nell's solo"

fn pressable_names(tab: BrowserTab) -> List<Text> { tab.texts(css(".bill button")) }

test "Nell is asked while the band is paused, and takes her solo before she goes home" {
  set_time_limit(120s)
  tab = nells_line_at("9:12")
  beats = Speaker.beats.size
  tab.click(ask_nell)
  wait(2s)
  expect tab.is_visible("Play") and clock(tab) == "9:12" and Speaker.beats.size == beats
  expect activities(tab)[1] == "Asked" and billing(tab, 1) == asked_bill
  expect tab.texts(css(".lineup")) == ["Duet. Walter has the solo, and Nell is next."]
  for (time, activity) in [
    ("9:23", "Asked"), ("9:24", "Soloing"), ("9:39", "Soloing"), ("9:40", "Going home"),
  ] {
    play_until(tab, time)
    expect activities(tab)[1] == activity and billing(tab, 1) == asked_bill
    expect pressable_names(tab).size == if activity == "Asked" { 1 } else { 0 }
  }

  expect Speaker.beats[144..160].any(beat => beat.contains("N"))
}

test "a request can be taken back, and isn't shared, saved or a step of Undo" {
  set_time_limit(120s)
  tab = nells_line_at("9:12")
  saved = tab.stored(:local, "railway")
  tab.click(ask_nell)
  tab.click(take_back_nell)
  expect activities(tab)[1] == "Playing" and billing(tab, 1) == usual_bill
  tab.click(ask_nell)
  expect billing(open_tab("/"), 1) == usual_bill and billing(tab, 1) == asked_bill
  expect tab.stored(:local, "railway") == saved
  match each("Start again", "Next evening", "reload") {
    "reload" => tab.reload()
    button => tab.click(button)
  }

  expect billing(tab, 1) == usual_bill
  tab.click("Undo")
  expect activities(tab)[1] == "No line" and tab.is_disabled("Undo")
}

test "a request gets Kofi his solo, and leaves Uptempo's timetable alone" {
  set_time_limit(120s)
  tab = sample_at("8:28")
  expect solos(tab, 6) == []
  tab.click("Ask Kofi for a solo")
  expect solos(tab, 6)[0] == "8:36"
  for row in [2, 6] {
    expect billing(tab, row) == "The horn player plays 7:28 to 8:52, 10:04 to 11:16"
  }

  expect billing(tab, 1) == "The fiddler plays 7:12 to 7:52, 9:08 to 9:48"
  use_tool(tab, "Timetable", 4, 9)
  expect marks(tab) == 0 and settings(tab) == ["7:00", "16 min", "off"]
}

test "Mabel's train waits for her solo, until the request is taken back" {
  set_time_limit(120s)
  tab = sample_at("8:08")
  tab.click("Ask Mabel for a solo")
  expect solos(tab, 5)[0] == "8:20"
  expect billing(tab, 5) == "The fiddler plays 7:20 to 8:36, 9:32 to 10:28"
  play_until(tab, "8:18")
  tab.click("Take back the request for Mabel's solo")
  expect billing(tab, 5) == "The fiddler plays 7:20 to 8:20, 9:16 to 10:12"
  play_until(tab, "8:20")
  expect activities(tab)[5] == "Going home" and activities(tab)[2] == "Soloing"
}

test "asking Ida, whose solo is next anyway, leaves the chart as it is" {
  set_time_limit(120s)
  tab = sample_at("7:52")
  before = chart(tab)
  tab.click("Ask Ida for a solo")
  expect activities(tab)[3] == "Asked" and chart(tab) == before and solos(tab, 3)[0] == "8:04"

  // Several can be asked at once, and a solo meets only its own player's request.
  tab.click("Ask Rosa for a solo")
  play_until(tab, "8:04")
  expect activities(tab)[3] == "Soloing" and activities(tab)[7] == "Asked"
}

test "a request doesn't keep someone whose cottage is lifted, or come back with her" {
  set_time_limit(120s)
  tab = nells_line_at("9:12")
  tab.click(ask_nell)
  use_tool(tab, "Lift", 2, 4)
  for (time, lineup) in [("9:15", "Duet."), ("9:16", "Bass alone."), ("9:20", "Bass alone.")] {
    play_until(tab, time)
    expect tab.texts(css(".lineup b")) == [lineup]
  }

  tab.click("Undo")
  play_until(tab, "10:04")
  expect activities(tab)[1] == "Playing"
  expect billing(tab, 1) == "The fiddler plays 7:12 to 8:04, 8:44 to 9:16, 10:04 to 10:44"
}

test "a name is a button only while its row says Playing, and Walter's never is" {
  set_time_limit(120s)
  tab = nells_line_at("7:01")
  for (time, walter, nell) in [
    ("7:06", "Soloing", "On the way"), ("7:20", "Playing", "Soloing"),
    ("8:20", "Soloing", "At home"),
  ] {
    play_until(tab, time)
    expect activities(tab) == [walter, nell] and pressable_names(tab) == []
  }

  play_until(tab, "9:12")
  expect pressable_names(tab) == ["Nell"] and tab.texts(css(".bill b")) == ["Walter", "Nell"]
}

test "the keyboard alone can ask and take back, and keeps its place when the button goes" {
  set_time_limit(120s)
  tab = nells_line_at("9:12")
  for _ in 0..20 {
    if not tab.is_focused(ask_nell) { tab.press("tab") }
  }

  tab.press("enter")
  expect activities(tab)[1] == "Asked" and tab.is_focused(take_back_nell)
  tab.press("space")
  expect activities(tab)[1] == "Playing" and tab.is_focused(ask_nell) and tab.is_visible("Play")
  for key in ["space", "p"] { tab.press(key) }
  wait(6200ms)
  expect activities(tab)[1] == "Soloing" and tab.is_focused(css(".bill .fiddle b"))
  tab.press("p")
  expect tab.is_visible("Play")
}

test "a press that lasts over a bar line still asks, and the band plays on" {
  set_time_limit(120s)
  tab = sample_at("7:31")
  tab.click("Play")
  tab.point_at("Ask Kofi for a solo", 10.0, 8.0)
  tab.pointer_down()
  wait(1100ms)
  tab.pointer_up()
  expect activities(tab)[6] == "Asked" and clock(tab) == "7:33" and tab.is_visible("Pause")
}

test "on a narrow phone, a finger can ask and take back, and nothing scrolls sideways" {
  set_time_limit(120s)
  tab = open_touch_screen(360, 640)
  tab.set_frame_rate(1)
  load_plan(tab, plans.one_village)
  play_until(tab, "9:12")
  for (button, activity, bill) in [
    (ask_nell, "Asked", asked_bill),
    (take_back_nell, "Playing", usual_bill),
  ] {
    box = tab.bounding_box(button)
    expect box.width >= 44.0 and 24.0 <= box.height <= tab.bounding_box(css(".bill .fiddle")).height
    tab.tap(button)
    expect activities(tab)[1] == activity and billing(tab, 1) == bill and tab.is_visible("Play")
    expect not tab.overflows_horizontally(css("html"))
  }
}
