// Beginning an evening: by Start again, by Next evening, by replacing the board, or when one ends.
import test_tabs { BrowserTab, css, open_tab, wait }
import ./helpers/listener { Listener }
import ./helpers/shown { activities, billing, clock, halts, tenants }
import ./helpers/steps {
  choose, lay_nells_line, load_plan, make_my_railway, nells_line_at, play_until, use_tool,
}
import ./music/cues { Cue }
import ./rules/plans
import ./rules/samples
import ./state/speaker { Speaker }

with test_tabs, Speaker = Listener {}

test "a cottage on a cleared board has its tenant at home" {
  set_time_limit(120s)
  tab = nells_line_at("7:24")
  expect activities(tab) == ["Playing", "Soloing"]
  choose(tab, "Clear the board")
  use_tool(tab, "Cottage", 17, 9)
  expect activities(tab) == ["Soloing", "No halt"] and billing(tab, 1) == "The fiddler isn't coming"
  expect clock(tab) == "7:00" and tab.has_text(css("#tune-title"), "Branch Line Blues")
  expect tab.is_visible("Play")

  already_heard = Speaker.cues.size
  tab.click("Play")
  wait(121s)
  expect tab.texts(css(".lineup")) == ["Bass alone. Walter plays everyone goodnight."]
  expect Set.of(Speaker.cues[already_heard..].map(cue => cue.player.name())) == Set.of(["Walter"])
}

fn expect_the_samples_opening(tab: BrowserTab) {
  expect clock(tab) == "7:00" and tab.is_visible("Pause")
  expect tab.texts(css(".performer")) == ["Walter"]
  expect billing(tab, 1) == "The fiddler plays 7:12 to 7:52, 8:52 to 9:32, 10:12 to 11:16"
  expect billing(tab, 7).ends_with(" plays 7:36 to 8:36, 9:28 to 10:28")
}

test "the sample starts the evening again while the band plays on, and Undo doesn't" {
  tab = open_tab("/")
  tab.set_frame_rate(1)
  make_my_railway(tab)
  wait(30200ms)
  expect clock(tab) == "8:00"
  choose(tab, "Lay the sample railway")
  expect_the_samples_opening(tab)
  wait(10200ms)
  expect clock(tab) == "7:20"
  tab.click("Undo")
  expect clock(tab) == "7:20" and tenants(tab) == ["Nell", "Otis"]
  tab.click("Redo")
  expect clock(tab) == "7:20" and tenants(tab).size == 7
}

test "Hear a full railway gives the sample's evening from its start" {
  tab = open_tab("/")
  tab.click("Hear a full railway")
  expect_the_samples_opening(tab)
  expect tab.count(css(".toast")) == 0
}

test "each menu item mentions Undo in passing, but only if it changed the board" {
  item = each("Clear the board", "Lay the sample railway")
  tab = open_tab("/")
  choose(tab, item)
  expect tab.is_visible("Undo brings your railway back.")
  wait(6s)
  choose(tab, item)
  expect tab.count(css(".toast")) == 0
  tab.click("Undo")
  expect tenants(tab) == ["Nell"] and tab.is_disabled("Undo")
}

// The clock, the stage and the bill.
fn evening_shown(tab: BrowserTab) -> List<Text> {
  billings = List.filled_by(tab.count(css(".bill li")), row => billing(tab, row))
  tab.texts(css("#tune-title, .lineup, .performer, .activity")) + billings
}

// What's shown and heard from the start of an evening, until the sample's first players are in.
fn watch_opening(tab: BrowserTab, is_paused: Bool, already_heard: Int) -> (List<Text>, List<Cue>) {
  var shown = evening_shown(tab)
  if is_paused {
    wait(1s)
    tab.click("Play")
  }

  // The first two looks are either side of the end of the first beat, which lasts 455 ms.
  for gap in [440ms, 30ms, 7s] {
    wait(gap)
    shown.append(evening_shown(tab))
  }

  (shown, copy Speaker.cues[already_heard..])
}

fn give(tab: BrowserTab, command: Str) {
  if command == "Start again" { tab.click(command) } else { choose(tab, command) }
}

test "whatever was going on, an evening that starts afresh looks and sounds as it would after a reload" {
  set_time_limit(120s)
  command = each("Clear the board", "Lay the sample railway", "Start again")
  plan = each([], plans.one_village, samples.whole_valley)
  (played_for, is_paused) = each((200ms, false), (13400ms, false), (13400ms, true))

  // The second tune shows that the tune is neither moved on nor put back.
  tab = open_tab("/")
  tab.set_frame_rate(1)
  load_plan(tab, plan)
  tab.click("Next evening")
  tab.click("Play")
  wait(played_for)
  if is_paused { tab.click("Pause") }
  (hushes, heard, scores) = (Speaker.hushes, Speaker.cues.size, tab.texts(css(".score")))
  give(tab, command)
  expect Speaker.hushes == hushes + 1 and tab.texts(css(".score")) == scores
  afresh = watch_opening(tab, is_paused, heard)

  tab.reload()
  tab.click("Next evening")
  heard_before_reload = Speaker.cues.size
  if not is_paused { tab.click("Play") }
  expect afresh == watch_opening(tab, is_paused, heard_before_reload)
}

test "Start again keeps the railway, the tune and the pause, and isn't a step of Undo" {
  tab = lay_nells_line()
  tab.click("Pause")
  play_until(tab, "7:24")
  expect activities(tab) == ["Playing", "Soloing"]
  expect billing(tab, 1).starts_with("The fiddler plays 7:16")
  tab.click("Start again")
  expect clock(tab) == "7:00" and tab.has_text(css("#tune-title"), "Branch Line Blues")
  expect tab.is_visible("Play") and not tab.is_visible("Undo brings your railway back.")
  expect billing(tab, 1) == "The fiddler plays 7:12 to 8:04, 8:44 to 9:24, 10:04 to 10:44"
  tab.click("Undo")
  expect halts(tab) == ["Bowfield", "no line"] and tab.is_disabled("Undo")
}

test "a muted band stays muted when it starts afresh, and one that hasn't started stays still" {
  tab = open_tab("/")
  tab.click("Mute")
  give(tab, each("Clear the board", "Lay the sample railway", "Start again"))
  expect tab.is_visible("Listen in")
  tab.click("Play")
  wait(1200ms)
  expect clock(tab) == "7:02" and Speaker.beats == []
}

test "clearing the board in another tab leaves this tab's evening going" {
  tab = open_tab("/")
  tab.set_frame_rate(1)
  tab.click("Hear a full railway")
  wait(10200ms)
  choose(open_tab("/"), "Clear the board")
  expect tenants(tab) == [] and clock(tab) == "7:20"
}

test "Next evening goes round the four tunes without starting the band, and a reload goes back" {
  tab = open_tab("/")
  for tune in [
    "Minor Delays",
    "The Slow Train Home",
    "Signal Box Stomp",
    "Branch Line Blues",
    "Minor Delays",
  ] {
    tab.click("Next evening")
    expect tab.has_text(css("#tune-title"), tune) and clock(tab) == "7:00"
    expect tab.is_visible("Listen in")
  }

  tab.reload()
  expect tab.has_text(css("#tune-title"), "Branch Line Blues")
}

test "each evening is followed by another, with a new tune" {
  set_time_limit(120s)
  tab = open_tab("/")
  tab.set_frame_rate(1)
  tab.click("Play")
  wait(121s)
  expect tab.texts(css(".lineup")) == ["Bass alone. Walter plays everyone goodnight."]
  wait(1200ms)
  expect tab.has_text(css("#tune-title"), "Minor Delays") and clock(tab) == "7:00"
  wait(5s)
  tab.click("Next evening")
  expect tab.has_text(css("#tune-title"), "The Slow Train Home") and clock(tab) == "7:00"
}
