// Clear the board, Lay the sample railway and Hear a full railway start the evening again.
import test_tabs { BrowserTab, css, open_tab, wait }
import ./sound { Listener }
import ./state/speaker { Speaker }
import ./steps { choose, drag, use_tool }

with test_tabs, Speaker = Listener {}

fn clock(tab: BrowserTab) -> Text { tab.texts(css(".time")).join("") }

fn activities(tab: BrowserTab) -> List<Text> { tab.texts(css(".activity")) }

fn billing(tab: BrowserTab, row: Int) -> Text {
  tab.name_of(css(".bill li:nth-child({row + 1}) svg"))
}

fn pause_while_nell_plays() -> BrowserTab {
  tab = open_tab("/")
  tab.set_frame_rate(1)
  drag(tab, [(4, 5), (7, 5)])
  wait(12200ms)
  tab.click("Pause")
  expect clock(tab) == "7:24" and activities(tab) == ["Playing", "Soloing"]
  tab
}

test "a cottage on a cleared board has its tenant at home" {
  set_time_limit(120s)
  tab = pause_while_nell_plays()
  choose(tab, "Clear the board")
  use_tool(tab, "Cottage", 17, 9)
  expect activities(tab) == ["Soloing", "No halt"] and billing(tab, 1) == "The fiddler isn't coming"
  expect clock(tab) == "7:00" and tab.has_text(css("#tune-title"), "Branch Line Blues")
  expect tab.is_visible("Play")

  already_heard = Speaker.cues.size
  tab.click("Play")
  wait(121s)
  expect tab.texts(css(".lineup")) == ["Bass alone. Walter plays everyone goodnight."]
  expect Set.of(Speaker.cues[already_heard..].map(cue => cue.player.name())) == Set.of(["Walter"])
}

test "lifting a cottage and undoing that leaves its tenant playing" {
  tab = pause_while_nell_plays()
  use_tool(tab, "Lift", 2, 4)
  tab.click("Undo")
  already_heard = Speaker.cues.size
  tab.click("Play")
  wait(4s)
  expect clock(tab) == "7:32" and activities(tab) == ["Soloing", "Playing"]
  expect Speaker.cues[already_heard..].any(cue => cue.player.name() == "Nell")
}

fn expect_the_samples_opening(tab: BrowserTab) {
  expect clock(tab) == "7:00" and tab.is_visible("Pause")
  expect tab.texts(css(".performer")) == ["Walter"]
  expect billing(tab, 1) == "The fiddler plays 7:12 to 7:52, 8:52 to 9:32, 10:12 to 11:16"
  expect billing(tab, 7).ends_with(" plays 7:36 to 8:36, 9:28 to 10:28")
}

test "the sample starts the evening again while the band plays on, and Undo doesn't" {
  tab = open_tab("/")
  tab.set_frame_rate(1)
  steps.make_my_railway(tab)
  wait(30200ms)
  expect clock(tab) == "8:00"
  choose(tab, "Lay the sample railway")
  expect_the_samples_opening(tab)
  wait(10200ms)
  expect clock(tab) == "7:20"
  tab.click("Undo")
  expect clock(tab) == "7:20" and steps.tenants(tab) == ["Nell", "Otis"]
  tab.click("Redo")
  expect clock(tab) == "7:20" and steps.tenants(tab).size == 7
}

test "Hear a full railway gives the sample's evening from its start" {
  tab = open_tab("/")
  tab.click("Hear a full railway")
  expect_the_samples_opening(tab)
}
