// The players and the trains on the stage.
import test_tabs { BrowserTab, css, open_tab, wait }
import ./helpers/steps { drag, load_plan, use_tool }
import ./rules/plans

with test_tabs

test "a fiddler walks on, takes the spotlight in her turn, and goes with her train" {
  tab = open_tab("/")
  tab.set_frame_rate(2)
  drag(tab, [(4, 5), (7, 5)])
  wait(5800ms)
  expect tab.texts(css(".performer")) == ["Walter"]
  expect tab.count(css(".arrival.livery-0 .rider.fiddle")) == 1
  wait(1s)
  expect tab.texts(css(".performer.fiddle")) == ["Nell"]
    and tab.texts(css(".soloist")) == ["Walter"]
  wait(1500ms)
  expect tab.texts(css(".soloist")) == ["Nell"]

  // It's sixteen minutes past seven.
  expect tab.attribute(css(".hour.hand"), "transform") == "rotate(218)"
  expect tab.attribute(css(".minute.hand"), "transform") == "rotate(96)"
  wait(25s)
  expect tab.texts(css(".performer")) == ["Walter"] and tab.count(css(".passenger")) == 1
}

// Nell is playing at 7:18, and the bar ends at 7:20.
test "a musician whose cottage is lifted finishes the bar, and then walks off" {
  tab = open_tab("/")
  tab.set_frame_rate(4)
  drag(tab, [(4, 5), (7, 5)])
  wait(9s)
  use_tool(tab, "Lift", 2, 4)
  wait(1600ms)
  expect tab.texts(css(".performer")) == ["Walter", "Nell"]
  wait(700ms)
  expect tab.texts(css(".performer")) == ["Walter"]
}

// How far the nose of a train from the west has come onto the stage. Its platform is at 290.
fn pulled_in(tab: BrowserTab, halt: Int) -> F64 {
  train = css(".arrival.livery-{halt}")
  if tab.count(train) == 0 { return 0.0 }
  transform = tab.attribute(train, "transform") else panic("the train has no position")
  transform.replace("translate(", "").cut(' ').0.to_float() else panic("that's another form")
}

// It's a square and a half from the platform at 7:07.
test "a train with a line to itself pulls in from the side of the stage" {
  tab = open_tab("/")
  tab.set_frame_rate(4)
  load_plan(tab, plans.one_village)
  tab.click("Play")
  wait(3600ms)
  expect 0.0 < pulled_in(tab, 0) < 200.0
}

const shortest_line: List<Text> = ["", "", "", "", ".....a", "......A="]

const points_at_the_platform: List<Text> = [
  "", "", "", "", "..a", "...A====", ".......=", ".......=B", "......b",
]

test "on the stage, trains neither jump nor share a platform's track" {
  set_time_limit(120s)
  tab = open_tab("/")
  tab.set_frame_rate(8)
  load_plan(tab, each(points_at_the_platform, shortest_line, plans.one_village))

  // With no sound, the test can stay in the simulated browser, which is much faster.
  tab.click("Mute")
  tab.click("Play")
  var before = [0.0, 0.0], furthest = 0.0
  for _ in 0..100 {
    wait(125ms)
    now = [pulled_in(tab, 0), pulled_in(tab, 1)]
    expect tab.count(css(".arrival")) <= 1
    for halt in 0..2 { expect (now[halt] - before[halt]).abs() < 40.0 }
    before = now
    furthest = max(furthest, now[0])
  }

  expect furthest == 290.0
}
