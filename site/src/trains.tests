// The trains and the signals on the board.
import test_tabs { BrowserTab, css, open_tab, wait }
import ./helpers/steps { drag, load_plan, square_width }
import ./rules/plans

with test_tabs

// The column that the middle of the only engine is over.
fn engine_column(tab: BrowserTab) -> F64 {
  transform = tab.attribute(css(".engine"), "transform") else panic("there's no engine")
  (x, _) = transform.replace("translate(", "").cut(' ')
  ((x.to_float() else panic("the transform has another form")) / 60.0).floor()
}

test "a joined halt gets a train, which carries its fiddler a square a second" {
  tab = open_tab("/")
  tab.set_frame_rate(4)
  expect tab.count(css(".train")) == 0
  drag(tab, [(4, 5), (7, 5)])
  expect engine_column(tab) == 3.0

  // The train sets out on the next half bar.
  wait(3s)
  expect engine_column(tab) == 5.0 and tab.count(css(".passenger.fiddle")) == 1
  tab.click("Pause")
  wait(10s)
  expect engine_column(tab) == 5.0
  tab.click("Play")
  wait(3500ms)
  expect engine_column(tab) == 8.0 and tab.count(css(".passenger")) == 0
}

// The first and last columns that any part of the only train is over, leaving out its steam.
fn columns_covered(tab: BrowserTab) -> (F64, F64) {
  board = tab.bounding_box(css("#board"))
  (coach, engine) = (tab.bounding_box(css(".coach")), tab.bounding_box(css(".engine rect.frame")))
  side = square_width(tab)
  (((coach.x - board.x) / side).floor(), ((engine.x + engine.width - board.x) / side).floor())
}

// The train stands at the platform from 7:10 until 7:14.
test "all of a train is drawn on the squares that it occupies, going out and coming home" {
  set_time_limit(120s)
  tab = open_tab("/")
  tab.set_frame_rate(4)
  load_plan(tab, plans.one_village)
  expect columns_covered(tab) == (3.0, 3.0)
  tab.click("Play")
  wait(600ms)
  (out, home) = ([(3, 4), (4, 5), (5, 6), (6, 7), (7, 8)], [(7, 8), (6, 7), (5, 6), (4, 5), (3, 4)])
  for (first, last) in out[..] + [(8, 8), (8, 8)] + home + [(3, 3)] {
    expect columns_covered(tab) == (F64(first), F64(last))
    wait(1s)
  }
}

// Nell's train holds the shared track until 7:20, so Otis's waits just south of the points.
test "a train waits at a red signal, which clears once the shared line is free" {
  tab = open_tab("/")
  tab.set_frame_rate(2)
  load_plan(tab, plans.shared_line)
  tab.click("Play")
  wait(7600ms)
  expect tab.count(css(".signal")) == 2 and tab.count(css(".signal.clear")) == 0
  expect tab.attribute(css(".livery-1 .engine"), "transform") == "translate(390 374.4) rotate(-90)"
  expect tab.texts(css(".horn .activity")) == ["At a signal"]
  expect tab.count(css(".livery-1 .passenger.horn")) == 1 and tab.count(css(".passenger")) == 1
  wait(2600ms)
  expect tab.count(css(".signal.clear")) == 1
    and tab.texts(css(".horn .activity")) == ["On the way"]
}

// The train reaches the junction at 7:18, and is home again at 7:40.
test "a halt turns to face a short cut only once its train is home" {
  tab = open_tab("/")
  tab.set_frame_rate(1)
  load_plan(tab, plans.long_way_round)
  tab.click("Play")
  wait(7600ms)
  drag(tab, [(4, 5)])
  expect tab.texts(css(".fiddle .activity")) == ["On the way"] and engine_column(tab) == 7.0

  wait(12s)
  expect halt_exit(tab) == "south"
  wait(1s)
  expect halt_exit(tab) == "east"
}

// The side on which the rails of Nell's halt are drawn running out.
fn halt_exit(tab: BrowserTab) -> Text {
  path = tab.attribute(css(".sleepers"), "d") else panic("there's no track")
  exits = [("south", "M210 360L210 308"), ("east", "M240 330L188 330")]
  exits.filter(exit => path.contains(exit.1)).map(exit => exit.0).join(" ")
}
