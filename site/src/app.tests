import test_tabs { css, open_tab }
import ./helpers/shown { halts }
import ./helpers/steps { drag, open_touch_screen }

with test_tabs

test "the page opens on one village, which has no line yet" {
  tab = open_tab("/")
  expect tab.texts(css(".halt-name text")) == ["Bowfield", "no line"]
  expect tab.texts(css(".tenant-name text")) == ["Nell"]
  expect tab.attribute(css(".cottage.fiddle"), "transform") == "translate(150 270)"
}

test "the first screen says where to drag, and offers a finished railway" {
  tab = open_tab("/")
  expect tab.is_visible("Drag here to lay track") and tab.is_visible("Listen in")
  tab.click("Hear a full railway")
  expect tab.count(css(".train")) == 6 and tab.is_visible("Pause")
  expect not tab.is_visible("Drag here to lay track") and not tab.is_visible("Listen in")

  // Someone who comes back isn't tempted to replace what they've built.
  tab.reload()
  expect tab.is_visible("Listen in") and not tab.is_visible("Hear a full railway")
}

test "the page fits a phone, where a finger can slide the board without building on it" {
  tab = open_tab("/")
  tab.resize(390, 800)
  expect not tab.overflows_horizontally(css("html"))
  tab.click("Slide")
  drag(tab, [(4, 5), (7, 5)])
  expect tab.is_disabled("Undo")
  tab.click("Track")
  drag(tab, [(4, 5), (7, 5)])
  expect halts(tab) == ["Bowfield"]
}

test "a phone that's turned on its side still has Slide" {
  tab = open_touch_screen(844, 390)
  expect tab.bounding_box(css("#board")).height > 390.0 and tab.is_visible("Slide")
}

test "on any touch screen, a finger can slide to the board's far corner without building" {
  (width, height) = each((390, 500), (667, 375), (844, 390), (1180, 500))
  tab = open_touch_screen(width, height)
  tab.tap("Slide")
  for (across, up) in [(0.0, 300.0), (320.0, 0.0), (0.0, 300.0)] {
    seen = tab.bounding_box(css("#board"))
    (x, y) = (350.0 - seen.x, (F64(height) - seen.y).clamp(20.0, seen.height) - 10.0)
    tab.finger_down(css("#board"), x, y)
    top_of_screen = -tab.bounding_box(css("#board")).y
    tab.finger_move(css("#board"), x - across, max(y - up, top_of_screen + 10.0))
    tab.finger_up()
  }

  board = tab.bounding_box(css("#board"))
  expect board.x + board.width <= F64(width) and board.y + board.height <= F64(height)
  expect tab.is_disabled("Undo")
}

test "Slide can be turned off again after the window is widened" {
  tab = open_tab("/")
  tab.resize(390, 800)
  tab.click("Slide")
  tab.resize(1280, 800)
  tab.click("Slide")
  expect tab.attribute(css("button", text: "Track"), "aria-pressed") == "true"
  expect not tab.is_visible("Slide")
}

test "nothing that's done at random to a running railway breaks the page" {
  set_time_limit(120s)
  tab = open_tab("/")
  tab.set_frame_rate(1)
  tab.click("Hear a full railway")
  tab.run_random_steps(60)
}
