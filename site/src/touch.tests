// Fingers on the board, the Slide tool, and a toolbar that stays in view on a touch screen.
import test_tabs { BrowserTab, css, open_tab }
import ./helpers/shown { halts }
import ./helpers/steps {
  drag, finger_down_on, finger_move_to, open_touch_screen, square_width, tap_square,
}

with test_tabs

test "a second finger doesn't join in a stroke, and an interrupted stroke is taken back" {
  tab = open_touch_screen(1280, 800)
  finger_down_on(tab, 5, 5)
  finger_down_on(tab, 6, 5, finger: 2)
  finger_move_to(tab, 7, 5, finger: 2)
  expect halts(tab) == ["Bowfield", "no line"]
  finger_move_to(tab, 7, 5)
  expect halts(tab) == ["Bowfield"]
  tab.cancel_touch()
  expect halts(tab) == ["Bowfield", "no line"] and tab.is_visible("Listen in")
}

test "the page fits a phone, where a finger can slide the board without building on it" {
  tab = open_tab("/")
  tab.resize(390, 800)
  expect not tab.overflows_horizontally(css("html"))
  tab.click("Slide")
  drag(tab, [(4, 5), (7, 5)])
  expect tab.is_disabled("Undo")
  tab.click("Track")
  drag(tab, [(4, 5), (7, 5)])
  expect halts(tab) == ["Bowfield"]
}

test "a phone that's turned on its side still has Slide" {
  tab = open_touch_screen(844, 390)
  expect tab.bounding_box(css("#board")).height > 390.0 and tab.is_visible("Slide")
}

test "on any touch screen, a finger can slide to the board's far corner without building" {
  (width, height) = each((390, 500), (667, 375), (844, 390), (1180, 500))
  tab = open_touch_screen(width, height)
  tab.tap("Slide")
  for (across, up) in [(0.0, 300.0), (320.0, 0.0), (0.0, 300.0)] {
    seen = tab.bounding_box(css("#board"))
    (x, y) = (350.0 - seen.x, (F64(height) - seen.y).clamp(20.0, seen.height) - 10.0)
    tab.finger_down(css("#board"), x, y)
    top_of_screen = -tab.bounding_box(css("#board")).y
    tab.finger_move(css("#board"), x - across, max(y - up, top_of_screen + 10.0))
    tab.finger_up()
  }

  board = tab.bounding_box(css("#board"))
  expect board.x + board.width <= F64(width) and board.y + board.height <= F64(height)
  expect tab.is_disabled("Undo")
}

test "Slide can be turned off again after the window is widened" {
  tab = open_tab("/")
  tab.resize(390, 800)
  tab.click("Slide")
  tab.resize(1280, 800)
  tab.click("Slide")
  expect tab.attribute(css("button", text: "Track"), "aria-pressed") == "true"
  expect not tab.is_visible("Slide")
}

test "a tap with Slide builds nothing, but starts the band unless Timetable was chosen before" {
  is_timetable_chosen = each(false, true)
  tab = open_touch_screen(390, 800)
  if is_timetable_chosen { tab.tap("Timetable") }
  tab.tap("Slide")
  tap_square(tab, 3, 5)
  expect tab.is_visible(if is_timetable_chosen { "Play" } else { "Pause" })
  expect tab.is_disabled("Undo") and tab.count(css("#timetable")) == 0
}

const controls: List<Text> = ["Track", "Halt", "Cottage", "Lift", "Timetable", "Slide", "Undo"]

fn top_of_row(tab: BrowserTab, row: Int) -> F64 {
  tab.bounding_box(css("#board")).y + F64(row) * square_width(tab)
}

fn scroll_row_to_foot(tab: BrowserTab, row: Int, height: Int) {
  tab.scroll_by(css("html"), 0.0, top_of_row(tab, row + 1) - F64(height))
  expect top_of_row(tab, row + 1) < F64(height) + 1.0
}

fn expect_controls_in_view(tab: BrowserTab, width: Int, height: Int) {
  for control in controls {
    box = tab.bounding_box(control)
    expect 0.0 <= box.y and box.y + box.height <= F64(height)
    expect 0.0 <= box.x and box.x + box.width <= F64(width)
  }
}

test "a phone on its side shows the tools with the bottom row, and with the top one" {
  set_time_limit(120s)
  (width, height) = each((844, 390), (667, 375))
  tab = open_touch_screen(width, height)
  tab.set_frame_rate(1)
  scroll_row_to_foot(tab, 10, height)
  expect_controls_in_view(tab, width, height)

  // A test's tap scrolls to a control that it can't reach, so the board mustn't have moved.
  board = tab.bounding_box(css("#board"))
  tap_square(tab, 9, 10)
  for control in controls { tab.tap(control) }
  expect tab.bounding_box(css("#board")) == board and tab.is_disabled("Undo")

  finger_down_on(tab, 9, 7)
  finger_move_to(tab, 9, 10)
  tab.finger_up()
  expect tab.bounding_box(css("#board")).y > board.y + 50.0 and tab.is_disabled("Undo")

  scroll_row_to_foot(tab, 6, height)
  tab.tap("Track")
  tap_square(tab, 5, 0)
  expect tab.is_enabled("Undo") and top_of_row(tab, 0) > 0.0
  expect_controls_in_view(tab, width, height)
}

test "on any touch screen, the tools are in view wherever there's a row to build on" {
  set_time_limit(120s)
  (width, height) = each((320, 480), (568, 320), (667, 375), (844, 390), (932, 430), (1180, 500))
  tab = open_touch_screen(width, height)
  tab.set_frame_rate(1)
  tab.tap("Cottage")
  expect tab.bounding_box(css(".advice p")).height <= tab.bounding_box(css(".advice")).height + 1.0
  tab.scroll_by(css("html"), 0.0, -1000.0)

  row_height = square_width(tab)
  var rows_seen = Set<Int>()
  for _ in 0..40 {
    (board, toolbar) = (tab.bounding_box(css("#board")), tab.bounding_box(css(".toolbar")))
    (top, foot) = (max(toolbar.y + toolbar.height, 0.0), F64(height))
    for row in 0..11 {
      y = board.y + F64(row) * row_height
      if top <= y and y + row_height <= foot + 1.0 { rows_seen.add(row) }
    }

    if board.y < foot and board.y + board.height > top {
      expect toolbar.y >= 0.0 and toolbar.height < foot / 3.0
    }

    tab.scroll_by(css("html"), 0.0, 30.0)
  }

  expect rows_seen.size == 11
}

test "on a touch screen with a keyboard, the cursor never goes under the tools" {
  set_time_limit(120s)
  (width, height) = each((568, 320), (844, 390))
  tab = open_touch_screen(width, height)
  tab.set_frame_rate(1)
  tab.focus(css("#board"))
  for key in List.filled(4, "down") + List.filled(10, "up") {
    tab.press(key)
    (cursor, toolbar) = (tab.bounding_box(css(".cursor")), tab.bounding_box(css(".toolbar")))
    expect toolbar.y + toolbar.height <= cursor.y and cursor.y + cursor.height < F64(height) + 1.0
  }
}
