// The tools stay in view on a touch screen, wherever the page is scrolled to.
import test_tabs { BrowserTab, css, open_blank_tab }

with test_tabs

const controls: List<Text> = ["Track", "Halt", "Cottage", "Lift", "Timetable", "Slide", "Undo"]

fn open_phone(width: Int, height: Int) -> BrowserTab {
  tab = open_blank_tab()
  tab.add_touch_screen()
  tab.visit("/")
  tab.resize(width, height)
  tab.set_frame_rate(1)
  tab
}

fn side(tab: BrowserTab) -> F64 { tab.bounding_box(css("#board")).width / 19.0 }

fn top_of_row(tab: BrowserTab, row: Int) -> F64 {
  tab.bounding_box(css("#board")).y + F64(row) * side(tab)
}

fn scroll_row_to_foot(tab: BrowserTab, row: Int, height: Int) {
  tab.scroll_by(css("html"), 0.0, top_of_row(tab, row + 1) - F64(height))
  expect top_of_row(tab, row + 1) < F64(height) + 1.0
}

fn expect_controls_in_view(tab: BrowserTab, width: Int, height: Int) {
  for control in controls {
    box = tab.bounding_box(control)
    expect 0.0 <= box.y and box.y + box.height <= F64(height)
    expect 0.0 <= box.x and box.x + box.width <= F64(width)
  }
}

fn tap_square(tab: BrowserTab, column: Int, row: Int) {
  tab.finger_down(css("#board"), (F64(column) + 0.5) * side(tab), (F64(row) + 0.5) * side(tab))
  tab.finger_up()
}

test "a phone on its side shows the tools with the bottom row, and with the top one" {
  set_time_limit(120s)
  (width, height) = each((844, 390), (667, 375))
  tab = open_phone(width, height)
  scroll_row_to_foot(tab, 10, height)
  expect_controls_in_view(tab, width, height)

  // A test's tap scrolls to a control that it can't reach, so the board mustn't have moved.
  board = tab.bounding_box(css("#board"))
  tap_square(tab, 9, 10)
  for control in controls { tab.tap(control) }
  expect tab.bounding_box(css("#board")) == board and tab.is_disabled("Undo")

  tab.finger_down(css("#board"), 9.5 * side(tab), 7.5 * side(tab))
  tab.finger_move(css("#board"), 9.5 * side(tab), 10.5 * side(tab))
  tab.finger_up()
  expect tab.bounding_box(css("#board")).y > board.y + 50.0 and tab.is_disabled("Undo")

  scroll_row_to_foot(tab, 3, height)
  tab.tap("Track")
  tap_square(tab, 5, 0)
  expect tab.is_enabled("Undo") and top_of_row(tab, 0) > 0.0
  expect_controls_in_view(tab, width, height)
}
