// The board stays still under the mouse, and a click builds where the preview was.
import test_tabs { BrowserTab, css, open_tab }
import ./board/geometry { on_square }
import ./rules/grid { Cell }
import ./steps { point }

with test_tabs

const tools: List<Text> = ["Track", "Halt", "Cottage", "Lift", "Timetable"]

test "at 1024 by 768, a click at the foot of a square builds the fiddler's cottage that it showed" {
  tab = open_tab("/")
  tab.resize(1024, 768)
  tab.click("Cottage")
  side = tab.bounding_box(css("#board")).width / 19.0
  tab.point_at(css("#board"), 2.5 * side, 6.9 * side)
  expect tab.is_visible("A fiddler would live here.")
  tab.pointer_down()
  tab.pointer_up()
  expect tab.count(css(".cottage.fiddle[transform='{on_square(Cell(2, 6))}']")) == 1
  expect tab.count(css(".cottage")) == 2
}

fn expect_still_board(tab: BrowserTab) {
  board = tab.bounding_box(css("#board"))
  for tool in tools {
    tab.click(tool)
    expect tab.bounding_box(css("#board")) == board
    for row in [3, 4] {
      point(tab, 13, row)
      expect tab.bounding_box(css("#board")) == board
    }
  }
}

test "in the ticket's three windows, neither the tools nor the mouse move the board" {
  (width, height) = each((1024, 768), (1060, 768), (1024, 600))
  tab = open_tab("/")
  tab.resize(width, height)
  expect_still_board(tab)
}
