// The board stays still under the mouse, and a click builds where the preview was.
import test_tabs { BrowserTab, css, open_tab, wait }
import ./board/geometry { on_square }
import ./helpers/shown { halts }
import ./helpers/steps { load_plan, open_touch_screen, point, point_exactly, use_tool }
import ./rules/grid { Cell }

with test_tabs

const tools: List<Text> = ["Track", "Halt", "Cottage", "Lift", "Timetable"]

test "at 1024 by 768, a click at the foot of a square builds the fiddler's cottage that it showed" {
  tab = open_tab("/")
  tab.resize(1024, 768)
  tab.click("Cottage")
  point_exactly(tab, 2.5, 6.9)
  expect tab.is_visible("A fiddler would live here.")
  tab.pointer_down()
  tab.pointer_up()
  expect tab.count(css(".cottage.fiddle[transform='{on_square(Cell(2, 6))}']")) == 1
  expect tab.count(css(".cottage")) == 2
}

fn expect_still_board(tab: BrowserTab) {
  board = tab.bounding_box(css("#board"))
  for tool in tools {
    tab.click(tool)
    expect tab.bounding_box(css("#board")) == board
    for row in [3, 4] {
      point(tab, 13, row)
      expect tab.bounding_box(css("#board")) == board
    }
  }
}

test "in windows about 1024 pixels wide, neither the tools nor the mouse move the board" {
  (width, height) = each((1024, 768), (1060, 768), (1024, 600))
  tab = open_tab("/")
  tab.resize(width, height)
  expect_still_board(tab)
}

test "at any width, neither the tools nor the mouse move the board, and the advice fits" {
  set_time_limit(120s)
  (has_touch_screen, height) = each((false, 600), (false, 900), (true, 900))
  tab = if has_touch_screen { open_touch_screen(480, height) } else { open_tab("/") }
  for width in [480, 560, 700, 701, 740, 800, 900, 1020, 1021, 1040, 1080, 1120, 1200, 1400] {
    // Slide is hidden in a wide window, but only once another tool has been chosen.
    tab.resize(480, height)
    tab.click("Slide")
    tab.resize(width, height)
    point(tab, 2, 4)
    board = tab.bounding_box(css("#board"))
    for key in ["1", "2", "4", "5", "3"] {
      tab.press(key)
      expect tab.bounding_box(css("#board")) == board
      expect tab.bounding_box(css(".advice p")).height
        <= tab.bounding_box(css(".advice")).height + 1.0
    }

    point(tab, 1, 4)
    expect tab.is_visible("A fiddler would live here.")
    expect tab.bounding_box(css("#board")) == board
  }
}

test "whatever moves the board under a resting mouse, a click builds where the preview is" {
  tab = open_tab("/")
  tab.resize(690, 600)

  // On a narrow screen, the stage grows once it has no need of room for Pearl.
  load_plan(tab, ["", "", ".l"])
  use_tool(tab, "Lift", 1, 2)
  tab.click("Pause")
  tab.click("Halt")
  point_exactly(tab, 15.7, 4.1)
  before = tab.bounding_box(css("#board"))
  match each("the wheel", "the window", "the stage") {
    "the wheel" => tab.scroll_by(css("#board"), 0.0, 40.0)
    "the window" => tab.resize(660, 600)
    else => tab.press("p")
  }

  wait(2500ms)
  expect tab.bounding_box(css("#board")) != before
  previewed = tab.attribute(css("#cursor"), "transform")
  tab.pointer_down()
  tab.pointer_up()
  expect tab.attribute(css(".halt"), "transform") == previewed
}

test "a click builds under the mouse, though the keyboard has moved the preview" {
  tab = open_tab("/")
  tab.click("Halt")
  tab.focus(css("#board"))
  point(tab, 11, 1)
  for _ in 0..2 { tab.press("down") }
  expect tab.attribute(css("#cursor"), "transform") == on_square(Cell(11, 3))
  tab.pointer_down()
  tab.pointer_up()
  expect halts(tab) == ["Bowfield", "no line", "Uptempo", "no line"]
  expect tab.attribute(css(".halt.livery-1"), "transform") == on_square(Cell(11, 1))
}
