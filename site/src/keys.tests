// Working the board from the keyboard.
import test_tabs { css, open_tab }
import ./board/geometry { on_square }
import ./helpers/shown { halts }
import ./helpers/steps { point }
import ./rules/grid { Cell, Side }

with test_tabs

test "a line can be laid, lifted and brought back from the keyboard" {
  tab = open_tab("/")
  tab.focus(css("#board"))
  for key in ["left", "enter", "shift+left", "shift+left"] { tab.press(key) }
  expect halts(tab) == ["Bowfield"] and tab.is_visible("Pause")
  for key in ["4", "space", "p"] { tab.press(key) }
  expect halts(tab) == ["Bowfield", "no line"] and tab.is_visible("Play")
  tab.press("ctrl+z")
  expect halts(tab) == ["Bowfield"]
}

test "the cursor stops at the edge of the board" {
  tab = open_tab("/")
  tab.focus(css("#board"))
  for _ in 0..8 { tab.press("up") }
  expect tab.attribute(css(".cursor"), "transform") == "translate(570 30)"
}

test "in a narrow window, the keyboard can bring the east of the valley into view" {
  tab = open_tab("/")
  tab.resize(500, 800)
  tab.focus(css("#board"))
  for _ in 0..8 { tab.press("right") }
  cursor = tab.bounding_box(css(".cursor"))
  expect cursor.x + cursor.width < 500.0
}

test "wherever the arrows take the cursor it can be seen, in any window" {
  set_time_limit(120s)
  (width, height) = each((390, 800), (640, 360), (844, 390), (1280, 500))
  tab = open_tab("/")
  tab.resize(width, height)
  tab.focus(css("#board"))

  // A mouse that's been left on the board mustn't take the cursor as the board scrolls under it.
  point(tab, 1, 1)
  var square = Cell(1, 1)
  for (key, side, presses) in [
    ("right", Side.east, 17),
    ("down", Side.south, 9),
    ("left", Side.west, 18),
    ("up", Side.north, 10),
  ] {
    for _ in 0..presses {
      tab.press(key)
      square = square.beside(side)
      expect tab.attribute(css(".cursor"), "transform") == on_square(square)

      // Scrolling stops on a whole pixel.
      (cursor, frame) = (tab.bounding_box(css(".cursor")), tab.bounding_box(css(".baseboard")))
      expect frame.x < cursor.x and cursor.x + cursor.width < frame.x + frame.width
      expect -1.0 < cursor.y and cursor.y + cursor.height < F64(height) + 1.0
    }
  }
}

test "with Slide on, Enter builds nothing, but starts the band unless Timetable was chosen before" {
  (key, button) = each(("1", "Pause"), ("5", "Play"))
  tab = open_tab("/")
  tab.resize(390, 800)
  tab.press(key)
  tab.click("Slide")
  for step in ["left", "enter"] { tab.press_in(css("#board"), step) }
  expect tab.is_visible(button) and tab.is_disabled("Undo")
}
