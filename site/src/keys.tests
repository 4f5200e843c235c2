import test_tabs { css, open_tab, role }
import ./steps { halts }

with test_tabs

test "a line can be laid, lifted and brought back from the keyboard" {
  tab = open_tab("/")
  tab.focus(css("#board"))
  for key in ["left", "enter", "shift+left", "shift+left"] { tab.press(key) }
  expect halts(tab) == ["Bowfield"] and tab.is_visible("Pause")
  for key in ["4", "space", "p"] { tab.press(key) }
  expect halts(tab) == ["Bowfield", "no line"] and tab.is_visible("Play")
  tab.press("ctrl+z")
  expect halts(tab) == ["Bowfield"]
}

test "the cursor stops at the edge of the board" {
  tab = open_tab("/")
  tab.focus(css("#board"))
  for _ in 0..8 { tab.press("up") }
  expect tab.attribute(css(".cursor"), "transform") == "translate(570 30)"
}

test "in a narrow window, the keyboard can bring the east of the valley into view" {
  tab = open_tab("/")
  tab.resize(500, 800)
  tab.focus(css("#board"))
  for _ in 0..8 { tab.press("right") }
  cursor = tab.bounding_box(css(".cursor"))
  expect cursor.x + cursor.width < 500.0
}

test "the help opens and closes" {
  tab = open_tab("/")
  tab.click("Help")
  expect tab.has_text(role(:dialog), "Play or pause")
  tab.click("All aboard")
  expect tab.count(role(:dialog)) == 0
}
