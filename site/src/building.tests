// Laying, building and lifting with a mouse.
import test_tabs { css, open_tab }
import ./helpers/shown { halts, tenants }
import ./helpers/steps { choose, drag, point, use_tool }

with test_tabs

test "one quick drag from the halt into the junction joins them, with no complaint" {
  tab = open_tab("/")
  drag(tab, [(3, 5), (8, 5)])
  expect halts(tab) == ["Bowfield"] and tab.count(css(".toast")) == 0
  expect (tab.attribute(css(".ballast"), "d") else "").contains("M360 330L420 330")
  use_tool(tab, "Lift", 6, 5)
  expect halts(tab) == ["Bowfield", "no line"]
  expect not (tab.attribute(css(".ballast"), "d") else "").contains("M360 330L420 330")
}

test "a cottage gets the tenant that was promised, who then needs a halt" {
  tab = open_tab("/")
  tab.click("Cottage")
  point(tab, 16, 6)
  expect tab.is_visible("A horn player would live here.")
  drag(tab, [(16, 6)])
  expect tab.attribute(css(".cottage.horn"), "transform") == "translate(990 390)"
  expect tenants(tab) == ["Nell", "Otis", "no halt"]
  use_tool(tab, "Halt", 15, 5)
  expect tenants(tab) == ["Nell", "Otis"]
}

test "a refused piece is explained, and changes nothing" {
  tab = open_tab("/")
  use_tool(tab, "Cottage", 11, 1)
  expect tab.is_visible("Musicians only settle beside woods, water or hills.")
  use_tool(tab, "Halt", 2, 4)
  expect tab.is_visible("Something is already there. Lift it first.")
  expect tenants(tab) == ["Nell"] and tab.count(css(".halt")) == 1
}

test "a ninth halt is refused, and isn't a step of Undo" {
  tab = open_tab("/")
  choose(tab, "Lay the sample railway")
  tab.click("Halt")
  for square in [(11, 1), (11, 3), (12, 3)] { drag(tab, [square]) }
  expect tab.is_visible("All eight halts are in use. Lift one to move it.")
  expect halts(tab)[6..] == ["Quaverly", "Longrest"]
  expect tab.attribute(css(".halt.livery-6"), "transform") == "translate(690 90)"
  expect tab.attribute(css(".halt.livery-7"), "transform") == "translate(690 210)"
  tab.click("Undo")
  expect halts(tab)[6..] == ["Quaverly"]
}

test "dragging a building puts down just one, where it's let go" {
  tab = open_tab("/")
  tab.click("Halt")
  drag(tab, [(11, 1), (12, 1), (12, 2)])
  expect tab.count(css(".halt")) == 2
  expect tab.attribute(css(".halt.livery-1"), "transform") == "translate(750 150)"
}

test "a right click neither builds nor starts the band, and a left click does both" {
  tab = open_tab("/")
  point(tab, 6, 2)
  tab.right_click(css("#board"))
  expect tab.is_disabled("Undo") and tab.is_visible("Play")
  expect tab.is_visible("Hear a full railway")
  drag(tab, [(6, 2)])
  expect tab.is_enabled("Undo") and tab.is_visible("Pause")
  expect not tab.is_visible("Hear a full railway")
}
