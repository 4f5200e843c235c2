import test_tabs { css, open_tab }
import ./helpers/shown { halts, tenants }
import ./helpers/steps { choose, drag, point, use_tool }

with test_tabs

test "Undo takes back a whole stroke, and a refused piece isn't a step" {
  tab = open_tab("/")
  drag(tab, [(4, 5), (6, 5), (7, 5)])
  use_tool(tab, "Halt", 0, 0)
  tab.click("Undo")
  expect halts(tab) == ["Bowfield", "no line"] and tab.is_disabled("Undo")
  tab.click("Redo")
  expect halts(tab) == ["Bowfield"] and tab.is_disabled("Redo")
}

test "the sample railway and an empty board can each be undone" {
  tab = open_tab("/")
  choose(tab, "Lay the sample railway")
  expect tenants(tab) == ["Nell", "Otis", "Ida", "Joss", "Mabel", "Kofi", "Rosa"]
  expect tab.count(css(".train")) == 6
  choose(tab, "Clear the board")
  expect tenants(tab) == [] and tab.count(css(".train")) == 0
  tab.click("Undo")
  tab.click("Undo")
  tab.reload()
  expect tenants(tab) == ["Nell"]
}

test "the layout outlasts a reload" {
  tab = open_tab("/")
  drag(tab, [(4, 5), (7, 5)])
  tab.reload()
  expect halts(tab) == ["Bowfield"]
}

test "another tab's change is followed, and neither Undo nor a stroke in progress erases it" {
  tab = open_tab("/")
  drag(tab, [(11, 5)])
  point(tab, 12, 5)
  tab.pointer_down()
  tab.store(:local, "railway", `{"plan":["","","",".b.A"]}`)
  tab.pointer_up()
  expect tenants(tab) == ["Otis"] and tab.is_disabled("Undo")
}

test "a save that can't be read gives the first village" {
  tab = open_tab("/")
  tab.store(:local, "railway", "leaves on the line")
  tab.reload()
  expect tenants(tab) == ["Nell"]
}

test "a good railway whose history can't be read opens with nothing to undo" {
  history = each("null", "7", `"leaves"`, "[]", `{"earlier":[[]]}`, `{"earlier":[7],"later":[]}`)
  tab = open_tab("/")
  tab.store(:local, "railway", "\{\"plan\":[\"\",\"\",\"\",\".b.A\"],\"history\":{history}}")
  tab.reload()
  expect tenants(tab) == ["Otis"] and tab.is_disabled("Undo") and tab.is_disabled("Redo")
  choose(tab, "Clear the board")
  tab.reload()
  tab.click("Undo")
  expect tenants(tab) == ["Otis"] and tab.is_disabled("Undo")
}

test "when nothing can be saved, the page says so, and Undo still works" {
  tab = open_tab("/")
  tab.set_storage_full(true)
  choose(tab, "Lay the sample railway")
  choose(tab, "Clear the board")
  expect tab.is_visible("Your changes couldn't be saved on this device.")
  tab.click("Undo")
  expect tenants(tab).size == 7

  tab.set_storage_full(false)
  tab.click("Undo")
  tab.reload()
  expect tenants(tab) == ["Nell"]
  tab.click("Redo")
  expect tenants(tab).size == 7
}

test "Undo in the middle of a stroke takes back just that stroke, and ends it" {
  tab = open_tab("/")
  use_tool(tab, "Cottage", 1, 4)
  tab.click("Lift")
  point(tab, 2, 4)
  tab.pointer_down()
  expect tenants(tab) == ["Otis"]
  tab.press("ctrl+z")
  point(tab, 1, 4)
  tab.pointer_up()
  expect tenants(tab) == ["Nell", "Otis"]
}
