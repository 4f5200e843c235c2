// Undo and Redo in one tab, before and after a reload.
import test_tabs { css, open_tab }
import ./helpers/listener { Listener }
import ./helpers/shown { billing, halts, rails, tenants }
import ./helpers/steps {
  bowfields_settings, choose, drag, make_my_railway, open_bowfields_card, point, use_tool,
}
import ./state/speaker { Speaker }

with test_tabs

test "Undo takes back a whole stroke, and a refused piece isn't a step" {
  tab = open_tab("/")
  drag(tab, [(4, 5), (6, 5), (7, 5)])
  use_tool(tab, "Halt", 0, 0)
  tab.click("Undo")
  expect halts(tab) == ["Bowfield", "no line"] and tab.is_disabled("Undo")
  tab.click("Redo")
  expect halts(tab) == ["Bowfield"] and tab.is_disabled("Redo")
}

test "Undo in the middle of a stroke takes back just that stroke, and ends it" {
  tab = open_tab("/")
  use_tool(tab, "Cottage", 1, 4)
  tab.click("Lift")
  point(tab, 2, 4)
  tab.pointer_down()
  expect tenants(tab) == ["Otis"]
  tab.press("ctrl+z")
  point(tab, 1, 4)
  tab.pointer_up()
  expect tenants(tab) == ["Nell", "Otis"]
}

test "a halt that's lifted by a stroke that's taken back keeps its timetable" {
  tab = open_bowfields_card()
  tab.type("First train", "8:00")
  late_bill = billing(tab, 1)
  tab.click("Lift")
  point(tab, 3, 5)
  tab.pointer_down()
  expect halts(tab) == []
  tab.press("ctrl+z")
  tab.pointer_up()
  expect bowfields_settings(tab)[0] == "8:00" and billing(tab, 1) == late_bill
}

test "the sample railway and an empty board can each be undone" {
  tab = open_tab("/")
  choose(tab, "Lay the sample railway")
  expect tenants(tab) == ["Nell", "Otis", "Ida", "Joss", "Mabel", "Kofi", "Rosa"]
  expect tab.count(css(".train")) == 6
  choose(tab, "Clear the board")
  expect tenants(tab) == [] and tab.count(css(".train")) == 0
  tab.click("Undo")
  tab.click("Undo")
  tab.reload()
  expect tenants(tab) == ["Nell"]
}

const the_seven: List<Text> = ["Nell", "Otis", "Ida", "Joss", "Mabel", "Kofi", "Rosa"]

test "my railway comes back after the sample and a reload" {
  tab = open_tab("/")
  make_my_railway(tab)
  choose(tab, "Lay the sample railway")
  expect tenants(tab) == the_seven and tab.is_visible("Undo brings your railway back.")
  tab.reload()
  expect tab.is_enabled("Undo")
  tab.click("Undo")
  expect tenants(tab) == ["Nell", "Otis"] and halts(tab) == ["Bowfield"]
  tab.reload()
  tab.click("Redo")
  expect tenants(tab) == the_seven
}

test "Undo goes back in order after a reload, and new track ends Redo for good" {
  tab = open_tab("/")
  make_my_railway(tab)
  choose(tab, "Lay the sample railway")
  choose(tab, "Clear the board")
  tab.reload()
  tab.click("Undo")
  expect tenants(tab) == the_seven
  tab.click("Undo")
  expect tenants(tab) == ["Nell", "Otis"] and halts(tab) == ["Bowfield"]
  tab.click("Undo")
  expect tenants(tab) == ["Nell"] and halts(tab) == ["Bowfield"]
  tab.click("Undo")
  expect tenants(tab) == ["Nell"] and halts(tab) == ["Bowfield", "no line"]
  expect tab.is_disabled("Undo")

  tab.reload()
  expect tab.is_enabled("Redo")
  drag(tab, [(0, 3)])
  expect tab.is_disabled("Redo")
  tab.reload()
  expect tab.is_disabled("Redo")
}

test "after sixty squares and a reload, fifty Undos leave the first ten"
    with Speaker = Listener {} {
  set_time_limit(120s)
  tab = open_tab("/")
  tab.set_frame_rate(1)
  var first_ten = List<Text>()
  for square in 0..60 {
    drag(tab, [(square % 19, square / 19)])
    if square == 9 { first_ten = rails(tab) }
  }

  expect rails(tab) != first_ten
  tab.reload()
  for _ in 0..50 { tab.click("Undo") }
  expect rails(tab) == first_ten
}
