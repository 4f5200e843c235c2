// What the page opens with, whether its save is sound, old or damaged, or couldn't be made.
import json
import test_tabs { open_tab }
import ./helpers/shown { billing, halts, marks, rails, settings, tenants }
import ./helpers/steps {
  bowfields_settings, choose, drag, load_plan, open_bowfields_card, use_tool,
}
import ./rules/plans
import ./rules/samples

with test_tabs

test "the layout outlasts a reload" {
  tab = open_tab("/")
  drag(tab, [(4, 5), (7, 5)])
  tab.reload()
  expect halts(tab) == ["Bowfield"]
}

test "a timetable outlasts a reload, goes with its halt, and comes back by Undo" {
  set_time_limit(120s)
  tab = open_bowfields_card()
  tab.type("First train", "8:00")
  tab.reload()
  expect bowfields_settings(tab)[0] == "8:00" and bowfields_settings(open_tab("/"))[0] == "8:00"
  use_tool(tab, "Lift", 3, 5)
  use_tool(tab, "Halt", 3, 5)
  expect bowfields_settings(tab)[0] == "7:00"
  tab.reload()
  for _ in 0..2 { tab.click("Undo") }
  expect bowfields_settings(tab)[0] == "8:00"
  tab.click("Undo")
  expect settings(tab)[0] == "7:00" and halts(tab) == ["Bowfield"]
}

test "a railway that was saved with no history opens as it is, and Undo comes back to it" {
  tab = open_tab("/")
  load_plan(tab, plans.shared_line)
  expect tenants(tab) == ["Nell", "Otis"] and tab.is_disabled("Undo")
  opened = rails(tab)
  drag(tab, [(0, 3)])
  tab.reload()
  expect rails(tab) != opened
  tab.click("Undo")
  expect rails(tab) == opened and tenants(tab) == ["Nell", "Otis"] and tab.is_disabled("Undo")
}

test "what the page saved before timetables opens with the usual ones, and so does the sample" {
  set_time_limit(120s)
  earlier = json.encode([plans.shared_line, plans.one_village, samples.first_village])
  history = "\{\"earlier\":{earlier},\"later\":[]}"
  tab = open_tab("/")
  tab.store(
    :local,
    "railway",
    "\{\"plan\":{json.encode(samples.whole_valley)},\"history\":{history}}",
  )
  tab.reload()
  expect billing(tab, 1) == "The fiddler plays 7:12 to 7:52, 8:52 to 9:32, 10:12 to 11:16"
  for (button, counts) in [("Undo", [2, 1, 1]), ("Redo", [1, 2, 7])] {
    for count in counts {
      expect marks(tab) == 0
      tab.click(button)
      expect tenants(tab).size == count
    }

    expect tab.is_disabled(button)
  }

  use_tool(tab, "Timetable", 16, 5)
  tab.type("Layover", "32 min")
  choose(tab, "Lay the sample railway")
  expect settings(tab)[1] == "16 min" and tab.is_visible("Undo brings your railway back.")
  tab.click("Undo")
  expect settings(tab)[1] == "32 min"
}

test "a save that can't be read gives the first village" {
  tab = open_tab("/")
  tab.store(:local, "railway", "leaves on the line")
  tab.reload()
  expect tenants(tab) == ["Nell"]
}

test "a good railway whose history can't be read opens with nothing to undo" {
  history = each("null", "7", `"leaves"`, "[]", `{"earlier":[[]]}`, `{"earlier":[7],"later":[]}`)
  tab = open_tab("/")
  tab.store(:local, "railway", "\{\"plan\":[\"\",\"\",\"\",\".b.A\"],\"history\":{history}}")
  tab.reload()
  expect tenants(tab) == ["Otis"] and tab.is_disabled("Undo") and tab.is_disabled("Redo")
  choose(tab, "Clear the board")
  tab.reload()
  tab.click("Undo")
  expect tenants(tab) == ["Otis"] and tab.is_disabled("Undo")
}

test "a saved timetable that's damaged or out of range costs neither the railway nor its Undo" {
  tab = open_bowfields_card()
  for time in ["8:00", "9:00"] { tab.type("First train", time) }
  saved = tab.stored(:local, "railway") else panic("nothing was saved")
  tab.store(:local, "railway", saved.replace("120,16,0", each("leaves", "184,16,0", "120,68,0")))
  tab.reload()
  expect halts(tab) == ["Bowfield"] and bowfields_settings(tab) == ["7:00", "16 min", "off"]
  tab.click("Undo")
  expect settings(tab)[0] == "8:00"
}

test "when nothing can be saved, the page says so, and Undo still works" {
  tab = open_tab("/")
  tab.set_storage_full(true)
  choose(tab, "Lay the sample railway")
  choose(tab, "Clear the board")
  expect tab.is_visible("Your changes couldn't be saved on this device.")
  tab.click("Undo")
  expect tenants(tab).size == 7

  tab.set_storage_full(false)
  tab.click("Undo")
  tab.reload()
  expect tenants(tab) == ["Nell"]
  tab.click("Redo")
  expect tenants(tab).size == 7
}
