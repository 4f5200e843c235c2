// Timetables are part of the railway: in storage, in other tabs and in Undo.
import json
import test_tabs { BrowserTab, css, open_tab }
import ./helpers/shown { billing, halts, marks, settings, tenants }
import ./helpers/steps { choose, load_plan, open_bowfields_card, point, use_tool }
import ./rules/plans
import ./rules/samples

with test_tabs

fn bowfields(tab: BrowserTab) -> List<Text> {
  use_tool(tab, "Timetable", 3, 5)
  settings(tab)
}

test "a timetable outlasts a reload, goes with its halt, and comes back by Undo" {
  set_time_limit(120s)
  tab = open_bowfields_card()
  tab.type("First train", "8:00")
  tab.reload()
  expect bowfields(tab)[0] == "8:00" and bowfields(open_tab("/"))[0] == "8:00"
  use_tool(tab, "Lift", 3, 5)
  use_tool(tab, "Halt", 3, 5)
  expect bowfields(tab)[0] == "7:00"
  tab.reload()
  for _ in 0..2 { tab.click("Undo") }
  expect bowfields(tab)[0] == "8:00"
  tab.click("Undo")
  expect settings(tab)[0] == "7:00" and halts(tab) == ["Bowfield"]
}

test "what the page saved before timetables opens with the usual ones, and so does the sample" {
  set_time_limit(120s)
  earlier = json.encode([plans.shared_line, plans.one_village, samples.first_village])
  history = "\{\"earlier\":{earlier},\"later\":[]}"
  tab = open_tab("/")
  tab.store(
    :local,
    "railway",
    "\{\"plan\":{json.encode(samples.whole_valley)},\"history\":{history}}",
  )
  tab.reload()
  expect billing(tab, 1) == "The fiddler plays 7:12 to 7:52, 8:52 to 9:32, 10:12 to 11:16"
  for (button, counts) in [("Undo", [2, 1, 1]), ("Redo", [1, 2, 7])] {
    for count in counts {
      expect marks(tab) == 0
      tab.click(button)
      expect tenants(tab).size == count
    }

    expect tab.is_disabled(button)
  }

  use_tool(tab, "Timetable", 16, 5)
  tab.type("Layover", "32 min")
  choose(tab, "Lay the sample railway")
  expect settings(tab)[1] == "16 min" and tab.is_visible("Undo brings your railway back.")
  tab.click("Undo")
  expect settings(tab)[1] == "32 min"
}

test "a saved timetable that's damaged or out of range costs neither the railway nor its Undo" {
  tab = open_bowfields_card()
  for time in ["8:00", "9:00"] { tab.type("First train", time) }
  saved = tab.stored(:local, "railway") else panic("nothing was saved")
  tab.store(:local, "railway", saved.replace("120,16,0", each("leaves", "184,16,0", "120,68,0")))
  tab.reload()
  expect halts(tab) == ["Bowfield"] and bowfields(tab) == ["7:00", "16 min", "off"]
  tab.click("Undo")
  expect settings(tab)[0] == "8:00"
}

test "two open cards follow each other, and each change is one step in both tabs" {
  tab = open_bowfields_card()
  other = open_tab("/")
  expect bowfields(other) == ["7:00", "16 min", "off"]
  tab.type("First train", "8:00")
  other.type("Layover", "48 min")
  tab.click("Wait for solos")
  for expected in ["8:00, 48 min, on", "8:00, 48 min, off", "8:00, 16 min, off"] {
    expect settings(tab).join(", ") == expected and settings(other) == settings(tab)
    other.click("Undo")
  }

  expect marks(tab) == 0
}

test "a setting doesn't erase another tab's change that this tab hasn't yet heard of" {
  tab = open_bowfields_card()
  other = open_tab("/", browser: "elsewhere")
  is_moved = each(false, true)
  row = if is_moved { "....A===" } else { "...A====........... A:60,16,1" }
  load_plan(other, ["", "", "", "", "..a", row])
  tab.store(:local, "railway", other.stored(:local, "railway"), is_heard: false)
  tab.type("Layover", "48 min")
  if is_moved {
    expect tab.count(css("#timetable")) == 0 and marks(tab) == 0 and tab.is_disabled("Undo")
  } else {
    expect settings(tab) == ["8:00", "48 min", "on"]
  }
}

test "a halt that's lifted by a stroke that's taken back keeps its timetable" {
  tab = open_bowfields_card()
  tab.type("First train", "8:00")
  late_bill = billing(tab, 1)
  tab.click("Lift")
  point(tab, 3, 5)
  tab.pointer_down()
  expect halts(tab) == []
  tab.press("ctrl+z")
  tab.pointer_up()
  expect bowfields(tab)[0] == "8:00" and billing(tab, 1) == late_bill
}
