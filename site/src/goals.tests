// The goals, and their hints.
import test_tabs { BrowserTab, css, open_tab, wait }
import ./helpers/shown { activities, billing, clock, halts }
import ./helpers/steps { choose, drag, lay_nells_line, load_plan, use_tool }

with test_tabs

test "a goal is met once it's been heard, is announced once, and is remembered" {
  tab = lay_nells_line()
  wait(7800ms)
  expect tab.is_visible("0 of 7") and tab.has_text(css(".hint"), "Nell the fiddler")
  wait(3s)
  expect tab.count(css(".toast")) == 1 and tab.is_visible("Done: Get a duet going!")

  tab.reload()
  tab.click("Play")
  wait(3s)
  expect tab.texts(css(".score")) == ["done", "2/4", "0/1", "2/6", "2/60", "0/48", "2/13"]
  expect tab.is_visible("1 of 7") and tab.has_text(css(".hint"), "by water and by hills")
}

test "saved goals that can't be read cost neither the railway nor its Undo" {
  tab = lay_nells_line()
  tab.click("Start again")
  wait(10200ms)
  expect clock(tab) == "7:20" and tab.texts(css(".score"))[0] == "done"
  tab.store(:local, "goals", "leaves")
  tab.reload()
  expect tab.is_visible("0 of 7") and halts(tab) == ["Bowfield"] and tab.is_enabled("Undo")
  expect hint(tab) == "Nell the fiddler is due to play at 7:12. Press Play, and wait."
}

fn hint(tab: BrowserTab) -> Text { tab.texts(css(".hint")).join("") }

test "on a first visit, the hint is to give Nell a line" {
  expect hint(open_tab("/"))
    == "Nell the fiddler wants to come. Drag track from her halt to a platform of the junction."
}

test "on a cleared board, the hint names nobody, and says what to build" {
  tab = open_tab("/")
  choose(tab, "Clear the board")
  expect hint(tab)
    == "Build a cottage beside woods, water or hills. It needs a halt within two squares, with a line to the junction."
}

test "once a horn player has moved in instead, the hint is about him" {
  tab = open_tab("/")
  use_tool(tab, "Lift", 2, 4)
  use_tool(tab, "Cottage", 3, 6)
  expect hint(tab)
    == "Otis the horn player wants to come. Drag track from his halt to a platform of the junction."
}

test "the hint asks for a cottage and a line, and then for just what's still lacking" {
  build = "Build a cottage beside woods, water or hills, within two squares of Bowfield."
  tab = open_tab("/")
  tab.click("Play")
  tab.click("Pause")
  use_tool(tab, "Lift", 2, 4)
  expect hint(tab) == "{build} That halt needs a line to the junction."
  tab.click("Track")
  drag(tab, [(4, 5), (7, 5)])
  expect hint(tab) == build
  use_tool(tab, "Cottage", 16, 6)
  expect hint(tab)
    == "Otis the horn player wants to come, and needs a halt within two squares, with a line to the junction."
}

test "while Nell waits for a late train, the hint says when she's due" {
  tab = open_tab("/")
  use_tool(tab, "Timetable", 3, 5)
  tab.type("First train", "9:00")
  tab.click("Track")
  drag(tab, [(4, 5), (7, 5)])
  tab.click("Start again")
  expect hint(tab) == "Nell the fiddler is due to play at 9:12. All you need do is wait."
  tab.click("Pause")
  expect hint(tab) == "Nell the fiddler is due to play at 9:12. Press Play, and wait."
}

// The hint is judged by what the bill says of the same board.
test "on any board, the hint speaks only of who is there, and asks only for what's lacking" {
  set_time_limit(120s)
  far_away = each("", "...............c")
  (beside_woods, beside_water) = each(("", ""), ("..a", ""), ("", "...a"), ("..d", "...b"))
  railway = each("", "....====", "...A", "...A====", "...A====........... A:120,16,0")
  tab = open_tab("/")
  load_plan(tab, ["", far_away, "", "", beside_woods, railway, beside_water])
  (said, names, doing) = (hint(tab), tab.texts(css(".bill b")), activities(tab))
  billings = List.filled_by(names.size, row => billing(tab, row))

  // Whoever is spoken of is named with her own instrument, and nobody else is named at all.
  row = names.find_where(name => said.starts_with("{name} the "))
  for name in ["Walter", "Nell", "Otis", "Ida", "Joss"] {
    expect said.contains(name) == (row.map(it => names[it]) == name)
  }

  for player in ["fiddler", "horn player", "drummer"] {
    expect said.contains(player) == (row.map(it => billings[it].contains(player)) else false)
  }

  times =
    billings[1..].filter_map(it => it.cut_text(" plays ").1.map(rest => Text(rest.cut(' ').0)))
  expect said.contains("Build a cottage") == (names.size == 1)
  if times.min() is some(first) {
    expect said.contains("at {first}.") and billings[row else 0].contains("plays {first}")
    expect not ["track", "line", "halt", "cottage"].any(word => said.contains(word))
  } else if doing.has("No line") {
    expect said.contains("Drag track from") and doing[row else 0] == "No line"
  } else if doing.has("No halt") {
    expect said.contains("needs a halt") and doing[row else 0] == "No halt"
  } else {
    expect said.contains("needs a halt") == not railway.contains("A")
    expect said.contains("line to the junction") == not railway.contains("A=")
  }
}
