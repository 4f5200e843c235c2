import test_tabs { BrowserTab, css, open_tab, wait }
import ./steps { drag, use_tool }

test "a goal is met once it's been heard, is announced once, and is remembered" with test_tabs {
  tab = open_tab("/")
  tab.set_frame_rate(1)
  drag(tab, [(4, 5), (7, 5)])
  wait(7800ms)
  expect tab.is_visible("0 of 7") and tab.has_text(css(".hint"), "Nell the fiddler")
  wait(3s)
  expect tab.count(css(".toast")) == 1 and tab.is_visible("Done: Get a duet going!")

  tab.reload()
  tab.click("Play")
  wait(3s)
  expect tab.texts(css(".score")) == ["done", "2/4", "0/1", "2/6", "2/60", "0/48", "2/13"]
  expect tab.is_visible("1 of 7") and tab.has_text(css(".hint"), "by water and by hills")
}

fn hint(tab: BrowserTab) -> Text { tab.texts(css(".hint")).join("") }

test "on a first visit, the hint is to give Nell a line" with test_tabs {
  expect hint(open_tab("/"))
    == "Nell the fiddler wants to come. Drag track from her halt to a platform of the junction."
}

test "on a cleared board, the hint names nobody, and says what to build" with test_tabs {
  tab = open_tab("/")
  steps.choose(tab, "Clear the board")
  expect hint(tab)
    == "Build a cottage beside woods, water or hills. It needs a halt within two squares, with a line to the junction."
}

test "once a horn player has moved in instead, the hint is about him" with test_tabs {
  tab = open_tab("/")
  use_tool(tab, "Lift", 2, 4)
  use_tool(tab, "Cottage", 3, 6)
  expect hint(tab)
    == "Otis the horn player wants to come. Drag track from his halt to a platform of the junction."
}

test "while Nell waits for a late train, the hint says when she's due" with test_tabs {
  tab = open_tab("/")
  use_tool(tab, "Timetable", 3, 5)
  tab.type("First train", "9:00")
  tab.click("Track")
  drag(tab, [(4, 5), (7, 5)])
  tab.click("Start again")
  expect hint(tab) == "Nell the fiddler is due to play at 9:12. All you need do is wait."
  tab.click("Pause")
  expect hint(tab) == "Nell the fiddler is due to play at 9:12. Press Play, and wait."
}
