// The first screen, and the page as a whole.
import test_tabs { css, open_tab, wait }
import ./helpers/shown { billing, clock, halts, usual_bill }
import ./helpers/steps { lay_nells_line }

with test_tabs

test "the page opens on one village, which has no line yet" {
  tab = open_tab("/")
  expect tab.texts(css(".halt-name text")) == ["Bowfield", "no line"]
  expect tab.texts(css(".tenant-name text")) == ["Nell"]
  expect tab.attribute(css(".cottage.fiddle"), "transform") == "translate(150 270)"
}

test "the first screen says where to drag, and offers a finished railway" {
  tab = open_tab("/")
  expect tab.is_visible("Drag here to lay track") and tab.is_visible("Listen in")
  tab.click("Hear a full railway")
  expect tab.count(css(".train")) == 6 and tab.is_visible("Pause")
  expect not tab.is_visible("Drag here to lay track") and not tab.is_visible("Listen in")

  // Someone who comes back isn't tempted to replace what they've built.
  tab.reload()
  expect tab.is_visible("Listen in") and not tab.is_visible("Hear a full railway")
}

test "the first duet goes just as README.md tells it" {
  tab = lay_nells_line()
  expect halts(tab) == ["Bowfield"] and tab.count(css(".train")) == 1
  expect clock(tab) == "7:00" and tab.is_visible("Pause")
  expect tab.texts(css(".journey"))[1] == "10 min"
  expect billing(tab, 1) == "The fiddler plays 7:16 to 8:04, 8:44 to 9:24, 10:04 to 10:44"

  wait(8020ms)
  expect clock(tab) == "7:16" and tab.is_visible("Done: Get a duet going!")
  expect tab.texts(css(".lineup")) == ["Duet. Nell has the solo, and Walter is next."]

  tab.click("Start again")
  expect clock(tab) == "7:00" and billing(tab, 1) == usual_bill
}

test "nothing that's done at random to a running railway breaks the page" {
  set_time_limit(120s)
  tab = open_tab("/")
  tab.set_frame_rate(1)
  tab.click("Hear a full railway")
  tab.run_random_steps(60)
}
