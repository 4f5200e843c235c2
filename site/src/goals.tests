import test_tabs { css, open_tab, wait }
import ./steps { drag }

test "a goal is met once it's been heard, is announced once, and is remembered" with test_tabs {
  tab = open_tab("/")
  tab.set_frame_rate(1)
  drag(tab, [(4, 5), (7, 5)])
  wait(7800ms)
  expect tab.is_visible("0 of 7") and tab.has_text(css(".hint"), "Nell the fiddler")
  wait(3s)
  expect tab.count(css(".toast")) == 1 and tab.is_visible("Done: Get a duet going!")

  tab.reload()
  tab.click("Play")
  wait(3s)
  expect tab.texts(css(".score")) == ["done", "2/4", "0/1", "2/6", "2/60", "0/48", "2/13"]
  expect tab.is_visible("1 of 7") and tab.has_text(css(".hint"), "by water and by hills")
}
