import test_tabs { css, wait }
import ./steps { drag }

with test_tabs

test "a fiddler walks on, takes the spotlight in her turn, and goes with her train" {
  tab = test_tabs.open_tab("/")
  tab.set_frame_rate(2)
  drag(tab, [(4, 5), (7, 5)])
  wait(5800ms)
  expect tab.texts(css(".performer")) == ["Walter"]
  expect tab.count(css(".arrival.livery-0 .rider.fiddle")) == 1
  wait(1s)
  expect tab.texts(css(".performer.fiddle")) == ["Nell"]
    and tab.texts(css(".soloist")) == ["Walter"]
  wait(1500ms)
  expect tab.texts(css(".soloist")) == ["Nell"]

  // It's sixteen minutes past seven.
  expect tab.attribute(css(".hour.hand"), "transform") == "rotate(218)"
  expect tab.attribute(css(".minute.hand"), "transform") == "rotate(96)"
  wait(25s)
  expect tab.texts(css(".performer")) == ["Walter"] and tab.count(css(".passenger")) == 1
}

// Nell is playing at 7:18, and the bar ends at 7:20.
test "a musician whose cottage is lifted finishes the bar, and then walks off" {
  tab = test_tabs.open_tab("/")
  tab.set_frame_rate(4)
  drag(tab, [(4, 5), (7, 5)])
  wait(9s)
  steps.use_tool(tab, "Lift", 2, 4)
  wait(1600ms)
  expect tab.texts(css(".performer")) == ["Walter", "Nell"]
  wait(700ms)
  expect tab.texts(css(".performer")) == ["Walter"]
}
