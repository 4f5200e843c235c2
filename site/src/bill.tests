// Tonight's bill, and the line above it that says whose solo it is.
import test_tabs { css, open_tab, wait }
import ./helpers/shown { clock, solos }
import ./helpers/steps { drag, sample_at, use_tool }

with test_tabs

test "the bill forecasts a visit as soon as there's a line, and the evening bears it out" {
  tab = open_tab("/")
  tab.set_frame_rate(1)
  chart = css(".bill .fiddle svg")
  expect tab.attribute(chart, "aria-label") == "The fiddler isn't coming"
  expect tab.texts(css(".activity")) == ["Soloing", "No line"]

  drag(tab, [(4, 5), (7, 5)])
  expect tab.attribute(chart, "aria-label")
    == "The fiddler plays 7:16 to 8:04, 8:44 to 9:24, 10:04 to 10:44"
  expect tab.texts(css(".fiddle .journey")) == ["10 min"]
  expect tab.attribute(css(".fiddle .visit[x='4']"), "width") == "12"
  expect tab.attribute(css(".fiddle .solo[x='12']"), "width") == "4"
  expect tab.texts(css("div.hours span")) == ["7", "8", "9", "10", "11"]
  expect tab.texts(css(".lineup")) == ["Bass alone. Walter has the solo, and Nell is next."]

  wait(8200ms)
  expect clock(tab) == "7:16" and tab.attribute(css(".fiddle .now"), "d") == "M4 0v10"
  expect tab.texts(css(".lineup")) == ["Duet. Nell has the solo, and Walter is next."]
  use_tool(tab, "Lift", 6, 5)
  expect tab.attribute(chart, "aria-label") == "The fiddler plays 7:16 to 11:00"
  tab.click("Next evening")
  expect tab.attribute(chart, "aria-label") == "The fiddler isn't coming"
}

test "when the soloist's cottage is lifted, the page calls the one who'll finish his phrase" {
  set_time_limit(120s)
  tab = sample_at("7:34")
  use_tool(tab, "Lift", 17, 5)
  expect tab.texts(css(".lineup")) == ["Septet. Joss has the solo, and Walter is next."]
  expect solos(tab, 0)[1] == "7:36" and solos(tab, 3)[0] == "7:48"
}
