// What Help says.
import test_tabs { css, open_tab, role }

with test_tabs

test "the help opens and closes" {
  tab = open_tab("/")
  tab.click("Help")
  expect tab.has_text(role(:dialog), "Play or pause")
  for words in ["First train", "Layover", "Wait for solos", "Start again"] {
    expect tab.has_text(role(:dialog), words)
  }

  tab.click("All aboard")
  expect tab.count(role(:dialog)) == 0
}

test "Help explains requests" {
  tab = open_tab("/")
  tab.click("Help")
  expect tab.has_text(css("dialog"), "press their name to ask for a solo")
}
