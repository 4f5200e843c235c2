import test_tabs { css, open_tab }

with test_tabs

test "the page opens on one village, which has no line yet" {
  tab = open_tab("/")
  expect tab.texts(css(".halt-name text")) == ["Bowfield", "no line"]
  expect tab.texts(css(".tenant-name text")) == ["Nell"]
  expect tab.attribute(css(".cottage.fiddle"), "transform") == "translate(150 270)"
}
