// The Timetable tool, and the card that it opens.
import test_tabs { BrowserTab, css, open_tab }
import ./helpers/shown { activities, halts, settings }
import ./helpers/steps {
  choose, drag, load_plan, open_touch_screen, save_from_another_tab, tap_square, use_tool,
}
import ./rules/samples

with test_tabs

fn title(tab: BrowserTab) -> List<Text> { tab.texts(css("#timetable h2")) }

test "on any square but a halt's, the tool says so, and neither builds nor starts the band" {
  tab = open_tab("/")
  tab.press("5")
  drag(tab, [each((6, 2), (4, 5), (2, 4), (9, 5))])
  expect tab.is_visible("Choose a halt to see its timetable.") and title(tab) == []
  expect tab.is_disabled("Undo") and tab.is_visible("Listen in")
}

test "the keyboard alone can set a timetable, which doesn't start the band" {
  tab = open_tab("/")
  tab.press("5")
  drag(tab, [(6, 2)])
  for key in ["left", "left", "left", "down", "down", "down", "enter"] { tab.press(key) }
  expect title(tab) == ["Bowfield's timetable"] and tab.is_visible("Used by Nell.")
  expect settings(tab) == ["7:00", "16 min", "off"]
  for key in ["tab", "tab", "down"] { tab.press(key) }
  expect settings(tab) == ["7:04", "16 min", "off"]
  tab.press("escape")
  expect title(tab) == [] and tab.is_focused(css("#board")) and tab.is_visible("Listen in")
  expect activities(tab) == ["Soloing", "No line"]

  for key in ["enter", "tab", "tab", "tab", "3", "2", "tab", "space"] { tab.press(key) }
  expect settings(tab) == ["7:04", "32 min", "on"]
  expect tab.attribute(css("button", text: "Timetable"), "aria-pressed") == "true"
  for key in ["shift+tab", "ctrl+z"] { tab.press(key) }
  expect settings(tab) == ["7:04", "32 min", "off"]
}

test "each halt's card has its own users and settings, and offers times four minutes apart" {
  tab = open_tab("/")
  load_plan(tab, samples.whole_valley)
  use_tool(tab, "Timetable", 4, 9)
  expect title(tab) == ["Uptempo's timetable"] and tab.is_visible("Used by Otis, Kofi.")
  choices = tab.texts(css("#timetable option"))
  expect choices.size == 46 + 13 and choices[..2] == ["7:00", "7:04"]
  expect choices[45..48] == ["10:00", "16 min", "20 min"] and choices.last() == "64 min"
  tab.type("Layover", "48 min")
  tab.click("Wait for solos")
  drag(tab, [(16, 5)])
  expect title(tab) == ["Humby's timetable"] and settings(tab) == ["7:00", "16 min", "off"]
  use_tool(tab, "Lift", 17, 5)
  expect tab.is_visible("Nobody uses this halt.")
  use_tool(tab, "Timetable", 4, 9)
  expect settings(tab) == ["7:00", "48 min", "on"]
  tab.click("Close timetable")
  expect title(tab) == [] and tab.is_focused(css("#board"))
}

test "the card closes when its halt goes, and doesn't come back with it" {
  tab = open_tab("/")
  use_tool(tab, "Timetable", 3, 5)
  match each("Lift", "Clear the board", "another tab", "moved") {
    "Lift" => use_tool(tab, "Lift", 3, 5)
    "another tab" => choose(open_tab("/"), "Clear the board")
    "moved" => save_from_another_tab(tab, ["", "", "...A"])
    item => choose(tab, item)
  }

  expect title(tab) == []
  tab.press("ctrl+z")
  expect title(tab) == [] and halts(tab).has("Bowfield")
}

test "a card that goes with its halt gives the focus to the board only if it had it" {
  tab = open_tab("/")
  drag(tab, [(0, 3)])
  use_tool(tab, "Halt", 6, 2)
  use_tool(tab, "Timetable", 6, 2)
  tab.press("ctrl+z")
  expect title(tab) == [] and tab.is_focused(css("#board"))
  tab.click("Redo")
  drag(tab, [(6, 2)])
  tab.click("Undo")
  expect title(tab) == [] and tab.is_focused("Undo")
}

test "Escape in Help or in the menu leaves the card open" {
  tab = open_tab("/")
  use_tool(tab, "Timetable", 3, 5)
  tab.click(each("Help", "More"))
  tab.press("escape")
  expect title(tab) == ["Bowfield's timetable"]
  tab.press("escape")
  expect title(tab) == []
}

fn is_in_view(tab: BrowserTab, selector: Str, width: Int, height: Int) -> Bool {
  box = tab.bounding_box(css(selector))
  0.0 <= box.x
    and box.x + box.width <= F64(width)
    and 0.0 <= box.y
    and box.y + box.height <= F64(height)
}

const twelve_cottages: List<Text> = ["", "...a", ".bc", ".d", ".ef", "..gA====", ".hijk", "l"]

test "on a desktop screen, the longest bill is in view with the card, and isn't covered" {
  (width, height) = each((1920, 1000), (1366, 650), (1280, 720), (1024, 600), (900, 700))
  tab = open_tab("/")
  tab.resize(width, height)
  load_plan(tab, twelve_cottages)
  use_tool(tab, "Timetable", 3, 5)
  expect activities(tab).size == 13
  for part in ["#timetable", "#bill-title", ".bill"] { expect is_in_view(tab, part, width, height) }
  bill = tab.bounding_box(css(".bill"))
  expect bill.y + bill.height <= tab.bounding_box(css("#timetable")).y
}

test "on a narrow phone, a finger can reach all five tools and the whole card" {
  tab = open_touch_screen(360, 640)
  for i, tool in ["Track", "Halt", "Cottage", "Lift", "Timetable"] {
    button = ".tools button:nth-child({i + 1})"
    expect is_in_view(tab, button, 360, 640) and not tab.overflows_horizontally(css(button))
    tab.tap(tool)
    expect tab.attribute(css(button), "aria-pressed") == "true"
  }

  tap_square(tab, 3, 5)
  expect is_in_view(tab, "#timetable", 360, 640) and tab.is_focused(css("#timetable"))
  expect not tab.overflows_horizontally(css("html"))
  expect not tab.overflows_horizontally(css("#timetable"))
  tab.tap("Wait for solos")
  expect settings(tab) == ["7:00", "16 min", "on"]
  tab.tap("Close timetable")
  expect title(tab) == [] and tab.is_visible("Listen in")
}
