// Steps that the page's tests share. A square is given by its column and row.
import json
import test_tabs { BrowserTab, css, open_tab, wait }
import ./rules/evening

pub fn save_from_another_tab(tab: BrowserTab, plan: List<Text>) {
  tab.store(:local, "railway", "\{\"plan\":{json.encode(plan)}}")
}

pub fn load_plan(tab: BrowserTab, plan: List<Text>) {
  save_from_another_tab(tab, plan)
  tab.reload()
}

pub fn point(tab: BrowserTab, column: Int, row: Int) {
  side = tab.bounding_box(css("#board")).width / 19.0
  tab.point_at(css("#board"), (F64(column) + 0.5) * side, (F64(row) + 0.5) * side)
}

pub fn drag(tab: BrowserTab, squares: [(Int, Int)]) {
  for i, (column, row) in squares {
    point(tab, column, row)
    if i == 0 { tab.pointer_down() }
  }

  tab.pointer_up()
}

pub fn use_tool(tab: BrowserTab, tool: Str, column: Int, row: Int) {
  tab.click(tool)
  drag(tab, [(column, row)])
}

// Two steps, which give Nell a line and bring Otis to live beside her.
pub fn make_my_railway(tab: BrowserTab) {
  drag(tab, [(4, 5), (7, 5)])
  use_tool(tab, "Cottage", 1, 4)
}

pub fn clock(tab: BrowserTab) -> Text { tab.texts(css(".time")).join("") }

// In the first tune, a minute on the station clock takes half a second.
pub fn play_until(tab: BrowserTab, time: Str) {
  tab.click("Play")
  wait(500ms * (minutes_in(time) - minutes_in(clock(tab))) + 20ms)
  tab.click("Pause")
  expect clock(tab) == time
}

fn minutes_in(time: Str) -> Int {
  digits = time.replace(":", "").to_int() else panic("that isn't a time")
  digits / 100 * 60 + digits % 100
}

pub fn nells_line_at(time: Str) -> BrowserTab {
  tab = open_tab("/")
  tab.set_frame_rate(1)
  drag(tab, [(4, 5), (7, 5)])
  tab.click("Pause")
  tab.click("Start again")
  play_until(tab, time)
  tab
}

pub fn sample_at(time: Str) -> BrowserTab {
  tab = open_tab("/")
  tab.set_frame_rate(1)
  choose(tab, "Lay the sample railway")
  play_until(tab, time)
  tab
}

pub fn activities(tab: BrowserTab) -> List<Text> { tab.texts(css(".activity")) }

pub fn billing(tab: BrowserTab, row: Int) -> Text {
  tab.name_of(css(".bill li:nth-child({row + 1}) svg"))
}

// When each solo on a row of the chart begins.
pub fn solos(tab: BrowserTab, row: Int) -> List<Text> {
  found = ".bill li:nth-child({row + 1}) .solo"
  List.filled_by(tab.count(css(found)), i => {
    bar = tab.attribute(css("{found}:nth-child({i + 1} of .solo)"), "x")?.to_int()
    evening.clock_time(4 * (bar else panic("a solo begins on a bar")))
  })
}

pub fn chart(tab: BrowserTab) -> List<(Text, List<Text>)> {
  List.filled_by(tab.count(css(".bill li")), row => (billing(tab, row), solos(tab, row)))
}

pub fn marks(tab: BrowserTab) -> Int { tab.count(css(".timetable-mark")) }

pub fn halts(tab: BrowserTab) -> List<Text> { tab.texts(css(".halt-name text")) }

pub fn tenants(tab: BrowserTab) -> List<Text> { tab.texts(css(".tenant-name text")) }

pub fn choose(tab: BrowserTab, menu_item: Str) {
  tab.click("More")
  tab.click(menu_item)
}

// What the open card says for First train, Layover and Wait for solos.
pub fn settings(tab: BrowserTab) -> List<Text> {
  tab.texts(css("#timetable option:checked"))
    + [if tab.is_checked("Wait for solos") { "on" } else { "off" }]
}
