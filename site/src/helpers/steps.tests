// Steps that the page's tests share. A square is given by its column and row.
import json
import test_tabs { BrowserTab, css, open_blank_tab, open_tab, wait }
import ./shown { billing, clock, settings, usual_bill }

pub fn open_touch_screen(width: Int, height: Int) -> BrowserTab {
  tab = open_blank_tab()
  tab.add_touch_screen()
  tab.visit("/")
  tab.resize(width, height)
  tab
}

pub fn save_from_another_tab(tab: BrowserTab, plan: List<Text>) {
  tab.store(:local, "railway", "\{\"plan\":{json.encode(plan)}}")
}

pub fn load_plan(tab: BrowserTab, plan: List<Text>) {
  save_from_another_tab(tab, plan)
  tab.reload()
}

pub fn choose(tab: BrowserTab, menu_item: Str) {
  tab.click("More")
  tab.click(menu_item)
}

// In pixels, as the board is drawn just now.
pub fn square_width(tab: BrowserTab) -> F64 { tab.bounding_box(css("#board")).width / 19.0 }

// `across` and `down` are in squares, from the board's top left corner.
pub fn point_exactly(tab: BrowserTab, across: F64, down: F64) {
  width = square_width(tab)
  tab.point_at(css("#board"), across * width, down * width)
}

fn middle_of(tab: BrowserTab, column: Int, row: Int) -> (F64, F64) {
  width = square_width(tab)
  ((F64(column) + 0.5) * width, (F64(row) + 0.5) * width)
}

pub fn point(tab: BrowserTab, column: Int, row: Int) {
  (x, y) = middle_of(tab, column, row)
  tab.point_at(css("#board"), x, y)
}

pub fn drag(tab: BrowserTab, squares: [(Int, Int)]) {
  for i, (column, row) in squares {
    point(tab, column, row)
    if i == 0 { tab.pointer_down() }
  }

  tab.pointer_up()
}

pub fn use_tool(tab: BrowserTab, tool: Str, column: Int, row: Int) {
  tab.click(tool)
  drag(tab, [(column, row)])
}

pub fn finger_down_on(tab: BrowserTab, column: Int, row: Int, finger: Int = 1) {
  (x, y) = middle_of(tab, column, row)
  tab.finger_down(css("#board"), x, y, finger: finger)
}

pub fn finger_move_to(tab: BrowserTab, column: Int, row: Int, finger: Int = 1) {
  (x, y) = middle_of(tab, column, row)
  tab.finger_move(css("#board"), x, y, finger: finger)
}

pub fn tap_square(tab: BrowserTab, column: Int, row: Int) {
  finger_down_on(tab, column, row)
  tab.finger_up()
}

// In the first tune, a minute on the station clock takes half a second.
pub fn play_until(tab: BrowserTab, time: Str) {
  tab.click("Play")
  wait(500ms * (minutes_in(time) - minutes_in(clock(tab))) + 20ms)
  tab.click("Pause")
  expect clock(tab) == time
}

fn minutes_in(time: Str) -> Int {
  digits = time.replace(":", "").to_int() else panic("that isn't a time")
  digits / 100 * 60 + digits % 100
}

// Two steps, which give Nell a line and bring Otis to live beside her.
pub fn make_my_railway(tab: BrowserTab) {
  drag(tab, [(4, 5), (7, 5)])
  use_tool(tab, "Cottage", 1, 4)
}

pub fn sample_at(time: Str) -> BrowserTab {
  tab = open_tab("/")
  tab.set_frame_rate(1)
  choose(tab, "Lay the sample railway")
  play_until(tab, time)
  tab
}

// A first visit, just after the drag that gives Nell a line. The band is playing, and her train has
// missed 7:00, so she's due at 7:16.
pub fn lay_nells_line() -> BrowserTab {
  tab = open_tab("/")
  tab.set_frame_rate(1)
  drag(tab, [(4, 5), (7, 5)])
  tab
}

// The same line, on an evening that began with it, and is paused at this time.
pub fn nells_line_at(time: Str) -> BrowserTab {
  tab = lay_nells_line()
  tab.click("Pause")
  tab.click("Start again")
  if time != "7:00" { play_until(tab, time) }
  tab
}

// The same at 7:00, with the card of Nell's halt open.
pub fn open_bowfields_card() -> BrowserTab {
  tab = nells_line_at("7:00")
  use_tool(tab, "Timetable", 3, 5)
  expect clock(tab) == "7:00" and billing(tab, 1) == usual_bill
  tab
}

// Opens Bowfield's card, and reads it.
pub fn bowfields_settings(tab: BrowserTab) -> List<Text> {
  use_tool(tab, "Timetable", 3, 5)
  settings(tab)
}
