// What the page shows, as its tests read it.
import test_tabs { BrowserTab, css }
import ../rules/evening

// Nell's row, on her own line with the usual timetable.
pub const usual_bill = "The fiddler plays 7:12 to 8:04, 8:44 to 9:24, 10:04 to 10:44"

pub fn clock(tab: BrowserTab) -> Text { tab.texts(css(".time")).join("") }

pub fn activities(tab: BrowserTab) -> List<Text> { tab.texts(css(".activity")) }

pub fn billing(tab: BrowserTab, row: Int) -> Text {
  tab.name_of(css(".bill li:nth-child({row + 1}) svg"))
}

// When each solo on a row of the chart begins.
pub fn solos(tab: BrowserTab, row: Int) -> List<Text> {
  found = ".bill li:nth-child({row + 1}) .solo"
  List.filled_by(tab.count(css(found)), i => {
    bar = tab.attribute(css("{found}:nth-child({i + 1} of .solo)"), "x")?.to_int()
    evening.clock_time(4 * (bar else panic("a solo begins on a bar")))
  })
}

pub fn chart(tab: BrowserTab) -> List<(Text, List<Text>)> {
  List.filled_by(tab.count(css(".bill li")), row => (billing(tab, row), solos(tab, row)))
}

pub fn halts(tab: BrowserTab) -> List<Text> { tab.texts(css(".halt-name text")) }

pub fn tenants(tab: BrowserTab) -> List<Text> { tab.texts(css(".tenant-name text")) }

pub fn marks(tab: BrowserTab) -> Int { tab.count(css(".timetable-mark")) }

// What the open card says for First train, Layover and Wait for solos.
pub fn settings(tab: BrowserTab) -> List<Text> {
  tab.texts(css("#timetable option:checked"))
    + [if tab.is_checked("Wait for solos") { "on" } else { "off" }]
}

// The rails as they're drawn, whatever order they were laid in.
pub fn rails(tab: BrowserTab) -> List<Text> {
  (tab.attribute(css(".ballast"), "d") else "").split('M').map(part => Text(part)).sorted()
}
