// Who lives in a cottage, when others have been lifted.
import test_tabs { BrowserTab, css }
import ./board/geometry { on_square }
import ./rules/grid { Cell }
import ./sound { Listener }
import ./state/speaker { Speaker }
import ./steps {
  activities, billing, chart, nells_line_at, play_until, sample_at, solos, tenants, use_tool,
}

with test_tabs, Speaker = Listener {}

fn tenant_at(tab: BrowserTab, column: Int, row: Int) -> Text {
  square = on_square(Cell(column, row))
  tab.texts(css(".tenant-name[transform='{square}'] > text")).join("")
}

test "Kofi keeps his cottage and his request, though Nell's was lifted first" {
  set_time_limit(120s)
  column = each(4, 5)
  tab = sample_at("8:28")
  use_tool(tab, "Lift", 2, 4)
  tab.click("Ask Kofi for a solo")
  use_tool(tab, "Lift", 4, 10)
  use_tool(tab, "Cottage", column, 10)
  expect tenant_at(tab, column, 10) == "Kofi"
  expect tab.texts(css(".bill b")) == ["Walter", "Otis", "Ida", "Joss", "Mabel", "Kofi", "Rosa"]
  expect activities(tab)[5] == "Asked" and solos(tab, 5)[0] == "8:36"
  for row in [1, 5] {
    expect billing(tab, row) == "The horn player plays 7:28 to 8:52, 9:52 to 11:00"
  }

  play_until(tab, "8:36")
  expect activities(tab)[5] == "Soloing"
}

test "two horn players each get their own cottage back" {
  set_time_limit(120s)
  tab = sample_at("8:28")
  before = chart(tab)
  for tool in ["Lift", "Cottage"] {
    use_tool(tab, tool, 4, 10)
    use_tool(tab, tool, 2, 9)
  }

  expect tenant_at(tab, 4, 10) == "Kofi" and tenant_at(tab, 2, 9) == "Otis" and chart(tab) == before
}

test "a cottage on another square goes to the horn player who was lifted last" {
  set_time_limit(120s)
  tab = sample_at("8:28")
  use_tool(tab, "Lift", 2, 9)
  use_tool(tab, "Lift", 4, 10)
  use_tool(tab, "Cottage", 5, 10)
  expect tenant_at(tab, 5, 10) == "Kofi" and not tenants(tab).has("Otis")
  play_until(tab, "8:31")
  expect tab.texts(css(".performer")).has("Otis")
  play_until(tab, "8:34")
  expect not tab.texts(css(".performer")).has("Otis") and tab.texts(css(".performer")).has("Kofi")
}

test "a newcomer doesn't take the name of someone who may yet be put back" {
  tab = nells_line_at("7:14")
  use_tool(tab, "Lift", 2, 4)
  use_tool(tab, "Cottage", 3, 6)
  use_tool(tab, "Cottage", 2, 4)
  expect tenant_at(tab, 2, 4) == "Nell" and tenant_at(tab, 3, 6) == "Otis"
  expect billing(tab, 1).starts_with("The fiddler plays 7:12") and solos(tab, 1)[0] == "7:16"
  expect billing(tab, 2) == "The horn player plays 7:52 to 8:44, 9:24 to 10:12"
}
