// Who lives in a cottage, when others have been lifted.
import json { Json }
import random
import test_tabs { BrowserTab, css, open_tab, wait }
import ./board/geometry { on_square }
import ./helpers/listener { Listener }
import ./helpers/shown { activities, billing, chart, clock, solos, tenants }
import ./helpers/steps {
  choose, drag, load_plan, nells_line_at, play_until, sample_at, save_from_another_tab, use_tool,
}
import ./rules/evening
import ./rules/grid { Cell }
import ./rules/musician { Musician }
import ./rules/plan_text { layout_of, plan_of }
import ./state/speaker { Speaker }

with test_tabs, Speaker = Listener {}

fn tenant_at(tab: BrowserTab, column: Int, row: Int) -> Text {
  square = on_square(Cell(column, row))
  tab.texts(css(".tenant-name[transform='{square}'] > text")).join("")
}

test "Kofi keeps his cottage and his request, though Nell's was lifted first" {
  set_time_limit(120s)
  column = each(4, 5)
  tab = sample_at("8:28")
  use_tool(tab, "Lift", 2, 4)
  tab.click("Ask Kofi for a solo")
  use_tool(tab, "Lift", 4, 10)
  use_tool(tab, "Cottage", column, 10)
  expect tenant_at(tab, column, 10) == "Kofi"
  expect tab.texts(css(".bill b")) == ["Walter", "Otis", "Ida", "Joss", "Mabel", "Kofi", "Rosa"]
  expect activities(tab)[5] == "Asked" and solos(tab, 5)[0] == "8:36"
  for row in [1, 5] {
    expect billing(tab, row) == "The horn player plays 7:28 to 8:52, 9:52 to 11:00"
  }

  play_until(tab, "8:36")
  expect activities(tab)[5] == "Soloing"
}

test "two horn players each get their own cottage back" {
  set_time_limit(120s)
  tab = sample_at("8:28")
  before = chart(tab)
  for tool in ["Lift", "Cottage"] {
    use_tool(tab, tool, 4, 10)
    use_tool(tab, tool, 2, 9)
  }

  expect tenant_at(tab, 4, 10) == "Kofi" and tenant_at(tab, 2, 9) == "Otis" and chart(tab) == before
}

test "a cottage on another square goes to the horn player who was lifted last" {
  set_time_limit(120s)
  tab = sample_at("8:28")
  use_tool(tab, "Lift", 2, 9)
  use_tool(tab, "Lift", 4, 10)
  use_tool(tab, "Cottage", 5, 10)
  expect tenant_at(tab, 5, 10) == "Kofi" and not tenants(tab).has("Otis")
  play_until(tab, "8:31")
  expect tab.has_text(css(".lineup"), "Otis has the solo")

  // It was only his solo that kept their train, so Kofi goes home as he leaves.
  play_until(tab, "8:32")
  expect tab.texts(css(".lineup b")) == ["Duet."] and activities(tab)[5] == "Going home"
}

// The drag lifts Kofi's cottage and then Otis's. Redo takes both at once, so in reading order.
test "a drag lifts cottages in the order that it passes them, and Redo in reading order" {
  set_time_limit(120s)
  (is_redone, tenant, row, times) = each(
    (false, "Otis", 2, "7:28 to 8:36, 9:48 to 11:00"),
    (true, "Kofi", 5, "7:28 to 8:32, 9:44 to 10:44"),
  )
  tab = sample_at("8:28")
  tab.click("Lift")
  drag(tab, [(4, 10), (2, 10), (2, 9)])
  if is_redone {
    tab.click("Undo")
    tab.click("Redo")
  }

  use_tool(tab, "Cottage", 5, 10)
  expect tenant_at(tab, 5, 10) == tenant and tab.texts(css(".bill b"))[row] == tenant
  expect billing(tab, row) == "The horn player plays {times}"
}

test "lifting a cottage and undoing that leaves its tenant playing" {
  tab = nells_line_at("7:24")
  expect activities(tab) == ["Playing", "Soloing"]
  use_tool(tab, "Lift", 2, 4)
  tab.click("Undo")
  already_heard = Speaker.cues.size
  tab.click("Play")
  wait(4s)
  expect clock(tab) == "7:32" and activities(tab) == ["Soloing", "Playing"]
  expect Speaker.cues[already_heard..].any(cue => cue.player.name() == "Nell")
}

test "a newcomer doesn't take the name of someone who may yet be put back" {
  tab = nells_line_at("7:14")
  use_tool(tab, "Lift", 2, 4)
  use_tool(tab, "Cottage", 3, 6)
  use_tool(tab, "Cottage", 2, 4)
  expect tenant_at(tab, 2, 4) == "Nell" and tenant_at(tab, 3, 6) == "Otis"
  expect billing(tab, 1).starts_with("The fiddler plays 7:12") and solos(tab, 1)[0] == "7:16"
  expect billing(tab, 2) == "The horn player plays 7:52 to 8:44, 9:24 to 10:12"
}

test "with no other cottage in the box, a newcomer takes the name that was just lifted" {
  tab = open_tab("/")
  load_plan(tab, ["", "", ".efghijkl", "", "", "", ".ab.cd"])
  tab.click("Play")
  tab.click("Pause")
  use_tool(tab, "Lift", 1, 6)
  use_tool(tab, "Cottage", 3, 6)
  expect tenant_at(tab, 3, 6) == "Nell" and billing(tab, 1) == "The horn player isn't coming"
}

test "once the board is cleared, nobody is waiting for a cottage" {
  tab = open_tab("/")
  choose(tab, "Lay the sample railway")
  use_tool(tab, "Lift", 4, 10)
  choose(tab, "Clear the board")
  use_tool(tab, "Cottage", 4, 10)
  expect tenant_at(tab, 4, 10) == "Nell"
}

test "once the next evening begins, nobody is waiting for a cottage" {
  is_next_evening = each(true, false)
  tab = sample_at("7:02")
  use_tool(tab, "Lift", 2, 4)
  use_tool(tab, "Lift", 4, 10)
  if is_next_evening { tab.click("Next evening") }
  use_tool(tab, "Cottage", 4, 10)
  expect tenant_at(tab, 4, 10) == if is_next_evening { "Nell" } else { "Kofi" }
  if is_next_evening {
    expect tab.is_visible("Play") and clock(tab) == "7:00"
    expect billing(tab, 1) == "The horn player plays 8:24 to 9:36"
  }
}

test "Ida stays at home after ten, however her cottage comes back" {
  set_time_limit(120s)
  tab = sample_at("10:26")
  use_tool(tab, "Lift", 15, 1)
  play_until(tab, "10:29")
  if each("Undo", "Cottage") == "Undo" {
    tab.click("Undo")
  } else {
    use_tool(tab, "Cottage", 15, 1)
  }

  expect tenant_at(tab, 15, 1) == "Ida"
  expect billing(tab, 3) == "The drummer plays 7:20 to 8:20, 9:12 to 10:04"

  // The chart ends at 11:36, which is 69 bars after 7:00.
  expect tab.attribute(css(".bill .bass svg"), "viewBox") == "0 0 69 10"
  play_until(tab, "10:36")
  expect activities(tab)[3] == "At home"
}

test "someone who's new after ten still gets a visit" {
  set_time_limit(120s)
  tab = sample_at("10:29")
  use_tool(tab, "Cottage", 16, 1)
  expect tenant_at(tab, 16, 1) == "Abe" and billing(tab, 8) == "The drummer plays 10:56 to 11:48"
}

// The squares from (1, 6) to (5, 6), of which the first two are by woods and the rest by water.
const street: List<Int> = [1, 2, 3, 4, 5]

fn is_by_woods(column: Int) -> Bool { column <= 2 }

fn street_names(tab: BrowserTab) -> List<Text> { street.map(column => tenant_at(tab, column, 6)) }

// README.md's rule for moving house, kept apart from the code that it checks. `lifted` has each
// name and column that has gone since the last bar line.
fn due_tenant(lifted: [(Text, Int)], housed: [Text], column: Int) -> Text {
  homeless = lifted.filter(it => not housed.has(it.0))
  alike = homeless.filter(it => is_by_woods(it.1) == is_by_woods(column))
  if alike.last_where(it => it.1 == column) is some(own) { return own.0 }
  if alike.last() is some(latest) { return latest.0 }

  names = List.filled_by(12, number => Musician { number, instrument: :horn }.name())
  box = names.filter(name => not housed.has(name))
  box.first_where(name => homeless.all(it => it.0 != name)) else box.first() else ""
}

type Move = build | lift | sweep | undo | redo | one_beat | start_again | other_tab

// Building and lifting come up more often, so that several people are without a cottage at once.
const moves: List<Move> =
  Move.all + [:build, :build, :build, :build, :build, :lift, :lift, :one_beat]

test "however cottages come and go, each new one goes to whoever is due it" {
  set_time_limit(120s)
  var rng = random.new(each(1, 2, 3))

  // With eight more cottages, the box runs out.
  others = each("", ".efghijkl")
  tab = open_tab("/")
  tab.set_frame_rate(1)
  load_plan(tab, ["", "", others, "", "", "", ".db.ac"])
  tab.click("Play")
  tab.click("Pause")

  var lifted = List<(Text, Int)>(), beat = 0, before = street_names(tab)
  for _ in 0..70 {
    housed = tenants(tab)
    (move, column, far_end) = (moves[rng.below(moves.size)], 1 + rng.below(5), 1 + rng.below(5))
    match move {
      :build | :lift => {
        tab.press(if move == :build { "3" } else { "4" })
        drag(tab, [(column, 6)])
      }
      :sweep => {
        tab.press("4")
        drag(tab, [(column, 6), (far_end, 6)])
      }
      :undo => tab.press("ctrl+z")
      :redo => tab.press("ctrl+shift+z")
      :one_beat => {
        beat += 1
        play_until(tab, evening.clock_time(beat))
      }
      :start_again => {
        beat = 0
        tab.click("Start again")
      }
      :other_tab => {
        var layout = layout_of(saved_plan(tab))
        layout.apply(:lift, Cell(column, 6), [])
        save_from_another_tab(tab, plan_of(layout))
      }
    }

    after = street_names(tab)
    if move == :build and before[column - 1] == "" {
      expect after[column - 1] == due_tenant(lifted, housed, column)
    }

    // A drag lifts cottages as it passes them. Any others that go together count from the west.
    for at in if move == :sweep and far_end < column { street.reversed() } else { street } {
      if before[at - 1] != "" and after[at - 1] == "" { lifted.push((before[at - 1], at)) }
    }

    if move is :one_beat | :start_again and beat % 4 == 0 { lifted.clear() }
    before = after
  }
}

fn saved_plan(tab: BrowserTab) -> List<Text> {
  json.decode<Saved>(tab.stored(:local, "railway") else panic("the railway has been saved")).plan
}

data Saved { plan: List<Text> }
Saved is Json
