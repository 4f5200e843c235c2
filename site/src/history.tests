// Undo and Redo, across reloads and tabs.
import random
import test_tabs { BrowserTab, css, open_tab }
import ./helpers/listener { Listener }
import ./helpers/shown { halts, tenants }
import ./helpers/steps { choose, drag, load_plan, make_my_railway, point }
import ./rules/grid { Side }
import ./rules/plans
import ./state/speaker { Speaker }

with test_tabs, Speaker = Listener {}

const the_seven: List<Text> = ["Nell", "Otis", "Ida", "Joss", "Mabel", "Kofi", "Rosa"]

test "my railway comes back after the sample and a reload" {
  tab = open_tab("/")
  make_my_railway(tab)
  choose(tab, "Lay the sample railway")
  expect tenants(tab) == the_seven and tab.is_visible("Undo brings your railway back.")
  tab.reload()
  expect tab.is_enabled("Undo")
  tab.click("Undo")
  expect tenants(tab) == ["Nell", "Otis"] and halts(tab) == ["Bowfield"]
  tab.reload()
  tab.click("Redo")
  expect tenants(tab) == the_seven
}

test "Undo goes back in order after a reload, and new track ends Redo for good" {
  tab = open_tab("/")
  make_my_railway(tab)
  choose(tab, "Lay the sample railway")
  choose(tab, "Clear the board")
  tab.reload()
  tab.click("Undo")
  expect tenants(tab) == the_seven
  tab.click("Undo")
  expect tenants(tab) == ["Nell", "Otis"] and halts(tab) == ["Bowfield"]
  tab.click("Undo")
  expect tenants(tab) == ["Nell"] and halts(tab) == ["Bowfield"]
  tab.click("Undo")
  expect tenants(tab) == ["Nell"] and halts(tab) == ["Bowfield", "no line"]
  expect tab.is_disabled("Undo")

  tab.reload()
  expect tab.is_enabled("Redo")
  drag(tab, [(0, 3)])
  expect tab.is_disabled("Redo")
  tab.reload()
  expect tab.is_disabled("Redo")
}

// The rails as they're drawn, whatever order they were laid in.
fn rails(tab: BrowserTab) -> List<Text> {
  (tab.attribute(css(".ballast"), "d") else "").split('M').map(part => Text(part)).sorted()
}

test "after sixty squares and a reload, fifty Undos leave the first ten" {
  set_time_limit(120s)
  tab = open_tab("/")
  tab.set_frame_rate(1)
  var first_ten = List<Text>()
  for square in 0..60 {
    drag(tab, [(square % 19, square / 19)])
    if square == 9 { first_ten = rails(tab) }
  }

  expect rails(tab) != first_ten
  tab.reload()
  for _ in 0..50 { tab.click("Undo") }
  expect rails(tab) == first_ten
}

test "Undo takes back what a closed tab did" {
  tab = open_tab("/")
  make_my_railway(tab)
  other = open_tab("/")
  choose(other, "Clear the board")
  other.close()
  expect tenants(tab) == [] and halts(tab) == []
  tab.click("Undo")
  expect tenants(tab) == ["Nell", "Otis"]
}

test "a railway that was saved with no history opens as it is, and Undo comes back to it" {
  tab = open_tab("/")
  load_plan(tab, plans.shared_line)
  expect tenants(tab) == ["Nell", "Otis"] and tab.is_disabled("Undo")
  opened = rails(tab)
  drag(tab, [(0, 3)])
  tab.reload()
  expect rails(tab) != opened
  tab.click("Undo")
  expect rails(tab) == opened and tenants(tab) == ["Nell", "Otis"] and tab.is_disabled("Undo")
}

type Move = lay | lift | sample | clear | undo | redo | reload | close_and_reopen

// Undo and Redo come up more often, so that they go several steps deep.
const moves: List<Move> = Move.all + [:lay, :undo, :undo, :undo, :redo]

table arrow_toward(side: Side) -> Str {
  :north => "up"
  :east  => "right"
  :south => "down"
  :west  => "left"
}

// With no cursor, an arrow key brings one out on that side of the junction.
fn use_beside_junction(tab: BrowserTab, tool_key: Str, side: Side) {
  tab.fire_event(css("#board"), "pointerleave")
  for key in [tool_key, arrow_toward(side), "enter"] { tab.press_in(css("#board"), key) }
}

fn railway_shown(tab: BrowserTab) -> List<Text> { rails(tab) + halts(tab) + tenants(tab) }

// The model is a list of the railways that have been shown, and knows nothing of tabs or reloads.
test "two tabs go back and forth through one list of railways, whenever they reload" {
  set_time_limit(120s)
  var rng = random.new(each(1, 2, 3, 4))
  var tabs = [open_tab("/"), open_tab("/")]
  var railways: List<List<Text>> = [railway_shown(tabs[0])], at = 0
  for _ in 0..40 {
    edit tab = tabs[rng.below(2)]
    (move, side) = (moves[rng.below(moves.size)], Side.all[rng.below(4)])
    match move {
      :lay => use_beside_junction(tab, "1", side)
      :lift => use_beside_junction(tab, "4", side)
      :sample => choose(tab, "Lay the sample railway")
      :clear => choose(tab, "Clear the board")
      :undo => tab.press_in(css("#board"), "ctrl+z")
      :redo => tab.press_in(css("#board"), "ctrl+shift+z")
      :reload => tab.reload()
      :close_and_reopen => {
        tab.close()
        tab = open_tab("/")
      }
    }

    match move {
      :undo => at = max(at - 1, 0)
      :redo => at = min(at + 1, railways.size - 1)
      :reload | :close_and_reopen => {}
      else => if railway_shown(tab) != railways[at] {
        at += 1
        railways.truncate(at)
        railways.push(railway_shown(tab))
      }
    }

    for either in tabs {
      expect railway_shown(either) == railways[at]
      expect either.is_enabled("Undo") == (at > 0)
      expect either.is_enabled("Redo") == (at < railways.size - 1)
    }
  }
}

// News of a save takes a moment to reach the other tabs.
test "nothing erases another tab's change, even before this tab has heard of it" {
  attempt = each("stroke", "Undo", "Redo", "Clear the board")
  tab = open_tab("/")
  for item in ["Clear the board", "Lay the sample railway"] { choose(tab, item) }
  tab.click("Undo")
  if attempt == "stroke" {
    point(tab, 0, 3)
    tab.pointer_down()
  }

  other = open_tab("/", browser: "elsewhere")
  load_plan(other, plans.shared_line)
  choose(other, "Lay the sample railway")
  other.click("Undo")
  tab.store(:local, "railway", other.stored(:local, "railway"), is_heard: false)
  match attempt {
    "stroke" => tab.pointer_up()
    "Clear the board" => choose(tab, attempt)
    else => tab.click(attempt)
  }

  tab.reload()
  if attempt is "Redo" | "Clear the board" { tab.click("Undo") }
  expect tenants(tab) == ["Nell", "Otis"] and tab.is_disabled("Undo")
}
