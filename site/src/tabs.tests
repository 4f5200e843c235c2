// Several tabs, which share one railway and its history.
import random
import test_tabs { BrowserTab, css, open_tab }
import ./helpers/listener { Listener }
import ./helpers/shown { halts, marks, rails, settings, tenants }
import ./helpers/steps {
  bowfields_settings, choose, drag, load_plan, make_my_railway, open_bowfields_card, point,
}
import ./rules/grid { Side }
import ./rules/plans
import ./state/speaker { Speaker }

with test_tabs

test "another tab's change is followed, and neither Undo nor a stroke in progress erases it" {
  tab = open_tab("/")
  drag(tab, [(11, 5)])
  point(tab, 12, 5)
  tab.pointer_down()
  tab.store(:local, "railway", `{"plan":["","","",".b.A"]}`)
  tab.pointer_up()
  expect tenants(tab) == ["Otis"] and tab.is_disabled("Undo")
}

test "Undo takes back what a closed tab did" {
  tab = open_tab("/")
  make_my_railway(tab)
  other = open_tab("/")
  choose(other, "Clear the board")
  other.close()
  expect tenants(tab) == [] and halts(tab) == []
  tab.click("Undo")
  expect tenants(tab) == ["Nell", "Otis"]
}

test "two open cards follow each other, and each change is one step in both tabs" {
  tab = open_bowfields_card()
  other = open_tab("/")
  expect bowfields_settings(other) == ["7:00", "16 min", "off"]
  tab.type("First train", "8:00")
  other.type("Layover", "48 min")
  tab.click("Wait for solos")
  for expected in ["8:00, 48 min, on", "8:00, 48 min, off", "8:00, 16 min, off"] {
    expect settings(tab).join(", ") == expected and settings(other) == settings(tab)
    other.click("Undo")
  }

  expect marks(tab) == 0
}

// News of a save takes a moment to reach the other tabs.
test "nothing erases another tab's change, even before this tab has heard of it" {
  attempt = each("stroke", "Undo", "Redo", "Clear the board")
  tab = open_tab("/")
  for item in ["Clear the board", "Lay the sample railway"] { choose(tab, item) }
  tab.click("Undo")
  if attempt == "stroke" {
    point(tab, 0, 3)
    tab.pointer_down()
  }

  other = open_tab("/", browser: "elsewhere")
  load_plan(other, plans.shared_line)
  choose(other, "Lay the sample railway")
  other.click("Undo")
  tab.store(:local, "railway", other.stored(:local, "railway"), is_heard: false)
  match attempt {
    "stroke" => tab.pointer_up()
    "Clear the board" => choose(tab, attempt)
    else => tab.click(attempt)
  }

  tab.reload()
  if attempt is "Redo" | "Clear the board" { tab.click("Undo") }
  expect tenants(tab) == ["Nell", "Otis"] and tab.is_disabled("Undo")
}

test "a setting doesn't erase another tab's change that this tab hasn't yet heard of" {
  tab = open_bowfields_card()
  other = open_tab("/", browser: "elsewhere")
  is_moved = each(false, true)
  row = if is_moved { "....A===" } else { "...A====........... A:60,16,1" }
  load_plan(other, ["", "", "", "", "..a", row])
  tab.store(:local, "railway", other.stored(:local, "railway"), is_heard: false)
  tab.type("Layover", "48 min")
  if is_moved {
    expect tab.count(css("#timetable")) == 0 and marks(tab) == 0 and tab.is_disabled("Undo")
  } else {
    expect settings(tab) == ["8:00", "48 min", "on"]
  }
}

type Move = lay | lift | sample | clear | undo | redo | reload | close_and_reopen

// Undo and Redo come up more often, so that they go several steps deep.
const moves: List<Move> = Move.all + [:lay, :undo, :undo, :undo, :redo]

table arrow_toward(side: Side) -> Str {
  :north => "up"
  :east  => "right"
  :south => "down"
  :west  => "left"
}

// With no cursor, an arrow key brings one out on that side of the junction.
fn use_beside_junction(tab: BrowserTab, tool_key: Str, side: Side) {
  tab.fire_event(css("#board"), "pointerleave")
  for key in [tool_key, arrow_toward(side), "enter"] { tab.press_in(css("#board"), key) }
}

fn railway_shown(tab: BrowserTab) -> List<Text> { rails(tab) + halts(tab) + tenants(tab) }

// The model is a list of the railways that have been shown, and knows nothing of tabs or reloads.
test "two tabs go back and forth through one list of railways, whenever they reload"
    with Speaker = Listener {} {
  set_time_limit(120s)
  var rng = random.new(each(1, 2, 3, 4))
  var tabs = [open_tab("/"), open_tab("/")]
  var railways: List<List<Text>> = [railway_shown(tabs[0])], at = 0
  for _ in 0..40 {
    edit tab = tabs[rng.below(2)]
    (move, side) = (moves[rng.below(moves.size)], Side.all[rng.below(4)])
    match move {
      :lay => use_beside_junction(tab, "1", side)
      :lift => use_beside_junction(tab, "4", side)
      :sample => choose(tab, "Lay the sample railway")
      :clear => choose(tab, "Clear the board")
      :undo => tab.press_in(css("#board"), "ctrl+z")
      :redo => tab.press_in(css("#board"), "ctrl+shift+z")
      :reload => tab.reload()
      :close_and_reopen => {
        tab.close()
        tab = open_tab("/")
      }
    }

    match move {
      :undo => at = max(at - 1, 0)
      :redo => at = min(at + 1, railways.size - 1)
      :reload | :close_and_reopen => {}
      else => if railway_shown(tab) != railways[at] {
        at += 1
        railways.truncate(at)
        railways.push(railway_shown(tab))
      }
    }

    for either in tabs {
      expect railway_shown(either) == railways[at]
      expect either.is_enabled("Undo") == (at > 0)
      expect either.is_enabled("Redo") == (at < railways.size - 1)
    }
  }
}
