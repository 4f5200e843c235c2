// The keyboard, which can do all that the pointer can.
import widgets/shortcuts { Command }
import ../rules/grid { Cell, Side }
import ../rules/valley
import ./card
import ./edits
import ./session
import ./strokes
import ./tools { Tool }

pub type Action = choose(Tool) | play_or_pause | mute | undo | redo

pub const commands: List<Command<Action>> = [
  Command { id: :choose(:build(:track)), label: "Track", keys: "1" },
  Command { id: :choose(:build(:halt)), label: "Halt", keys: "2" },
  Command { id: :choose(:build(:cottage)), label: "Cottage", keys: "3" },
  Command { id: :choose(:build(:lift)), label: "Lift", keys: "4" },
  Command { id: :choose(:timetable), label: "Timetable", keys: "5" },
  Command { id: :play_or_pause, label: "Play or pause", keys: "p" },
  Command { id: :mute, label: "Mute", keys: "m" },
  Command { id: :undo, label: "Undo", keys: "mod+z" },
  Command { id: :redo, label: "Redo", keys: "mod+shift+z" },
]

// The keyboard acts as one more pointer, with an id that no real one has.
const keyboard = -2

var listener = shortcuts.Listener()

pub fn press_anywhere(event: KeyEvent) {
  if event.key == "Escape" { card.close() }
  chosen = @listener.press(event, commands) else return
  match chosen {
    :choose(tool) => tools.choose(tool)
    :play_or_pause => session.toggle()
    :mute => session.toggle_mute()
    :undo => edits.undo()
    :redo => edits.redo()
  }
}

pub fn press_on_board(event: KeyEvent) {
  if event.ctrl or event.alt or event.meta { return }
  match event.key {
    "ArrowUp" => step(:north, event.shift)
    "ArrowRight" => step(:east, event.shift)
    "ArrowDown" => step(:south, event.shift)
    "ArrowLeft" => step(:west, event.shift)
    "Enter" | " " => use_tool()
    else => return
  }

  event.prevent_default()
}

// If there's no cursor, the first arrow key brings one out beside the junction.
fn step(side: Side, is_building: Bool) {
  here = strokes.cursor else return move_cursor(valley.approach(side))
  if not here.beside(side).is_on_board() { return }
  move_cursor(here.beside(side))
  if is_building { use_tool() }
}

// The arrows don't scroll the board, so it has to follow the cursor.
fn move_cursor(cell: Cell) {
  strokes.point(keyboard, cell)
  Window.scroll_into_view("cursor")
}

fn use_tool() {
  strokes.press(keyboard, strokes.cursor else return)
  strokes.release(keyboard)
}
