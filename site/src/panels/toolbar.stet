// The tools, and a line about what the chosen one will do.
import icons { Icon }
import widgets/menus
import widgets/toasts
import ../rules/samples
import ../rules/valley
import ../state/edits
import ../state/session
import ../state/strokes
import ../state/tools { Tool }
import ../state/workshop

table title(tool: Tool) -> Str {
  :build(:track)   => "Track"
  :build(:halt)    => "Halt"
  :build(:cottage) => "Cottage"
  :build(:lift)    => "Lift"
  :timetable       => "Timetable"
}

fn icon(tool: Tool) -> icons.Drawing {
  match tool {
    :build(:track) => icons.train_track
    :build(:halt) => icons.signpost
    :build(:cottage) => icons.house
    :build(:lift) => icons.eraser
    :timetable => icons.clock
  }
}

live advice: Text = match tools.tool {
  _ if tools.is_sliding => "Swipe to see the rest of the valley."
  :build(:track) => "Drag to lay track. It joins up by itself."
  :build(:halt) => "Put a halt beside the track. Each has a train with three seats."
  :build(:cottage) =>
    cottage_advice() else "Woods bring a fiddler, water a horn player, and hills a drummer."
  :build(:lift) => "Click or drag to lift pieces off the board."
  :timetable => "Pick a halt, and say when its train runs."
}

fn cottage_advice() -> Text? {
  cell = try strokes.cursor
  if workshop.built.refusal(:cottage, cell) is not none { return none }
  "A {(try valley.instrument_at(cell)).player} would live here."
}

fn replace_board(plan: [Text]) {
  if session.replace_board(plan) { toasts.show("Undo brings your railway back.") }
}

pub view Toolbar() {
  <div class="toolbar">
    <div class="tools" role="group" aria-label="Tools">
      for i, tool in tools.all key i {
        <button
          aria-pressed={tools.tool == tool and not tools.is_sliding}
          on.click={tools.choose(tool)}
        >
          <Icon name={icon(tool)}/>
          {title(tool)}
        </button>
      }
      <button class="slide" aria-pressed={tools.is_sliding} on.click={tools.toggle_sliding()}>
        <Icon name={icons.hand}/>
        "Slide"
      </button>
    </div>
    <div class="advice"><p>{@advice}</p></div>
    <button
      class="icon ghost"
      aria-label="Undo"
      data-tip="Undo"
      disabled={edits.history.earlier.is_empty()}
      on.click={edits.undo()}
    >
      <Icon name={icons.undo_2}/>
    </button>
    <button
      class="icon ghost"
      aria-label="Redo"
      data-tip="Redo"
      disabled={edits.history.later.is_empty()}
      on.click={edits.redo()}
    >
      <Icon name={icons.redo_2}/>
    </button>
    <menus.Menu class="icon ghost" aria-label="More">
      view label() { <Icon name={icons.ellipsis}/> }
      <menus.MenuItem on.click={replace_board(samples.whole_valley)}>
        "Lay the sample railway"
      </menus.MenuItem>
      <menus.MenuItem on.click={replace_board([])}>"Clear the board"</menus.MenuItem>
    </menus.Menu>
  </div>
}
