// The tools, and a line about what the chosen one will do.
import icons { Icon }
import ../rules/layout { Tool }
import ../rules/valley
import ../state/workshop

table label(tool: Tool) -> Str {
  :track   => "Track"
  :halt    => "Halt"
  :cottage => "Cottage"
  :lift    => "Lift"
}

fn icon(tool: Tool) -> icons.Drawing {
  match tool {
    :track => icons.train_track
    :halt => icons.signpost
    :cottage => icons.house
    :lift => icons.eraser
  }
}

live advice: Text = match workshop.tool {
  :track => "Drag to lay track. It joins up by itself."
  :halt => "Put a halt beside the track. Each has a train with three seats."
  :cottage =>
    cottage_advice() else "Woods bring a fiddler, water a horn player, and hills a drummer."
  :lift => "Click or drag to lift pieces off the board."
}

fn cottage_advice() -> Text? {
  cell = try workshop.cursor
  if workshop.built.refusal(:cottage, cell) is not none { return none }
  "A {(try valley.instrument_at(cell)).player} would live here."
}

pub view Toolbar() {
  <div class="toolbar">
    <div class="tools" role="group" aria-label="Tools">
      for tool in Tool.all {
        <button aria-pressed={workshop.tool == tool} on.click={workshop.choose(tool)}>
          <Icon name={icon(tool)}/>
          {label(tool)}
        </button>
      }
    </div>
    <p class="advice">{@advice}</p>
  </div>
}
