// The tool that the player has chosen.
import ../rules/grid { Cell }
import ../rules/layout { BuildingTool }
import ./workshop

// Timetable only opens a halt's card, so the building rules know nothing of it.
pub type Tool = build(BuildingTool) | timetable

pub const all: List<Tool> = BuildingTool.all.map(it => Tool.build(it)) + [:timetable]

pub var tool = Tool.build(:track)

// A finger can slide the board along instead of building on it.
pub var is_sliding = false

pub fn choose(chosen: Tool) {
  @tool = chosen
  @is_sliding = false
}

pub fn toggle_sliding() { @is_sliding = not @is_sliding }

// Why the tool can't be used on this square, or none if it can.
pub fn refusal(used: Tool, cell: Cell) -> Text? {
  match used {
    :build(building) => (try workshop.built.refusal(building, cell)).reason
    :timetable if workshop.built.halt_at(cell) is none => "Choose a halt to see its timetable."
    :timetable => none
  }
}
