// The square under the pointer, with a preview of what the tool would put there.
import ../rules/grid { Cell }
import ../rules/layout { BuildingTool }
import ../rules/network { longest_walk }
import ../rules/valley
import ../state/strokes
import ../state/tools
import ../state/workshop
import ./buildings { CottageDrawing, HaltDrawing }
import ./geometry { on_square }

pub view Cursor() {
  if tools.is_sliding { return }
  if tools.tool == :build(:cottage) {
    for halt in workshop.joined.halts { <Catchment cell={halt.cell}/> }
  }

  cell = strokes.cursor else return
  is_allowed = tools.refusal(tools.tool, cell) is none

  if is_allowed and tools.tool == :build(:halt) { <Catchment cell={cell}/> }
  <g id="cursor" class="cursor" class.refused={not is_allowed} transform={on_square(cell)}>
    <rect x="-29" y="-29" width="58" height="58" rx="9"/>
    if is_allowed and tools.tool is :build(tool) { <Preview tool={tool} cell={cell}/> }
  </g>
}

view Preview(tool: BuildingTool, cell: Cell) {
  match (workshop.piece_for(tool, cell), valley.instrument_at(cell)) {
    (some(:halt(number)), _) => <g class="preview livery-{number}"><HaltDrawing exit={:east}/></g>
    (some(:cottage(_)), some(instrument)) => <g class="preview {instrument.name}">
      <CottageDrawing/>
    </g>
    else => {}
  }
}

// The squares from which a musician would walk to a halt.
view Catchment(cell: Cell) {
  reach = (F64(longest_walk) + 0.5) * geometry.square

  <rect
    class="catchment"
    transform={on_square(cell)}
    x={-reach}
    y={-reach}
    width={2.0 * reach}
    height={2.0 * reach}
    rx="16"
  />
}
