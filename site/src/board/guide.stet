// An arrow across the gap in the first village's line, until the player changes the board.
import ../rules/grid { Cell }
import ../rules/plan_text { layout_of }
import ../rules/samples
import ../state/tools
import ../state/workshop
import ./geometry { on_square }

pub live is_untouched = workshop.built == layout_of(samples.first_village)

pub view Guide() {
  if not @is_untouched or tools.tool != :build(:track) { return }
  <g transform={on_square(Cell(6, 5))}>
    <path class="dashes" d="M-88 0h150"/>
    <path d="M58 -10l12 10 -12 10"/>
    <rect x="-88" y="22" width="176" height="30" rx="15"/>
    <text y="42">"Drag here to lay track"</text>
  </g>
}
