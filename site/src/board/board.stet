// The model railway, seen from above. What moves is on its own layer, so the scenery isn't redrawn.
import page
import ../rules/grid { Cell }
import ../state/keys
import ../state/session
import ../state/strokes
import ../state/tonight
import ../state/tools
import ../state/workshop
import ./buildings { Buildings, Footpaths, Forecourt, Names }
import ./cursor { Cursor }
import ./dusk { Dusk }
import ./geometry { height, width }
import ./guide { Guide }
import ./landscape { Features, Terrain }
import ./track { Track }
import ./trains { Trains }

// A pointer that's over the board, and where it is in the window.
data Hover { pointer: Int, x: F64, y: F64 }

pub view Board() {
  var hover: Hover? = none

  // Scrolling or resizing moves the board with no word from the mouse, and the preview has to stay
  // on the square that a click would build on. In a stroke, following it would build.
  task keep_cursor_under_mouse {
    run while @hover is not none and not strokes.is_in_stroke

    await page.watch_rect("#board", box => {
      at = @hover else return
      board = box else return
      strokes.point_again(
        at.pointer,
        cell_at((at.x - board.x) / board.width, (at.y - board.y) / board.height),
      )
    })
  }

  <div class="baseboard">
    <div
      id="board"
      class.sliding={tools.is_sliding}
      role="application"
      aria-label="The board. The arrow keys move, and Enter uses the tool."
      tabindex="0"
      on.keydown={keys.press_on_board(event)}
      on.pointerdown={if event.button == 0 { strokes.press(event.id, cell_under(event)) }}
      on.pointermove={
        @hover = Hover { pointer: event.id, x: event.client_x, y: event.client_y }
        strokes.point(event.id, cell_under(event))
      }
      on.pointerup={if event.button == 0 { strokes.release(event.id) }}
      on.pointercancel={strokes.cancel(event.id)}
      // A release goes unheard if a menu or another window takes the mouse, or another button is
      // still down, but this still comes.
      on.lostpointercapture={strokes.lose(event.id)}
      // Opening a card may scroll the page, and the tap mustn't go on to click what's there
      // instead.
      on.touchend={if tools.tool == :timetable and not tools.is_sliding { event.prevent_default() }}
      on.pointerleave={
        @hover = none
        strokes.leave()
      }
    >
      <svg viewBox="0 0 {width} {height}" aria-hidden="true">
        <Terrain/>
        <Forecourt/>
        <Footpaths network={session.rails}/>
        <Features layout={workshop.built}/>
        <Track network={session.rails}/>
        <Buildings network={session.rails}/>
      </svg>
      <svg viewBox="0 0 {width} {height}" aria-hidden="true">
        <Dusk network={session.rails} darkness={session.darkness}/>
      </svg>
      <svg viewBox="0 0 {width} {height}" role="img" aria-label="The valley">
        <Trains service={tonight.evening.service}/>
        <Names network={session.rails}/>
        <Guide/>
        <Cursor/>
      </svg>
    </div>
  </div>
}

fn cell_under(event: PointerEvent) -> Cell {
  cell_at(event.x / event.width, event.y / event.height)
}

// `across` and `down` go from 0 to 1. A drag may go on past the edge, where it gives a square
// that's just off the board.
fn cell_at(across: F64, down: F64) -> Cell {
  column = (across * F64(grid.columns)).floor()
  row = (down * F64(grid.rows)).floor()
  Cell(column.to_int_clamped(-1, grid.columns), row.to_int_clamped(-1, grid.rows))
}
