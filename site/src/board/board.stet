// The model railway, seen from above. What moves is on its own layer, so the scenery isn't redrawn.
import ../rules/grid { Cell }
import ../state/keys
import ../state/session
import ../state/workshop
import ./buildings { Buildings, Footpaths, Forecourt, Names }
import ./cursor { Cursor }
import ./dusk { Dusk }
import ./geometry { height, width }
import ./guide { Guide }
import ./landscape { Features, Terrain }
import ./track { Track }
import ./trains { Trains }

pub view Board() {
  <div class="baseboard">
    <div
      id="board"
      class.sliding={workshop.is_sliding}
      role="application"
      aria-label="The board. The arrow keys move, and Enter uses the tool."
      tabindex="0"
      on.keydown={keys.press_on_board(event)}
      on.pointerdown={if event.button == 0 { workshop.press(event.id, cell_under(event)) }}
      on.pointermove={workshop.point(event.id, cell_under(event))}
      on.pointerup={
        if event.button == 0 {
          session.start_once(workshop.release(event.id) else workshop.tool)
        }
      }
      on.pointercancel={workshop.cancel(event.id)}
      // A release goes unheard if a menu or another window takes the mouse, or another button is
      // still down, but this still comes.
      on.lostpointercapture={
        if workshop.release(event.id) is some(used) { session.start_once(used) }
      }
      // Opening a card may scroll the page, and the tap mustn't go on to click what's there
      // instead.
      on.touchend={
        if workshop.tool == :timetable and not workshop.is_sliding { event.prevent_default() }
      }
      on.pointerleave={workshop.leave()}
    >
      <svg viewBox="0 0 {width} {height}" aria-hidden="true">
        <Terrain/>
        <Forecourt/>
        <Footpaths network={session.rails}/>
        <Features layout={workshop.built}/>
        <Track network={session.rails}/>
        <Buildings network={session.rails}/>
      </svg>
      <svg viewBox="0 0 {width} {height}" aria-hidden="true">
        <Dusk network={session.rails} darkness={session.darkness}/>
      </svg>
      <svg viewBox="0 0 {width} {height}" role="img" aria-label="The valley">
        <Trains service={session.tonight.service}/>
        <Names network={session.rails}/>
        <Guide/>
        <Cursor/>
      </svg>
    </div>
  </div>
}

// A drag may go on past the edge, where it gives a square that's just off the board.
fn cell_under(event: PointerEvent) -> Cell {
  column = (event.x / event.width * F64(grid.columns)).floor()
  row = (event.y / event.height * F64(grid.rows)).floor()
  Cell(column.to_int_clamped(-1, grid.columns), row.to_int_clamped(-1, grid.rows))
}
