import widgets/toasts
import widgets/tooltips
import ./board/board { Board }
import ./panels/bill { Bill }
import ./panels/goals { Goals }
import ./panels/masthead { Masthead }
import ./panels/now_playing { NowPlaying }
import ./panels/timetable_card { TimetableCard }
import ./panels/toolbar { Toolbar }
import ./stage/stage { Stage }
import ./state/card
import ./state/edits
import ./state/keys
import ./state/session
import ./state/speaker { Speaker, WebAudio }
import ./state/strokes
import ./state/workshop

with Speaker = WebAudio {}

// Only the evening's own beat makes any sound.
claim never uses Speaker.play_beat except [session.sound_beat]

// A board that's replaced whole never inherits the old evening.
claim never uses edits.replace_with except [session.replace_board]

// These are the only ways to change the layout, so nothing else can replace the board.
claim never uses workshop.change_to except [
  workshop.apply_if_allowed, strokes.take_back, card.change_timetable, edits.replace_with,
  edits.undo, edits.redo, edits.follow_other_tab,
]

view Page() {
  <main class="dark" on.keydown={keys.press_anywhere(event)}>
    <Masthead/>
    <div class="model">
      <Stage/>
      <Toolbar/>
      <Board/>
    </div>
    <aside>
      <NowPlaying/>
      <Bill/>
      if card.current is some(shown) { <TimetableCard shown={shown}/> }
      <Goals/>
    </aside>
    <toasts.ToastList/>
    <tooltips.Tooltips/>
  </main>
}
