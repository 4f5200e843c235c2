import widgets/toasts
import widgets/tooltips
import ./board/board { Board }
import ./panels/bill { Bill }
import ./panels/goals { Goals }
import ./panels/masthead { Masthead }
import ./panels/now_playing { NowPlaying }
import ./panels/timetable_card { TimetableCard }
import ./panels/toolbar { Toolbar }
import ./stage/stage { Stage }
import ./state/keys
import ./state/session
import ./state/speaker { Speaker, WebAudio }
import ./state/workshop

with Speaker = WebAudio {}

// Only the evening's own beat makes any sound.
claim never uses Speaker.play_beat except [session.sound_beat]

// A board that's replaced whole never inherits the old evening.
claim never uses workshop.replace_with except [session.replace_board]

view Page() {
  <main class="dark" on.keydown={keys.press_anywhere(event)}>
    <Masthead/>
    <div class="model">
      <Stage/>
      <Toolbar/>
      <Board/>
    </div>
    <aside>
      <NowPlaying/>
      <Bill/>
      if workshop.card is some(card) { <TimetableCard card={card}/> }
      <Goals/>
    </aside>
    <toasts.ToastList/>
    <tooltips.Tooltips/>
  </main>
}
