import widgets/toasts
import ./board/board { Board }
import ./panels/masthead { Masthead }
import ./panels/toolbar { Toolbar }
import ./stage/stage { Stage }
import ./state/speaker { Speaker, WebAudio }

with Speaker = WebAudio {}

view Page() {
  <main class="dark">
    <Masthead/>
    <div class="model">
      <Stage/>
      <Toolbar/>
      <Board/>
    </div>
    <toasts.ToastList/>
  </main>
}
