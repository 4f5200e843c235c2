import widgets/toasts
import ./board/board { Board }
import ./panels/masthead { Masthead }
import ./panels/toolbar { Toolbar }

view Page() {
  <main class="dark">
    <Masthead/>
    <div class="model">
      <Toolbar/>
      <Board/>
    </div>
    <toasts.ToastList/>
  </main>
}
