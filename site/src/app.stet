import widgets/toasts
import ./board/board { Board }
import ./panels/toolbar { Toolbar }

view Page() {
  <main class="dark">
    <header class="masthead"><h1>"Last Train " <em>"to the"</em> " Jam"</h1></header>
    <div class="model">
      <Toolbar/>
      <Board/>
    </div>
    <toasts.ToastList/>
  </main>
}
