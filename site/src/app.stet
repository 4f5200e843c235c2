import ./board/board { Board }
import ./rules/layout { Layout }
import ./rules/network { Network }
import ./rules/samples

view Page() {
  <main class="dark">
    <header class="masthead"><h1>"Last Train " <em>"to the"</em> " Jam"</h1></header>
    <div class="model">
      <Board network={Network(Layout.from_plan(samples.first_village))}/>
    </div>
  </main>
}
