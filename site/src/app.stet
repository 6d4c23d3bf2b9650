import widgets/tooltips
import ./bench { Bench }

view Page() {
  <main class="game dark">
    <header><h1>"A Room From Its Echoes"</h1></header>
    <div class="sides"><Bench/></div>
    <tooltips.Tooltips/>
  </main>
}
