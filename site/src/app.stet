// Under the Eye: a game about insuring the roofs of a chain of islands.
import widgets/tooltips
import ./views/plan { Plan }
import ./views/stage { Stage }
import ./views/top_bar { TopBar }

view Page() {
  <div class="game dark">
    <TopBar/>
    <main><Stage/></main>
    <aside class="desk"><Plan/></aside>
    <tooltips.Tooltips/>
  </div>
}
