// Under the Eye: a game about insuring the roofs of a chain of islands.
import widgets/tooltips
import ./game
import ./views/ending { Ending }
import ./views/plan { Plan }
import ./views/report { Report }
import ./views/stage { Stage }
import ./views/top_bar { TopBar }

view Page() {
  <div class="game dark">
    <TopBar/>
    <main><Stage/></main>
    <aside class="desk" tabindex="-1">
      if game.office.is_selling {
        <Plan/>
      } else if game.office.is_finished() {
        <Ending/>
      } else {
        <Report/>
      }
    </aside>
    <tooltips.Tooltips/>
  </div>
}
