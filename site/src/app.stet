// Under the Eye: a game about insuring the roofs of a chain of islands.
import widgets/tabs
import widgets/tooltips
import ./game
import ./selection
import ./views/ending { Ending }
import ./views/households { Households }
import ./views/ledger { Ledger }
import ./views/plan { Plan }
import ./views/report { Report }
import ./views/stage { Stage }
import ./views/top_bar { TopBar }

view Page() {
  <div class="game dark">
    <TopBar/>
    <main>
      <tabs.Panel id="screens">
        match selection.screen {
          :map => <Stage/>
          :households => <Households/>
          :ledger => <Ledger/>
        }
      </tabs.Panel>
    </main>
    <aside class="desk" tabindex="-1">
      if game.office.is_selling {
        <Plan/>
      } else if game.office.is_finished() {
        <Ending/>
      } else {
        <Report/>
      }
    </aside>
    <tooltips.Tooltips/>
  </div>
}
