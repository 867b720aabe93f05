// Under the Eye: a game about insuring the roofs of a chain of islands.
import widgets/shortcuts
import widgets/tabs
import widgets/tooltips
import ./game
import ./rules/office { Office }
import ./rules/outcome { close_season }
import ./rules/undo_steps { UndoSteps }
import ./selection
import ./views/ending { Ending }
import ./views/help { Help }
import ./views/households { Households }
import ./views/ledger { Ledger }
import ./views/plan { Plan }
import ./views/price_field
import ./views/report { Report }
import ./views/stage { Stage }
import ./views/top_bar { TopBar }
import ./views/undo { take_back, undo_keys }

// No handler, on any screen, can write in the ledger except by closing a season.
claim never uses Office.record except [close_season]

// Nor can one save without first finding that this tab shows the latest game.
claim before Storage.set(_, _, _) { game.is_out_of_date returned false }

// Nor can one start a season without first finding that no mistyped price is on show.
claim before Office.stop_selling(_) { price_field.is_price_mistyped returned false }

// Nor without first having Undo forget its steps.
claim before Office.stop_selling(_) { UndoSteps.forget called }

type Command = undo | close_card | help

// As a const, this would stop the proof above, which can't show that these keys are valid.
live commands: List<shortcuts.Command<Command>> = [
  shortcuts.Command { id: :undo, label: "Undo", keys: undo_keys },
  shortcuts.Command { id: :close_card, label: "Close a card", keys: "escape" },
  shortcuts.Command { id: :help, label: "Show this help", keys: "?" },
]

view Page() {
  var listener = shortcuts.Listener()
  var shows_help = false

  fn run(command: Command) {
    match command {
      :undo => take_back()
      :close_card => if selection.screen == :map { selection.close_card() }
      :help => @shows_help = true
    }
  }

  <div
    class="game dark"
    on.keydown={if @listener.press(event, @commands) is some(command) { run(command) }}
  >
    <TopBar on.undo={run(:undo)} on.help={run(:help)}/>
    <main>
      <tabs.Panel id="screens">
        match selection.screen {
          :map => <Stage/>
          :households => <Households/>
          :ledger => <Ledger/>
        }
      </tabs.Panel>
    </main>
    <aside id="desk" class="desk" tabindex="-1">
      if game.office.is_selling {
        <Plan/>
      } else if game.office.is_finished() {
        <Ending/>
      } else {
        <Report/>
      }
    </aside>
    if @shows_help {
      <Help on.close={@shows_help = false}><shortcuts.Sheet commands={@commands}/></Help>
    }
    <tooltips.Tooltips/>
  </div>
}
