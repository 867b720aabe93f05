// The desk once the game is over.
import browser
import ../game
import ../paint/chart { chart_pen }
import ../paint/colors
import ../paint/fortunes { paint_fortunes }
import ../rules/career { cash_history, reputation }
import ../rules/money { dollars }
import ../rules/settlement { add_up }
import ../rules/world { first_year, season_count }
import ./new_game
import ./parts { Key, SplitFigures }

pub view Ending() {
  task repaint {
    restart on game.office

    await next_draw()
    pen = chart_pen(document.element("canvas#fortunes")) else return
    paint_fortunes(pen, cash_history(game.office.ledger))
  }

  <section class="ending" aria-label="The end">
    <h2>{reputation(game.office)}</h2>
    <p>
      if game.office.is_bankrupt() {
        "Your office went bankrupt in {first_year + game.office.season()}."
      } else {
        "You saw every claim paid for {season_count} seasons, and retire with {dollars(game.office.cash)}."
      }
    </p>
    <canvas
      id="fortunes"
      class="chart-canvas"
      role="img"
      aria-label="A chart of your cash after each season"
    ></canvas>
    <p class="legend">
      <Key color={colors.office} label="Cash after each season"/>
      <Key class="line" color="white" label="What you began with"/>
    </p>
  </section>
  <section aria-label="Claims">
    <h2>"Your claims, over the years"</h2>
    <SplitFigures stages={[add_up(game.office.ledger.map(entry => entry.claims))]}/>
    <p class="hint">"The map shows every storm that your office met."</p>
  </section>
  <footer>
    <button on.click={new_game.begin(game.office.seed)}>"Face the same storms again"</button>
    <button class="main-button primary" on.click={new_game.begin(new_game.random_seed())}>
      "Sail for new islands"
    </button>
  </footer>
}
