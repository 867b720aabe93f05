// Starting a season: when it's allowed, and all that happens then.
import ../game
import ../playback
import ../selection
import ../sight
import ./price_field { go_to_price, is_price_mistyped }

live can_start = game.office.is_selling
  and not game.office.branches.is_empty()
  and game.outlook.can_afford_backup()

pub view StartButton() {
  <button class="main-button primary" disabled={not @can_start} on.click={let_storms_come()}>
    "Let the storms come"
  </button>
}

fn let_storms_come() {
  // A mistyped price leaves the button enabled, so that a press can lead the player to it.
  if is_price_mistyped() {
    go_to_price()
    return
  }

  // This very press may have entered a price, which changes the fee and the funds.
  if @can_start {
    selection.return_to_map()
    game.stop_selling()  // Like any move, it only catches up if another tab has moved the game on.
    playback.start()
  }

  sight.scroll_to_cash_and_map()
}
