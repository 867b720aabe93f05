// The field where a house's price is typed, and the message for text that isn't a price.
import browser
import page
import ../game
import ../rules/door { Door }
import ../rules/money { Dollars }
import ../rules/price_draft { PriceDraft }
import ../rules/price_text { read_price }
import ../sight
import ./undo { is_undo_key, take_back }

// The draft is the card's, since its buttons replace the text too.
pub view PriceField(door: Door, edit draft: PriceDraft, on.ask: Dollars?) {
  live offer = door.asking_price()

  task follow_offer {
    restart on @offer

    @draft.show(@offer)
  }

  // The page's shortcuts leave Undo's key to a text field, where it would only change the text.
  fn undo_on(key: KeyEvent) {
    if not is_undo_key(key) { return }
    key.prevent_default()
    if @draft.is_edited() { @draft = PriceDraft(@offer) } else { take_back() }
  }

  <input
    id="price"
    aria-label="Your price"
    aria-invalid={read_price(@draft.text) == :mistyped}
    aria-describedby="price-problem"
    placeholder="Your price"
    inputmode="numeric"
    value={edit @draft.text}
    // Catching up later would drop the price, in the very press that may start the season.
    on.focus={game.catch_up()}
    on.keydown={undo_on(event)}
    on.change={match read_price(@draft.text) {
      :price(price) => on.ask(price)
      :blank => on.ask(none)
      :mistyped => return
    }}
  />
}

pub view PriceProblem(draft: PriceDraft) {
  <p id="price-problem" class="problem danger" aria-live="polite">
    if read_price(draft.text) == :mistyped { "Give a whole number of dollars, such as $4,000." }
  </p>
}

// This asks the field itself, so text that has gone with its card can't hold up a season.
pub fn is_price_mistyped() -> Bool {
  page.exists("input#price") and read_price(document.element("input#price").value) == :mistyped
}

pub fn go_to_price() {
  Window.focus("price")

  // If the text were selected, a second press of Space would replace it.
  Window.place_caret("price", document.element("input#price").value)
  sight.scroll_to_price()
}
