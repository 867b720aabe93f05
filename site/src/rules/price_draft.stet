// The text in a house's price field, which may be ahead of the office's offer.
import ./money { Dollars }
import ./price_text { read_price }

pub type PriceDraft {
  pub text: Text,
  // The text when it last stood for the office's offer. Anything else has been typed since.
  untouched: Text,
}

// The offer in plain digits, or an empty field if there's none.
pub fn PriceDraft.new(offer: Dollars?) -> PriceDraft {
  text = offer.map(it => "{it}") else ""
  PriceDraft { text, untouched: text }
}

// Whether it has typing that the office hasn't taken, because it wasn't entered or is mistyped.
pub fn PriceDraft.is_edited(self) -> Bool { @text != @untouched }

// Shows the office's offer. Text that already means that much stays as the player spelled it.
pub fn PriceDraft.show(edit self, offer: Dollars?) {
  claim not @is_edited()

  plain = PriceDraft(offer).text
  if read_price(@text) != read_price(plain) { @text = plain }
  @untouched = @text
}
