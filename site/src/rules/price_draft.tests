test "a draft shows the offer, in the player's own spelling if that means the same" {
  (typed, offer, shown) = each(
    ("$4,000", some(4000), "$4,000"),
    ("$4,000", some(900), "900"),
    ("40x", some(900), "900"),
    ("40x", none, ""),
    (" ", none, " "),
  )
  var draft = PriceDraft(900)
  expect draft.text == "900" and not draft.is_edited()
  draft.text = typed
  expect draft.is_edited()
  draft.show(offer.map(it => Dollars(it)))
  expect draft.text == shown and not draft.is_edited()
}
