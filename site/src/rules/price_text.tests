import ./money { dollars }

test "any price reads back, as the page writes it or more plainly" (price: Dollars) {
  for text in [dollars(price), "${price}", price.with_commas(), "{price}"] {
    expect read_price(text) == :price(price)
  }
}

test "a price can be spelled in each way that a number's field allows, with a dollar sign or not" {
  (text, price) = each(
    ("+5", 5),
    ("007", 7),
    ("-0", 0),
    ("−0", 0),
    ("+4,000", 4000),
    ("12,34,567", 1_234_567),
    ("１,０００", 1000),
    ("\u{661}\u{662}", 12),
    ("1\u{200e}2", 12),
    ("9223372036854775807", Int.max_value()),
  )
  for spelled in [text, "${text}", "\u{a0} ${text} "] {
    expect read_price(spelled) == :price(price)
  }
}

test "nothing else is a price" {
  for text in [
    "12.50", "12.00", "-5", "−$5", "$-5", "-4,000", "$", "$$5", "$ 5", "+$5", "5$", "++5", "lots",
    "1e3", "0x10", "4 000", "4_000", "40,00", "0,500", "1234,567", "1,2,345", "1,234,56,789",
    "4,0000", "4,", ",400", ",", "4,,000", "9223372036854775808",
  ] {
    expect (text, read_price(text)) == (text, :mistyped)
  }
}

expect read_price("") == :blank and read_price("  ") == :blank
