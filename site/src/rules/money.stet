// All money in the game is in whole dollars, so nothing is ever lost to rounding.

pub type Dollars = Int where it >= 0, "Give a whole number of dollars, from 0 up."

pub fn dollars(amount: Int) -> Text {
  if amount < 0 { "−${amount.abs().with_commas()}" } else { "${amount.with_commas()}" }
}

// Writes a gain with its plus sign.
pub fn signed_dollars(amount: Int) -> Text {
  if amount > 0 { "+{dollars(amount)}" } else { dollars(amount) }
}

// Rounds an amount to fit on the map or on a chart's axis.
pub fn short_dollars(amount: Dollars) -> Text {
  if amount < 1000 { return "${amount}" }
  thousands = (amount + 500) / 1000
  if thousands < 1000 { return "${thousands}k" }
  tenths = (amount + 50_000) / 100_000
  if tenths % 10 == 0 { "${tenths / 10}M" } else { "${tenths / 10}.{tenths % 10}M" }
}

expect dollars(1_234_567) == "$1,234,567" and dollars(-40) == "−$40"
expect [5, 0, -5].map(signed_dollars) == ["+$5", "$0", "−$5"]
expect short_dollars(999) == "$999" and short_dollars(12_500) == "$13k"
expect short_dollars(999_500) == "$1M" and short_dollars(2_449_000) == "$2.4M"
