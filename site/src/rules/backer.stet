// The terms on which the backer sells its cover.
import ./market { Grade }
import ./money { Dollars }

pub const limit_step = 50_000

// The most that the backer pays in a season.
pub type Limit = Int where it >= limit_step and it % limit_step == 0

pub table largest_limit(grade: Grade) -> Limit {
  :a => 400_000
  :b => 250_000
  :c => 100_000
}

// The backer's rate is a percentage of the price of the risk.
pub const lowest_rate = 100
pub const highest_rate = 175
pub const rate_rise = 25
pub const rate_fall = 10

pub type Rate = Int where lowest_rate <= it <= highest_rate

// What a season was played under. `limit` is none if it had no cover, or cover without a limit.
pub data Terms { grade: Grade, limit: Limit?, rate: Rate }

// The rate that follows a season in which the backer got this fee, and paid this much.
pub fn next_rate(rate: Rate, fee: Dollars, paid: Dollars) -> Rate {
  if paid > fee { min(rate + rate_rise, highest_rate) } else { max(rate - rate_fall, lowest_rate) }
}

test next_rate {
  100, 5000, 5001 => 125
  100, 5000, 5000 => 100
  165, 5000, 9000 => 175
  175, 0, 0       => 165
  105, 5000, 0    => 100
}
