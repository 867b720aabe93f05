// The terms on which the backer sells its cover.
import ./market { Grade }

pub const limit_step = 50_000

// The most that the backer pays in a season.
pub type Limit = Int where it >= limit_step and it % limit_step == 0

pub table largest_limit(grade: Grade) -> Limit {
  :a => 400_000
  :b => 250_000
  :c => 100_000
}
