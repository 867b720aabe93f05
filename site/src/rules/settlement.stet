// Who pays a claim: the office, its backer, or nobody.
import ./money { Dollars }

pub data Split { office: Dollars = 0, backer: Dollars = 0, unpaid: Dollars = 0 }

pub fn Split.total(self) -> Dollars { @office + @backer + @unpaid }

// The backer takes over the season's claims above the `threshold`, until it has paid its `limit`.
// Only cover that was sold before there were limits has none.
pub data Backing { threshold: Dollars, limit: Dollars? }

pub fn Backing.part_of(self, claimed: Dollars) -> Dollars {
  above = max(claimed - @threshold, 0)
  min(above, @limit else above)
}

// What stands behind a season's policies.
pub data Funds { cash: Dollars, backing: Backing? = none }

// Of claims that come to this much, the backer has paid exactly what's above the threshold, or the
// limit, whichever is less.
pub spec fn is_backers_due(paid: Int, claimed: Int, funds: Funds) -> Bool {
  backing = funds.backing else return paid == 0
  if claimed <= backing.threshold { return paid == 0 }
  if backing.limit is some(limit) and claimed - backing.threshold > limit { return paid == limit }
  paid == claimed - backing.threshold
}

// Divides all of a season's claims, taken together.
pub fn Funds.divide(self, claimed: Dollars) -> Split {
  claim result.office + result.backer + result.unpaid == claimed
  claim is_backers_due(result.backer, claimed, self)
  claim result.office <= @cash

  // Nobody goes unpaid while the office has a dollar left.
  claim if result.unpaid > 0 { result.office == @cash }

  backer = @backing.map(it => it.part_of(claimed)) else 0
  owed = claimed - backer
  office = min(owed, @cash)
  Split { office, backer, unpaid: owed - office }
}

// Divides one claim, which comes after others that add up to `earlier`.
fn Funds.divide_next(self, earlier: Dollars, amount: Dollars) -> Split {
  before = @divide(earlier)
  after = @divide(earlier + amount)
  Split {
    office: after.office - before.office,
    backer: after.backer - before.backer,
    unpaid: after.unpaid - before.unpaid,
  }
}

// Of these claims' total, the backer pays exactly its due. The office pays the rest as far as its
// cash goes.
pub spec fn are_paid_from(splits: [Split], funds: Funds) -> Bool {
  office = splits.sum(split => split.office)
  backer = splits.sum(split => split.backer)
  unpaid = splits.sum(split => split.unpaid)
  is_backers_due(backer, office + backer + unpaid, funds)
    and office == min(office + unpaid, funds.cash)
}

// The office pays nothing on a claim while an earlier one is short.
pub spec fn nobody_jumps_the_queue(splits: [Split]) -> Bool {
  every later in 0..splits.size {
    every earlier in 0..later { splits[earlier].unpaid == 0 or splits[later].office == 0 }
  }
}

// Divides each of a season's claims, in the order that they came in.
pub fn Funds.settle(self, amounts: [Dollars]) -> List<Split> {
  claim result.size == amounts.size
  claim every i, split in result { split.office + split.backer + split.unpaid == amounts[i] }

  // First come, first served: the first few are paid just as if no more were coming.
  claim every count in 0..=result.size { are_paid_from(result[..count], self) }
  claim nobody_jumps_the_queue(result)

  var splits = List<Split>()
  var earlier: Dollars = 0
  for amount in amounts {
    invariant splits.sum(split => split.office) == @divide(earlier).office
    invariant splits.sum(split => split.backer) == @divide(earlier).backer
    invariant splits.sum(split => split.unpaid) == @divide(earlier).unpaid

    splits.push(@divide_next(earlier, amount))
    earlier += amount
  }

  splits
}

// Divides a season's claims up to where the backer runs out, and then those beyond. Within each,
// the dollars come due in the order of office, unpaid and backer.
pub fn Funds.stages(self, claimed: Dollars) -> List<Split> {
  some(Backing { threshold, limit: some(limit) }) = @backing else return [@divide(claimed)]
  within = min(claimed, threshold + limit)
  @settle([within, claimed - within])
}

pub fn add_up(splits: [Split]) -> Split {
  Split {
    office: splits.sum(split => split.office),
    backer: splits.sum(split => split.backer),
    unpaid: splits.sum(split => split.unpaid),
  }
}
