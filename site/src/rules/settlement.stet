// Who pays a claim: the office, its backer, or nobody.
import ./money { Dollars }

pub data Split { office: Dollars = 0, backer: Dollars = 0, unpaid: Dollars = 0 }

pub fn Split.total(self) -> Dollars { @office + @backer + @unpaid }

// What stands behind a season's policies. If there's a `threshold`, the backer takes over the part
// of the season's claims that's above it.
pub data Funds { cash: Dollars, threshold: Dollars? = none }

// Divides all of a season's claims, taken together.
pub fn Funds.divide(self, claimed: Dollars) -> Split {
  claim result.office + result.backer + result.unpaid == claimed
  claim if @threshold is some(threshold) {
    result.backer == max(claimed - threshold, 0)
  } else {
    result.backer == 0
  }

  claim result.office <= @cash

  // Nobody goes unpaid while the office has a dollar left.
  claim if result.unpaid > 0 { result.office == @cash }

  owed = min(claimed, @threshold else claimed)
  office = min(owed, @cash)
  Split { office, backer: claimed - owed, unpaid: owed - office }
}

// Divides one claim, which comes after others that add up to `earlier`.
fn Funds.divide_next(self, earlier: Dollars, amount: Dollars) -> Split {
  before = @divide(earlier)
  after = @divide(earlier + amount)
  Split {
    office: after.office - before.office,
    backer: after.backer - before.backer,
    unpaid: after.unpaid - before.unpaid,
  }
}

// Of these claims' total, the backer pays exactly what's above the threshold. The office pays the
// rest as far as its cash goes.
pub spec fn are_paid_from(splits: [Split], funds: Funds) -> Bool {
  office = splits.sum(split => split.office)
  backer = splits.sum(split => split.backer)
  unpaid = splits.sum(split => split.unpaid)
  above = if funds.threshold is some(threshold) {
    max(office + backer + unpaid - threshold, 0)
  } else {
    0
  }

  backer == above and office == min(office + unpaid, funds.cash)
}

// The office pays nothing on a claim while an earlier one is short.
pub spec fn nobody_jumps_the_queue(splits: [Split]) -> Bool {
  every later in 0..splits.size {
    every earlier in 0..later { splits[earlier].unpaid == 0 or splits[later].office == 0 }
  }
}

// Divides each of a season's claims, in the order that they came in.
pub fn Funds.settle(self, amounts: [Dollars]) -> List<Split> {
  claim result.size == amounts.size
  claim every i, split in result { split.office + split.backer + split.unpaid == amounts[i] }
  claim result.sum(split => split.office) <= @cash
  claim if result.sum(split => split.unpaid) > 0 { result.sum(split => split.office) == @cash }
  claim if @threshold is some(threshold) {
    result.sum(split => split.backer) == max(amounts.sum() - threshold, 0)
  } else {
    result.sum(split => split.backer) == 0
  }

  // First come, first served: the first few are paid just as if no more were coming.
  claim every count in 0..=result.size { are_paid_from(result[..count], self) }
  claim nobody_jumps_the_queue(result)

  var splits = List<Split>()
  var earlier: Dollars = 0
  for amount in amounts {
    invariant splits.sum(split => split.office) == @divide(earlier).office
    invariant splits.sum(split => split.unpaid) == @divide(earlier).unpaid

    splits.push(@divide_next(earlier, amount))
    earlier += amount
  }

  splits
}

pub fn add_up(splits: [Split]) -> Split {
  Split {
    office: splits.sum(split => split.office),
    backer: splits.sum(split => split.backer),
    unpaid: splits.sum(split => split.unpaid),
  }
}
