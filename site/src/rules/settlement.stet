// Who pays a claim: the office, its backer, or nobody.
import ./money { Dollars }

pub data Split { office: Dollars = 0, backer: Dollars = 0, unpaid: Dollars = 0 }

pub fn Split.total(self) -> Dollars { @office + @backer + @unpaid }

// What stands behind a season's policies. If there's a `threshold`, the backer takes over the part
// of the season's claims that's above it.
pub data Funds { cash: Dollars, threshold: Dollars? = none }

// Divides all of a season's claims, taken together.
pub fn Funds.divide(self, claimed: Dollars) -> Split {
  claim result.office + result.backer + result.unpaid == claimed
  claim if @threshold is some(threshold) {
    result.backer == max(claimed - threshold, 0)
  } else {
    result.backer == 0
  }

  claim result.office <= @cash

  // Nobody goes unpaid while the office has a dollar left.
  claim if result.unpaid > 0 { result.office == @cash }

  owed = min(claimed, @threshold else claimed)
  office = min(owed, @cash)
  Split { office, backer: claimed - owed, unpaid: owed - office }
}

// Divides one claim, which comes after others that add up to `earlier`.
fn Funds.divide_next(self, earlier: Dollars, amount: Dollars) -> Split {
  before = @divide(earlier)
  after = @divide(earlier + amount)
  Split {
    office: after.office - before.office,
    backer: after.backer - before.backer,
    unpaid: after.unpaid - before.unpaid,
  }
}

// Divides each of a season's claims, in the order that they came in.
pub fn Funds.settle(self, amounts: [Dollars]) -> List<Split> {
  claim result.size == amounts.size
  claim every i, split in result { split.office + split.backer + split.unpaid == amounts[i] }
  claim result.sum(split => split.office) <= @cash
  claim if result.sum(split => split.unpaid) > 0 { result.sum(split => split.office) == @cash }
  claim if @threshold is some(threshold) {
    result.sum(split => split.backer) == max(amounts.sum() - threshold, 0)
  } else {
    result.sum(split => split.backer) == 0
  }

  var splits = List<Split>()
  var earlier: Dollars = 0
  for amount in amounts {
    invariant splits.sum(split => split.office) == @divide(earlier).office
    invariant splits.sum(split => split.unpaid) == @divide(earlier).unpaid

    splits.push(@divide_next(earlier, amount))
    earlier += amount
  }

  splits
}

pub fn add_up(splits: [Split]) -> Split {
  Split {
    office: splits.sum(split => split.office),
    backer: splits.sum(split => split.backer),
    unpaid: splits.sum(split => split.unpaid),
  }
}
