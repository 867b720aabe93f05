fn backed(cash: Dollars, threshold: Dollars, limit: Dollars? = none) -> Funds {
  Funds { cash, backing: Backing { threshold, limit } }
}

test "the backer takes over partway through the claim that crosses the threshold" {
  expect backed(500, 100).settle([60, 70, 30])
    == [Split { office: 60 }, Split { office: 40, backer: 30 }, Split { backer: 30 }]
}

test "without a backer, claims go unpaid once the cash is gone" {
  expect Funds { cash: 100 }.settle([100, 1]) == [Split { office: 100 }, Split { unpaid: 1 }]
}

test "the backer pays its part even if the office can't reach the threshold" {
  splits = backed(30, 100).settle([250])
  expect splits == [Split { office: 30, backer: 150, unpaid: 70 }]
}

test "the office owes all that comes after the backer's limit" {
  expect backed(130, 100, limit: 50).settle([120, 40, 30]) == [
    Split { office: 100, backer: 20 },
    Split { office: 10, backer: 30 },
    Split { office: 20, unpaid: 10 },
  ]
}

test "one claim may cross both the threshold and the limit" {
  expect backed(500, 100, limit: 50).settle([400]) == [Split { office: 350, backer: 50 }]
  expect backed(30, 100, limit: 50).settle([400]) == [Split { office: 30, backer: 50, unpaid: 320 }]
}

test "settling matches paying a dollar at a time" (
  amounts: List<u8>,
  cash: u8,
  threshold: u8?,
  limit: u8?,
) {
  funds = threshold.map(it => backed(cash, it, limit: limit.map(most => Dollars(most))))
    else Funds { cash }
  var expected = List<Split>(), claimed = 0, left = Int(cash)
  var backer_left = limit.map(it => Int(it)) else Int.max_value()
  for amount in amounts {
    var split = Split {}
    for _ in 0..amount {
      claimed += 1
      if threshold is some(kept) and claimed > kept and backer_left > 0 {
        split.backer += 1
        backer_left -= 1
      } else if left > 0 {
        split.office += 1
        left -= 1
      } else {
        split.unpaid += 1
      }
    }

    expected.push(split)
  }

  expect funds.settle(amounts.map(amount => Dollars(amount))) == expected
  expect funds.divide(claimed) == add_up(expected)
}

test "the stages put each dollar where it came due" (
  claimed: u8,
  cash: u8,
  threshold: u8,
  limit: u8?,
) {
  funds = backed(cash, threshold, limit: limit.map(it => Dollars(it)))
  var stacked = List<Split>()
  for stage in funds.stages(claimed) {
    stacked.append(List.filled(stage.office, Split { office: 1 }))
    stacked.append(List.filled(stage.unpaid, Split { unpaid: 1 }))
    stacked.append(List.filled(stage.backer, Split { backer: 1 }))
  }

  expect stacked == funds.settle(List.filled(claimed, Dollars(1)))
}
