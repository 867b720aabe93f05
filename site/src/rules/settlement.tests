test "the backer takes over partway through the claim that crosses the threshold" {
  expect Funds { cash: 500, threshold: 100 }.settle([60, 70, 30])
    == [Split { office: 60 }, Split { office: 40, backer: 30 }, Split { backer: 30 }]
}

test "without a backer, claims go unpaid once the cash is gone" {
  expect Funds { cash: 100 }.settle([100, 1]) == [Split { office: 100 }, Split { unpaid: 1 }]
}

test "the backer pays its part even if the office can't reach the threshold" {
  splits = Funds { cash: 30, threshold: 100 }.settle([250])
  expect splits == [Split { office: 30, backer: 150, unpaid: 70 }]
}

test "settling matches paying a dollar at a time" (amounts: List<u8>, cash: u8, threshold: u8?) {
  funds = Funds { cash, threshold: threshold.map(it => Int(it)) }
  var expected = List<Split>(), claimed = 0, left = Int(cash)
  for amount in amounts {
    var split = Split {}
    for _ in 0..amount {
      claimed += 1
      if threshold is some(limit) and claimed > limit {
        split.backer += 1
      } else if left > 0 {
        split.office += 1
        left -= 1
      } else {
        split.unpaid += 1
      }
    }

    expected.push(split)
  }

  expect funds.settle(amounts.map(amount => Dollars(amount))) == expected
  expect funds.divide(claimed) == add_up(expected)
}
