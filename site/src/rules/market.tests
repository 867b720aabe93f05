const needs = Needs { budget: 1000, largest_deductible: 500, lowest_grade: :b }

fn offer(
  insurer: Insurer,
  premium: Dollars,
  deductible: Dollars = 500,
  grade: Grade = :b,
) -> Offer {
  Offer { insurer, premium, deductible, grade }
}

test "a household passes over cheaper offers that don't meet its needs" {
  offers = [
    offer(:crown, 900, grade: :a),
    offer(:harbor, 800),
    offer(:pelican, 100, deductible: 501),
    offer(:office, 200, grade: :c),
  ]
  expect needs.choose(offers)?.insurer == :harbor
  expect offers.map(it => needs.objection_to(it)) == [none, none, :deductible, :grade]
}

test "a household spends its whole budget, and not a dollar more" {
  expect needs.choose([offer(:crown, 1000)]) is not none
  expect needs.choose([offer(:crown, 1001)]) is none
  expect needs.choose([]) is none
}

test "a tie goes to the earlier offer" {
  expect needs.choose([offer(:harbor, 700), offer(:office, 700)])?.insurer == :harbor
}

test "an offer wins just when it's at most the highest winning price" (
  prices: List<u8>,
  budget: u8,
  price: u8,
) {
  household = Needs { ..needs, budget }
  rivals = prices.map(it => offer(:harbor, it))
  wins = household.choose(rivals + [offer(:office, price)])?.insurer == :office
  expect wins == (price <= household.highest_winning_price(rivals))
}
