import ../helpers/houses { cottage }

test "damage grows with the square of the wind above what the walls can take" {
  expect [60, 70, 110, 160, 250].map(wind => cottage.damage(wind, false))
    == [0, 1000, 25_000, 100_000, 100_000]
}

test "shutters, strong walls and a sheltered site each lessen the damage" {
  expect cottage.damage(110, true) == 12_250
  expect House { ..cottage, walls: :concrete }.damage(110, false) == 7840
  expect House { ..cottage, site: :valley }.damage(110, false) == 9000
}

test "a claim is the damage above the deductible" {
  expect cottage.claim_for(110, false, 2000) == 23_000
  expect cottage.claim_for(70, false, 2000) == 0
}
