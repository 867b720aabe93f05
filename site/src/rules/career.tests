import ../helpers/offices { record_season }
import ./settlement { Split }

test "a reputation goes by the cash, unless a claim was left unpaid" {
  (premiums, unpaid, expected) = each(
    (399_999, 0, "A shingle by the harbor"),
    (400_000, 0, "A name that people trust"),
    (2_300_000, 0, "The calm in the eye"),
    (2_300_000, 1, "Blown away"),
  )
  var office = Office(1)
  record_season(edit office, policies: 1, premiums: premiums, claims: Split { unpaid }, grade: :a)
  expect reputation(office) == expected
}
