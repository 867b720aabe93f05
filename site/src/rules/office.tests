import ../helpers/offices { record_season }
import ./world { tiny_world }

// A season that brings $700, less its claims.
fn pass_season(edit office: Office, grade: Grade, claims: Split = Split {}) {
  record_season(edit office, policies: 1, premiums: 900, fee: 200, claims: claims, grade: grade)
}

test "the first branch is free, the second isn't, and neither can be bought twice" {
  var office = Office(1)
  expect office.follow(:open_branch(0), tiny_world()) and office.cash == 200_000
  expect office.follow(:open_branch(1), tiny_world()) and office.cash == 175_000
  expect not office.follow(:open_branch(1), tiny_world())
}

test "offers and shutters need a branch on the house's island" {
  var office = Office(1)
  office.follow(:open_branch(0), tiny_world())
  expect not office.follow(:set_price(2, 100), tiny_world())
  expect not office.follow(:fit_shutters(2), tiny_world())
  expect office.follow(:fit_shutters(1), tiny_world()) and office.cash == 196_000
  expect not office.follow(:fit_shutters(1), tiny_world())
}

test "an office can spend its last dollar, and no more" {
  left = each(3999, 4000)
  var office = Office(1)
  office.follow(:open_branch(0), tiny_world())
  pass_season(edit office, :b, claims: Split { office: 200_700 - left })
  expect office.follow(:fit_shutters(0), tiny_world()) == (left == 4000)
}

test "the game ends after the last season" {
  var office = Office(1)
  for season in 0..15 {
    expect office.is_selling and office.season() == season
    pass_season(edit office, :a)
  }

  expect office.is_finished() and not office.is_selling and not office.is_bankrupt()
  expect office.season() == 14 and office.cash == 210_500
}

test "one unpaid dollar is bankruptcy, and an empty safe alone isn't" {
  unpaid = each(0, 1)
  var office = Office(1)
  pass_season(edit office, :c, claims: Split { office: 200_700, unpaid })
  expect office.is_bankrupt() == (unpaid == 1) and office.is_selling == (unpaid == 0)
  expect office.grade == (if unpaid == 0 { :c } else { :b })
}

test "a saved office comes back the same, unless its cash has been tampered with" {
  var office = Office(1)
  for order in [Order.open_branch(0), :set_price(1, 70), :fit_shutters(0), :set_backup(5)] {
    office.follow(order, tiny_world())
  }

  pass_season(edit office, :a)
  saved = json.encode(office)
  expect json.try_decode<Office>(saved) == office
  expect json.try_decode<Office>(saved.replace("196700", "999999")) is none
}

test "a limit needs cover, and a grade that allows it" {
  (grade, most) = each((Grade.a, 400_000), (Grade.b, 250_000), (Grade.c, 100_000))
  var office = Office(1)
  pass_season(edit office, grade)
  expect not office.follow(:set_limit(50_000), tiny_world()) and office.limit() is none
  expect office.follow(:set_backup(0), tiny_world()) and office.limit() == most
  expect not office.follow(:set_limit(most + 50_000), tiny_world())
  expect office.follow(:set_limit(50_000), tiny_world())
  expect office.follow(:set_backup(10_000), tiny_world()) and office.limit() == 50_000
  expect office.follow(:set_limit(most), tiny_world())
}

test "a limit is cut to fit a lower grade, and doesn't come back with a higher one" {
  var office = Office(1)
  office.follow(:set_backup(0), tiny_world())
  for (grade, limit) in [(Grade.a, 250_000), (:c, 100_000), (:a, 100_000)] {
    pass_season(edit office, grade)
    expect office.limit() == limit
  }
}

test "a save is refused if its limit is off the steps, or more than its grade allows" {
  var office = Office(1)
  office.follow(:set_backup(0), tiny_world())
  saved = json.encode(office)
  expect json.try_decode<Office>(saved.replace("250000", "50000"))?.limit() == 50_000
  for limit in ["0", "75000", "300000"] {
    expect json.try_decode<Office>(saved.replace("250000", limit)) is none
  }
}

test "an old save's rate is what its whole ledger has earned, unless its storms are in sight" {
  is_selling = each(true, false)
  entries = [9, 9, 9, 9, 0].map(paid => {
    `{"policies":1,"premiums":5,"backup":5,"building":0,"claims":{"office":0,"backer":?,"unpaid":0}}`.replace(
      "?",
      "{paid}",
    )
  })

  var office = json.decode<Office>(
    `{"seed":1,"cash":200000,"grade":"c","backup_threshold":0,"is_selling":`
      + "{is_selling},\"ledger\":[{entries.join(",")}]}"
  )
  expect office.rate() == (if is_selling { 165 } else { 100 })
  expect office.limit() == (if is_selling { 100_000 } else { none })

  // Only cover that was sold without a limit starts at the most that the next grade allows.
  office.stop_selling()
  pass_season(edit office, :a)
  expect office.rate() == 155 and office.limit() == (if is_selling { 100_000 } else { 400_000 })
}

test "a save's limit keeps its name, and storing an old save's leaves it the same game" {
  old_save = `{"seed":1,"cash":200000,"grade":"b","branches":[],"shutters":[],"prices":[],`
    + `"backup_threshold":0,"building":0,"is_selling":true,"ledger":[]}`
  before = json.decode<Office>(old_save)
  for limit in [250_000, 50_000] {
    after = before.after([:set_limit(limit)], tiny_world())
    saved = old_save.replace(`"building"`, "\"backup_limit\":{limit},\"building\"")
    expect json.encode(after) == saved and json.decode<Office>(saved).limit() == limit
    expect after.is_same_game(before) == (limit == 250_000)
  }
}
