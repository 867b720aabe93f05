import test_tabs { css }
import ../helpers/offices { record_season }
import ../helpers/pixels { bar_color }
import ../helpers/playing {
  back_whole_island, limit_slider, open_office, resume, skip_the_storms, threshold_slider,
}
import ../helpers/reading { cover, fee_and_odds, figure, saved_office }
import ../rules/office { Office, Order }
import ../rules/settlement { Split }
import ../rules/world { World }

with test_tabs

test "backup cover turns unpaid claims into the backer's, for a fee" {
  tab = open_office()
  tab.click("Cover Nutmeg Lane")
  without_backup = tab.texts(css(".forecast dd"))
  expect without_backup == ["+$19,356", "$0", "−$15,257", "+$4,099"]
  expect tab.is_visible("You'd go bankrupt in 9 of 500 sample years.")
  expect tab.is_visible("Running that risk earns grade B for next season.")

  tab.click("Backup cover")
  expect tab.texts(css(".threshold")) == ["$100,000"]
  expect tab.texts(css(".forecast dd")) == ["+$19,356", "−$9,404", "−$10,195", "−$243"]
  expect tab.is_visible("You'd go bankrupt in 0 of 500 sample years.")
  expect [90, 108, 322].map(amount => bar_color(tab, 0, amount))
    == ["#f7b733", "#58c4e6", "#58c4e6"]

  tab.click("Backup cover")
  expect tab.texts(css(".forecast dd")) == without_backup
}

test "a backer that takes over above the office's funds leaves a gap" {
  tab = open_office()
  tab.click("Cover Nutmeg Lane")
  tab.click("Backup cover")
  tab.type(threshold_slider, "11")
  expect tab.texts(css(".threshold")) == ["$300,000"]
  expect [200, 260, 315].map(amount => bar_color(tab, 0, amount))
    == ["#f7b733", "#f2555f", "#58c4e6"]
  expect tab.is_visible("You'd go bankrupt in 9 of 500 sample years.")
}

test "a lower limit costs less and leaves more bankrupt years, and the grade caps it" {
  tab = back_whole_island(2, "Conch Key")
  expect cover(tab) == "$100,000 $250,000" and figure(tab, "Premiums") == "+$49,773"
  expect fee_and_odds(tab) == "−$24,719, 9"
  expect figure(tab, "Most that grade B allows") == "$250,000"
  for (key, limit, expected) in [
    ("home", "$50,000", "−$7,278, 24"),
    ("left", "$50,000", "−$7,278, 24"),
    ("right", "$100,000", "−$12,834, 18"),
    ("end", "$250,000", "−$24,719, 9"),
    ("right", "$250,000", "−$24,719, 9"),
  ] {
    tab.press_in(limit_slider, key)
    expect cover(tab) == "$100,000 {limit}" and fee_and_odds(tab) == expected
  }
}

test "cover above the worst sample year costs the least fee, and no cover costs nothing" {
  tab = open_office()
  tab.click("Cover Nutmeg Lane")
  tab.click("Backup cover")
  for (stop, threshold, fee) in [
    ("10", "$250,000", "−$1,732"), ("11", "$300,000", "−$1,000"), ("23", "$3,000,000", "−$1,000"),
  ] {
    tab.type(threshold_slider, stop)
    expect tab.texts(css(".threshold")) == [threshold] and figure(tab, "Backer's fee") == fee
  }

  is_kept = each(true, false)
  if not is_kept { tab.click("Backup cover") }
  skip_the_storms(tab)
  tab.click("On to 2028")
  expect figure(tab, "Cash") == (if is_kept { "$204,631" } else { "$205,631" })
}

test "an office with no customers pays the least fee, as the help says" {
  tab = open_office()
  tab.click("Backup cover")
  skip_the_storms(tab)
  tab.click("On to 2028")
  expect saved_office(tab).ledger[0].backup == 1000 and figure(tab, "Cash") == "$199,000"
  tab.click("How to play")
  expect tab.has_text(css(".help"), "It charges at least $1,000 a season")
}

// Its first season was played when a backer could be free, and left it this much cash.
fn office_left_with(cash: Size, orders: [Order]) -> Office {
  world = World(2)
  var office = Office(2)
  for order in [Order.open_branch(3)] + orders { expect office.follow(order, world) }
  record_season(edit office, policies: 1, claims: Split { office: office.cash - cash, backer: 500 })
  office
}

test "with $999, the season can't start until the backup is switched off" {
  tab = resume(office_left_with(999, [:set_backup(100_000)]))
  expect tab.texts(css("[role=alert].danger")) == [
    "You can't afford the backer's fee of $1,000. It never charges less than $1,000, so go without.",
  ]
  expect tab.is_disabled("Let the storms come")
  tab.click("Backup cover")
  skip_the_storms(tab)
  expect figure(tab, "Cash") == "$999"
}

test "the last $1,000 buys a season's cover, and an old ledger stays as it was" {
  office = office_left_with(1000, [:set_backup(100_000)])
  tab = resume(office)
  skip_the_storms(tab)
  tab.click("On to 2029")
  expect figure(tab, "Cash") == "$0" and figure(tab, "Season 3 of 15") == "2029"
  expect not saved_office(tab).is_bankrupt() and saved_office(tab).ledger[..1] == office.ledger
}

test "the warning suggests a later takeover only if cash and premiums reach the least fee" {
  premium = each(499, 500)
  tab = resume(office_left_with(500, [:set_price(48, premium), :set_backup(0)]))

  // The backer paid $500 for no fee last season, so this is at a rate of 125%.
  expect tab.has_text(css("[role=alert].danger"), "You can't afford the backer's fee of $8,698.")
  expect tab.has_text(css("[role=alert].danger"), "take over later") == (premium == 500)
  expect tab.has_text(css("[role=alert].danger"), "Lower its limit") == (premium == 500)
  tab.type(limit_slider, "1")
  expect tab.has_text(css("[role=alert].danger"), "take over later") == (premium == 500)
  expect not tab.has_text(css("[role=alert].danger"), "Lower its limit")
}
