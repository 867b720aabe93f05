import test_tabs { css }
import ../helpers/playing {
  back_whole_island, limit_slider, open_office, play_until, price_slider, skip_the_storms,
  threshold_slider,
}
import ../helpers/reading {
  backer_rate, cover, fee_and_odds, figure, news_of_backer, streets_on_card,
}

with test_tabs

test "the briefing tells of new prices and refusals, and one press reprices every offer" {
  tab = open_office()
  tab.click("Cover Nutmeg Lane")
  tab.click("1 Nutmeg Lane")
  tab.type(price_slider, "5900")
  skip_the_storms(tab)
  tab.click("On to 2028")

  // The fourth customer, at number 5, already pays its whole budget.
  expect tab.texts(css(".briefing li"))[..3] == [
    "Last season's damage has put rivals' prices up by 8%.",
    "1 household has turned you down.",
    "3 customers would pay more.",
  ]

  // The new prices are $5,593, $3,271, $3,220, $3,420 and $5,010.
  tab.click("Reprice every offer")
  expect figure(tab, "Roofs") == "5" and figure(tab, "Premiums") == "+$20,514"
  expect not tab.is_visible("Reprice every offer")
}

test "the briefing tells when rivals hold their prices, and when they cut them" {
  set_time_limit(120s)
  tab = open_office()
  play_until(tab, 2031)
  expect tab.texts(css(".briefing li"))[0] == "Rivals are holding their prices."
  play_until(tab, 2032)
  expect tab.texts(css(".briefing li"))[0] == "Rivals have cut their prices by 3%."
}

test "a lower grade cuts the limit" {
  tab = back_whole_island(2, "Conch Key")
  tab.type(threshold_slider, "14")
  expect cover(tab) == "$500,000 $250,000" and fee_and_odds(tab) == "−$6,221, 27"
  skip_the_storms(tab)
  tab.click("On to 2028")
  expect figure(tab, "Cash") == "$205,443" and figure(tab, "Grade") == "C"
  expect cover(tab) == "$500,000 $100,000" and tab.attribute(limit_slider, "max") == "2"
  tab.reload()
  expect news_of_backer(tab) == ["At grade C, your limit was cut to $100,000."]
}

test "a limit that fits the lower grade stands, and the briefing tells of no cut" {
  tab = back_whole_island(2, "Conch Key")
  tab.type(threshold_slider, "14")
  tab.type(limit_slider, "2")
  skip_the_storms(tab)
  tab.click("On to 2028")
  expect figure(tab, "Grade") == "C"
    and cover(tab) == "$500,000 $100,000"
    and news_of_backer(tab) == []
}

test "the rate rises after the backer pays more than its fee, and then sinks, cover or none" {
  tab = back_whole_island(3, "Frigate Cay")
  expect backer_rate(tab) == "100%" and news_of_backer(tab) == []
  skip_the_storms(tab)
  tab.click("On to 2028")
  expect backer_rate(tab) == "125%" and figure(tab, "Roofs") == "9"
  expect news_of_backer(tab) == ["The backer's rate is up from 100% to 125%."]
  expect fee_and_odds(tab) == "−$34,802, 57"
  for _ in 0..2 {
    tab.click("Backup cover")
    expect backer_rate(tab) == "125%"
  }

  expect fee_and_odds(tab) == "−$34,802, 57"
  tab.click("Frigate Cay")
  for street in streets_on_card(tab) { tab.click("Drop {street}") }
  tab.click("Backup cover")
  for (year, expected, told) in [
    (
      2029,
      "115%",
      "The backer's rate is down from 125% to 115%. Grade A now allows a limit of $400,000.",
    ),
    (2030, "105%", "The backer's rate is down from 115% to 105%."),
    (2031, "100%", "The backer's rate is down from 105% to 100%."),
    (2032, "100%", ""),
  ] {
    skip_the_storms(tab)
    tab.click("On to {year}")
    expect backer_rate(tab) == expected and news_of_backer(tab).join(" ") == told
  }
}

test "a payout under the fee leaves the rate, and a better grade leaves the limit" {
  tab = open_office()
  tab.click("Cover Nutmeg Lane")
  tab.click("Backup cover")
  tab.type(threshold_slider, "1")
  expect cover(tab) == "$10,000 $250,000" and figure(tab, "Backer's fee") == "−$19,798"
  skip_the_storms(tab)
  expect figure(tab, "Paid by your backer") == "$3,725" and tab.count(css(".used-up")) == 0
  tab.click("On to 2028")
  expect figure(tab, "Cash") == "$189,558" and figure(tab, "Grade") == "A"
  expect cover(tab) == "$10,000 $250,000"
  expect figure(tab, "Most that grade A allows") == "$400,000" and backer_rate(tab) == "100%"
  expect news_of_backer(tab) == ["Grade A now allows a limit of $400,000."]
}
