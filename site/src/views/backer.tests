// The backer's terms, as the player meets them.
import test_tabs { BrowserTab, becomes_true, css, open_tab }
import ../helpers/playing { back_whole_island, limit_slider, open_office, skip_the_storms, threshold_slider }
import ../helpers/reading { claim_rows, cover, fee_and_odds, figure, saved_office, split_figures, streets_on_card }

with test_tabs

fn rate(tab: BrowserTab) -> Text { figure(tab, "Backer's rate") }

fn news(tab: BrowserTab) -> List<Text> { tab.texts(css(".backer-news")) }

test "a lower limit costs less and leaves more bankrupt years, and the grade caps it" {
  tab = back_whole_island(2, "Conch Key")
  expect cover(tab) == "$100,000 $250,000" and figure(tab, "Premiums") == "+$49,773"
  expect fee_and_odds(tab) == "−$24,719, 9"
  expect figure(tab, "Most that grade B allows") == "$250,000"
  for (key, limit, expected) in [
    ("home", "$50,000", "−$7,278, 24"),
    ("left", "$50,000", "−$7,278, 24"),
    ("right", "$100,000", "−$12,834, 18"),
    ("end", "$250,000", "−$24,719, 9"),
    ("right", "$250,000", "−$24,719, 9"),
  ] {
    tab.press_in(limit_slider, key)
    expect cover(tab) == "$100,000 {limit}" and fee_and_odds(tab) == expected
  }
}

test "once the limit is used up, the office pays alone" {
  tab = back_whole_island(3, "Frigate Cay")
  expect figure(tab, "Premiums") == "+$65,813" and figure(tab, "Backer's fee") == "−$27,841"
  skip_the_storms(tab)
  rows = claim_rows(tab)
  expect rows.size == 11 and rows[8..].all(row => row.ends_with(" $0 $0"))
  expect rows[1] == "5 Mango Hollow $20,797 $336 $0"
  expect rows[7] == "2 Anchor Lane $32,499 $15,315 $0"
  expect split_figures(tab) == ["$172,465", "$250,000", "$0", "$422,465"]
  expect figure(tab, "Cash") == "$65,507"
  expect tab.bounding_box(css(".storms")).y > tab.bounding_box(css(".desk")).y
}

test "the report says that the limit is used up from the moment of that claim, and not before" {
  set_time_limit(120s)
  tab = back_whole_island(3, "Frigate Cay")
  tab.set_frame_rate(10)
  tab.click("Let the storms come")
  var was_backer_paying = false
  expect becomes_true(60s, () => {
    paid = figure(tab, "Paid by your backer")
    was_backer_paying = was_backer_paying or (paid != "$0" and paid != "$250,000")
    expect tab.count(css(".used-up")) == Int(paid == "$250,000")
    paid == "$250,000"
  })

  expect was_backer_paying and tab.is_visible("Skip to the end")
  tab.click("Skip to the end")
  expect tab.texts(css(".used-up"))
    == ["The claim at 2 Anchor Lane used up your backer's limit of $250,000."]
}

test "an office with too low a limit goes bankrupt, and its backer still pays" {
  tab = back_whole_island(3, "Frigate Cay")
  tab.type(limit_slider, "1")
  expect figure(tab, "Backer's fee") == "−$7,657"
  skip_the_storms(tab)
  rows = claim_rows(tab)
  expect rows[2].ends_with(" $20,721 $49,664 $0") and rows[6] == "2 Breakers Row $11,052 $0 $26,529"
  expect split_figures(tab)[..3] == ["$258,156", "$50,000", "$114,309"]
  tab.click("Close the books")
  expect tab.is_visible("Your office went bankrupt in 2027.")
}

test "a lower grade cuts the limit" {
  tab = back_whole_island(2, "Conch Key")
  tab.type(threshold_slider, "14")
  expect cover(tab) == "$500,000 $250,000" and fee_and_odds(tab) == "−$6,221, 27"
  skip_the_storms(tab)
  tab.click("On to 2028")
  expect figure(tab, "Cash") == "$205,443" and figure(tab, "Grade") == "C"
  expect cover(tab) == "$500,000 $100,000" and tab.attribute(limit_slider, "max") == "2"
  tab.reload()
  expect news(tab) == ["At grade C, your limit was cut to $100,000."]
}

test "a limit that fits the lower grade stands, and the briefing tells of no cut" {
  tab = back_whole_island(2, "Conch Key")
  tab.type(threshold_slider, "14")
  tab.type(limit_slider, "2")
  skip_the_storms(tab)
  tab.click("On to 2028")
  expect figure(tab, "Grade") == "C" and cover(tab) == "$500,000 $100,000" and news(tab) == []
}

test "the rate rises after the backer pays more than its fee, and then sinks, cover or none" {
  tab = back_whole_island(3, "Frigate Cay")
  expect rate(tab) == "100%" and news(tab) == []
  skip_the_storms(tab)
  tab.click("On to 2028")
  expect rate(tab) == "125%" and figure(tab, "Roofs") == "9"
  expect news(tab) == ["The backer's rate is up from 100% to 125%."]
  expect fee_and_odds(tab) == "−$34,802, 57"
  for _ in 0..2 {
    tab.click("Backup cover")
    expect rate(tab) == "125%"
  }

  expect fee_and_odds(tab) == "−$34,802, 57"
  tab.click("Frigate Cay")
  for street in streets_on_card(tab) { tab.click("Drop {street}") }
  tab.click("Backup cover")
  for (year, expected, told) in [
    (
      2029,
      "115%",
      "The backer's rate is down from 125% to 115%. Grade A now allows a limit of $400,000.",
    ),
    (2030, "105%", "The backer's rate is down from 115% to 105%."),
    (2031, "100%", "The backer's rate is down from 105% to 100%."),
    (2032, "100%", ""),
  ] {
    skip_the_storms(tab)
    tab.click("On to {year}")
    expect rate(tab) == expected and news(tab).join(" ") == told
  }
}

test "a payout under the fee leaves the rate, and a better grade leaves the limit" {
  tab = open_office()
  tab.click("Cover Nutmeg Lane")
  tab.click("Backup cover")
  tab.type(threshold_slider, "1")
  expect cover(tab) == "$10,000 $250,000" and figure(tab, "Backer's fee") == "−$19,798"
  skip_the_storms(tab)
  expect figure(tab, "Paid by your backer") == "$3,725" and tab.count(css(".used-up")) == 0
  tab.click("On to 2028")
  expect figure(tab, "Cash") == "$189,558" and figure(tab, "Grade") == "A"
  expect cover(tab) == "$10,000 $250,000"
  expect figure(tab, "Most that grade A allows") == "$400,000" and rate(tab) == "100%"
  expect news(tab) == ["Grade A now allows a limit of $400,000."]
}

// The last version without limits wrote this, with Frigate Cay covered and backed.
fn resume_old_save(is_selling: Bool) -> BrowserTab {
  saved = `{"seed":3,"cash":200000,"grade":"b","branches":[0],"shutters":[],"prices":[[8,3709],`
    + `[0,3889],[1,8339],[2,8300],[3,7249],[10,2720],[11,13069],[12,9599],[13,8939]],`
    + `"backup_threshold":100000,"building":0,"is_selling":false,"ledger":[]}`
  tab = open_tab("/")
  tab.store(:unsent, "office", saved.replace("false", "{is_selling}"))
  tab.reload()
  tab
}

test "an old save whose storms are in sight is settled as it was sold" {
  tab = resume_old_save(false)
  expect figure(tab, "Backer's fee") == "−$45,044"
  expect split_figures(tab)[..3] == ["$100,000", "$322,465", "$0"]
  expect tab.count(css(".used-up")) == 0
  tab.click("On to 2028")
  expect figure(tab, "Cash") == "$120,769" and figure(tab, "Grade") == "A"
  expect cover(tab) == "$100,000 $400,000" and rate(tab) == "125%"
  expect news(tab)[0] == "The backer's rate is up from 100% to 125%."
}

test "an old save that's on sale has the largest limit, and keeps it once the storms come" {
  tab = resume_old_save(true)
  expect cover(tab) == "$100,000 $250,000" and figure(tab, "Backer's fee") == "−$27,841"
  tab.click("Let the storms come")
  tab.reload()
  expect split_figures(tab)[..3] == ["$172,465", "$250,000", "$0"]
  tab.click("On to 2028")
  expect figure(tab, "Cash") == "$65,507" and saved_office(tab).limit() == 250_000
}

test "the desk's forecast stays in view, and neither slider is hidden when the keys reach it" {
  tab = back_whole_island(2, "Conch Key")
  footer = css(".desk > footer")
  expect not tab.bounding_box(css(".forecast")).overlaps(tab.bounding_box(footer))
  for (width, height) in [(1000, 541), (1280, 620), (390, 800), (320, 568), (568, 320)] {
    tab.resize(width, height)
    tab.focus("Map the worst")
    for _ in 0..2 { tab.press("tab") }
    for slider in [threshold_slider, limit_slider] {
      tab.press("tab")
      box = tab.bounding_box(slider)
      expect tab.is_focused(slider) and box.y >= 0.0
      expect box.y + box.height <= tab.bounding_box(footer).y
    }

    expect not tab.overflows_horizontally(css("html"))
  }
}
