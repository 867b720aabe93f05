import test_tabs { becomes_true, css }
import ../helpers/offices { overstretched_office }
import ../helpers/playing {
  back_whole_island, cover_whole_island, limit_slider, name_price, open_office, resume,
  skip_the_storms,
}
import ../helpers/reading { claim_rows, figure, split_figures }

with test_tabs

test "a reload is no escape from a storm, and nothing can be changed once it's in sight" {
  tab = resume(overstretched_office())
  tab.click("Let the storms come")
  tab.reload()
  expect split_figures(tab) == ["$36,120", "$0", "$1,989", "$38,109"]
  tab.click("Conch Key")
  expect tab.is_disabled("Drop Nutmeg Lane")
  tab.click("1 Nutmeg Lane")
  expect not tab.is_visible("Withdraw") and not tab.is_visible("Backup cover")
}

test "the backer pays what's above the threshold" {
  tab = resume(overstretched_office([:set_backup(10_000)]))
  skip_the_storms(tab)
  expect split_figures(tab) == ["$10,000", "$28,109", "$0", "$38,109"]
  expect tab.is_visible("Without your backer, that would have been the end.")
}

test "once the limit is used up, the office pays alone" {
  tab = back_whole_island(3, "Frigate Cay")
  expect figure(tab, "Premiums") == "+$65,813" and figure(tab, "Backer's fee") == "−$27,841"
  skip_the_storms(tab)
  rows = claim_rows(tab)
  expect rows.size == 11 and rows[8..].all(row => row.ends_with(" $0 $0"))
  expect rows[1] == "5 Mango Hollow $20,797 $336 $0"
  expect rows[7] == "2 Anchor Lane $32,499 $15,315 $0"
  expect split_figures(tab) == ["$172,465", "$250,000", "$0", "$422,465"]
  expect figure(tab, "Cash") == "$65,507"
  expect tab.bounding_box(css(".storms")).y > tab.bounding_box(css(".desk")).y
}

test "the report says that the limit is used up from the moment of that claim, and not before" {
  set_time_limit(120s)
  tab = back_whole_island(3, "Frigate Cay")
  tab.set_frame_rate(10)
  tab.click("Let the storms come")
  var was_backer_paying = false
  expect becomes_true(60s, () => {
    paid = figure(tab, "Paid by your backer")
    was_backer_paying = was_backer_paying or (paid != "$0" and paid != "$250,000")
    expect tab.count(css(".used-up")) == Int(paid == "$250,000")
    paid == "$250,000"
  })

  expect was_backer_paying and tab.is_visible("Skip to the end")
  tab.click("Skip to the end")
  expect tab.texts(css(".used-up"))
    == ["The claim at 2 Anchor Lane used up your backer's limit of $250,000."]
}

test "an office with too low a limit goes bankrupt, and its backer still pays" {
  tab = back_whole_island(3, "Frigate Cay")
  tab.type(limit_slider, "1")
  expect figure(tab, "Backer's fee") == "−$7,657"
  skip_the_storms(tab)
  rows = claim_rows(tab)
  expect rows[2].ends_with(" $20,721 $49,664 $0") and rows[6] == "2 Breakers Row $11,052 $0 $26,529"
  expect split_figures(tab)[..3] == ["$258,156", "$50,000", "$114,309"]
  tab.click("Close the books")
  expect tab.is_visible("Your office went bankrupt in 2027.")
}

test "an office that breaks even has lost nothing, and one that's a dollar short had a hard season" {
  (price, premiums, cash, told) = each(
    ("2577", "+$13,725", "$200,000", "Every claim was paid, and you lost nothing."),
    ("2576", "+$13,724", "$199,999", "A hard season, but every claim was paid."),
  )
  tab = open_office()
  for target in ["Cover Nutmeg Lane", "1 Nutmeg Lane"] { tab.click(target) }
  name_price(tab, "0")
  for target in ["All of Conch Key", "3 Nutmeg Lane"] { tab.click(target) }
  name_price(tab, price)
  skip_the_storms(tab)
  expect figure(tab, "Premiums") == premiums and figure(tab, "All claims") == "$13,725"
  expect figure(tab, "Cash") == cash and tab.texts(css(".verdict")) == [told]
}

test "the report tells of a season with no claims" {
  tab = open_office()
  skip_the_storms(tab)
  expect tab.texts(css(".verdict")) == ["Not one claim. It won't always be so."]
}

test "the report tells of a bankruptcy" {
  tab = cover_whole_island(3, "Frigate Cay")
  skip_the_storms(tab)
  expect tab.texts(css(".verdict"))
    == ["The safe is empty, and people are still waiting. You're bankrupt."]
}

test "going on to the next year comes back to the map, with no card" {
  tab = open_office()
  skip_the_storms(tab)
  for target in ["Belle Rive", "Ledger", "On to 2028"] { tab.click(target) }
  expect tab.texts(css(".map-card h2")) == ["Open for business"]
}
