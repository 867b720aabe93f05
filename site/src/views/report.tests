import test_tabs { becomes_true, css }
import ../helpers/offices { overstretched_office }
import ../helpers/playing { back_whole_island, limit_slider, resume, skip_the_storms }
import ../helpers/reading { claim_rows, figure, split_figures }

with test_tabs

test "a reload is no escape from a storm, and nothing can be changed once it's in sight" {
  tab = resume(overstretched_office())
  tab.click("Let the storms come")
  tab.reload()
  expect split_figures(tab) == ["$36,120", "$0", "$1,989", "$38,109"]
  tab.click("Conch Key")
  expect tab.is_disabled("Drop Nutmeg Lane")
  tab.click("1 Nutmeg Lane")
  expect not tab.is_visible("Withdraw") and not tab.is_visible("Backup cover")
}

test "the backer pays what's above the threshold" {
  tab = resume(overstretched_office([:set_backup(10_000)]))
  skip_the_storms(tab)
  expect split_figures(tab) == ["$10,000", "$28,109", "$0", "$38,109"]
  expect tab.is_visible("Without your backer, that would have been the end.")
}

test "once the limit is used up, the office pays alone" {
  tab = back_whole_island(3, "Frigate Cay")
  expect figure(tab, "Premiums") == "+$65,813" and figure(tab, "Backer's fee") == "−$27,841"
  skip_the_storms(tab)
  rows = claim_rows(tab)
  expect rows.size == 11 and rows[8..].all(row => row.ends_with(" $0 $0"))
  expect rows[1] == "5 Mango Hollow $20,797 $336 $0"
  expect rows[7] == "2 Anchor Lane $32,499 $15,315 $0"
  expect split_figures(tab) == ["$172,465", "$250,000", "$0", "$422,465"]
  expect figure(tab, "Cash") == "$65,507"
  expect tab.bounding_box(css(".storms")).y > tab.bounding_box(css(".desk")).y
}

test "the report says that the limit is used up from the moment of that claim, and not before" {
  set_time_limit(120s)
  tab = back_whole_island(3, "Frigate Cay")
  tab.set_frame_rate(10)
  tab.click("Let the storms come")
  var was_backer_paying = false
  expect becomes_true(60s, () => {
    paid = figure(tab, "Paid by your backer")
    was_backer_paying = was_backer_paying or (paid != "$0" and paid != "$250,000")
    expect tab.count(css(".used-up")) == Int(paid == "$250,000")
    paid == "$250,000"
  })

  expect was_backer_paying and tab.is_visible("Skip to the end")
  tab.click("Skip to the end")
  expect tab.texts(css(".used-up"))
    == ["The claim at 2 Anchor Lane used up your backer's limit of $250,000."]
}

test "an office with too low a limit goes bankrupt, and its backer still pays" {
  tab = back_whole_island(3, "Frigate Cay")
  tab.type(limit_slider, "1")
  expect figure(tab, "Backer's fee") == "−$7,657"
  skip_the_storms(tab)
  rows = claim_rows(tab)
  expect rows[2].ends_with(" $20,721 $49,664 $0") and rows[6] == "2 Breakers Row $11,052 $0 $26,529"
  expect split_figures(tab)[..3] == ["$258,156", "$50,000", "$114,309"]
  tab.click("Close the books")
  expect tab.is_visible("Your office went bankrupt in 2027.")
}
