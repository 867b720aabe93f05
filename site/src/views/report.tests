import test_tabs { becomes_true, css, open_tab, wait }
import ../helpers/offices { overstretched_office }
import ../helpers/pixels { color_at, house_pixel, map }
import ../helpers/playing { back_whole_island, limit_slider, open_office, resume, skip_the_storms }
import ../helpers/reading { claim_rows, figure, split_figures, standing }
import ../rules/office { Office, Order }
import ../rules/outcome { close_season }
import ../rules/world { Seed, World }

with test_tabs

test "storms arrive one by one, and the cash falls only as their claims come in" {
  set_time_limit(120s)
  tab = open_office()
  tab.set_frame_rate(4)
  tab.click("Cover Nutmeg Lane")
  roof = house_pixel(tab, 48)
  tab.click("Let the storms come")
  expect tab.texts(css(".storms b")) == ["Abel", "$0"] and figure(tab, "Cash") == "$219,356"

  expect becomes_true(20s, () => tab.is_visible("Conrad"))
  expect figure(tab, "All claims") == "$0"
  expect becomes_true(20s, () => figure(tab, "Cash") == "$205,631")
  expect color_at(tab, map, roof) != "#f7b733"  // The roof is under the clouds.

  expect becomes_true(20s, () => tab.is_visible("On to 2028"))
  expect color_at(tab, map, roof) == "#f7b733"
  expect tab.texts(css(".storms b")) == ["Abel", "$0", "Basil", "$0", "Conrad", "$13,725"]
  expect tab.texts(css(".result dd")) == ["+$19,356", "$0", "−$13,725", "+$5,631"]
  tab.click("On to 2028")
  expect standing(tab) == "2028 $205,631 5 B"
}

// This office sells nothing until `season`, and then asks $100 of one house.
fn late_starter(seed: Seed, season: Size, house: Size) -> Office {
  world = World(seed)
  var office = Office(seed)
  office.follow(:open_branch(world.households[house].house.island), world)
  for _ in 0..season {
    office.stop_selling()
    close_season(edit office, world)
  }

  office.follow(:set_price(house, 100), world)
  office
}

test "a storm that strikes early in its track is on the map before its claim" {
  set_time_limit(120s)
  tab = resume(late_starter(34, 13, 45))
  tab.set_frame_rate(4)
  tab.click("Let the storms come")
  expect becomes_true(30s, () => tab.is_visible("Dexter"))
  expect figure(tab, "All claims") == "$0"

  expect becomes_true(5s, () => figure(tab, "All claims") == "$5,174")
  expect tab.count(css(".storms li")) == 4 and tab.has_text(css(".claims-table"), "5 Surf Road")
  tab.click("Skip to the end")
  tab.click("On to 2041")
  expect figure(tab, "Cash") == "$194,926"
}

// This is the earliest that any claim can strike on the first 12,000 chains.
test "a season's first storm is on the map before its claim too" {
  tab = resume(late_starter(10_780, 4, 56))
  tab.set_frame_rate(4)
  tab.click("Let the storms come")
  expect figure(tab, "All claims") == "$0"
  expect becomes_true(5s, () => figure(tab, "All claims") != "$0")
  expect tab.count(css(".storms li")) == 1
}

test "a reload is no escape from a storm, and nothing can be changed once it's in sight" {
  tab = resume(overstretched_office())
  tab.click("Let the storms come")
  tab.reload()
  expect split_figures(tab) == ["$36,120", "$0", "$1,989", "$38,109"]
  tab.click("Conch Key")
  expect tab.is_disabled("Drop Nutmeg Lane")
  tab.click("1 Nutmeg Lane")
  expect not tab.is_visible("Withdraw") and not tab.is_visible("Backup cover")
}

test "the backer pays what's above the threshold" {
  tab = resume(overstretched_office([:set_backup(10_000)]))
  skip_the_storms(tab)
  expect split_figures(tab) == ["$10,000", "$28,109", "$0", "$38,109"]
  expect tab.is_visible("Without your backer, that would have been the end.")
}

test "once the limit is used up, the office pays alone" {
  tab = back_whole_island(3, "Frigate Cay")
  expect figure(tab, "Premiums") == "+$65,813" and figure(tab, "Backer's fee") == "−$27,841"
  skip_the_storms(tab)
  rows = claim_rows(tab)
  expect rows.size == 11 and rows[8..].all(row => row.ends_with(" $0 $0"))
  expect rows[1] == "5 Mango Hollow $20,797 $336 $0"
  expect rows[7] == "2 Anchor Lane $32,499 $15,315 $0"
  expect split_figures(tab) == ["$172,465", "$250,000", "$0", "$422,465"]
  expect figure(tab, "Cash") == "$65,507"
  expect tab.bounding_box(css(".storms")).y > tab.bounding_box(css(".desk")).y
}

test "the report says that the limit is used up from the moment of that claim, and not before" {
  set_time_limit(120s)
  tab = back_whole_island(3, "Frigate Cay")
  tab.set_frame_rate(10)
  tab.click("Let the storms come")
  var was_backer_paying = false
  expect becomes_true(60s, () => {
    paid = figure(tab, "Paid by your backer")
    was_backer_paying = was_backer_paying or (paid != "$0" and paid != "$250,000")
    expect tab.count(css(".used-up")) == Int(paid == "$250,000")
    paid == "$250,000"
  })

  expect was_backer_paying and tab.is_visible("Skip to the end")
  tab.click("Skip to the end")
  expect tab.texts(css(".used-up"))
    == ["The claim at 2 Anchor Lane used up your backer's limit of $250,000."]
}

test "an office with too low a limit goes bankrupt, and its backer still pays" {
  tab = back_whole_island(3, "Frigate Cay")
  tab.type(limit_slider, "1")
  expect figure(tab, "Backer's fee") == "−$7,657"
  skip_the_storms(tab)
  rows = claim_rows(tab)
  expect rows[2].ends_with(" $20,721 $49,664 $0") and rows[6] == "2 Breakers Row $11,052 $0 $26,529"
  expect split_figures(tab)[..3] == ["$258,156", "$50,000", "$114,309"]
  tab.click("Close the books")
  expect tab.is_visible("Your office went bankrupt in 2027.")
}

test "a season can't start with backup that the office can't afford" {
  free_policies = List.filled_by(11, i => Order.set_price(43 + i, 0))
  tab = resume(overstretched_office(free_policies + [:set_backup(0)]))
  expect tab.has_text(css("[role=alert].danger"), "You can't afford the backer's fee")
  expect tab.is_disabled("Let the storms come")
  tab.click("Backup cover")
  expect tab.is_enabled("Let the storms come")
}

test "a double click moves the game on by one step" {
  tab = open_office()
  skip_the_storms(tab)
  tab.double_click("On to 2028")
  expect figure(tab, "Season 2 of 15") == "2028" and tab.is_visible("Let the storms come")
}

test "someone who asks for less motion goes straight to the report" {
  tab = open_office()
  tab.set_reduced_motion(true)
  tab.click("Let the storms come")
  expect tab.is_visible("On to 2028")
}

test "if a second tab closes the season while the first is watching it, both move on" {
  first = open_office()
  first.set_frame_rate(4)
  second = open_tab("/")
  first.click("Cover Nutmeg Lane")
  first.click("Let the storms come")
  second.click("On to 2028")
  wait(1s)
  for tab in [first, second] {
    expect figure(tab, "Cash") == "$205,631" and tab.is_visible("Let the storms come")
  }
}
