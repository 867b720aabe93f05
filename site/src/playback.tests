import test_tabs { becomes_true, css, open_tab, wait }
import ./helpers/pixels { color_at, house_pixel, map }
import ./helpers/playing { open_office, resume }
import ./helpers/reading { figure, standing }
import ./rules/office { Office }
import ./rules/outcome { close_season }
import ./rules/world { Seed, World }

with test_tabs

test "storms arrive one by one, and the cash falls only as their claims come in" {
  set_time_limit(120s)
  tab = open_office()
  tab.set_frame_rate(4)
  tab.click("Cover Nutmeg Lane")
  roof = house_pixel(tab, 48)
  tab.click("Let the storms come")
  expect tab.texts(css(".storms b")) == ["Abel", "$0"] and figure(tab, "Cash") == "$219,356"

  expect becomes_true(20s, () => tab.is_visible("Conrad"))
  expect figure(tab, "All claims") == "$0"
  expect becomes_true(20s, () => figure(tab, "Cash") == "$205,631")
  expect color_at(tab, map, roof) != "#f7b733"  // The roof is under the clouds.

  expect becomes_true(20s, () => tab.is_visible("On to 2028"))
  expect color_at(tab, map, roof) == "#f7b733"
  expect tab.texts(css(".storms b")) == ["Abel", "$0", "Basil", "$0", "Conrad", "$13,725"]
  expect tab.texts(css(".result dd")) == ["+$19,356", "$0", "−$13,725", "+$5,631"]
  tab.click("On to 2028")
  expect standing(tab) == "2028 $205,631 5 B"
}

// This office sells nothing until `season`, and then asks $100 of one house.
fn late_starter(seed: Seed, season: Size, house: Size) -> Office {
  world = World(seed)
  var office = Office(seed)
  office.follow(:open_branch(world.households[house].house.island), world)
  for _ in 0..season {
    office.stop_selling()
    close_season(edit office, world)
  }

  office.follow(:set_price(house, 100), world)
  office
}

test "a storm that strikes early in its track is on the map before its claim" {
  set_time_limit(120s)
  tab = resume(late_starter(34, 13, 45))
  tab.set_frame_rate(4)
  tab.click("Let the storms come")
  expect becomes_true(30s, () => tab.is_visible("Dexter"))
  expect figure(tab, "All claims") == "$0"

  expect becomes_true(5s, () => figure(tab, "All claims") == "$5,174")
  expect tab.count(css(".storms li")) == 4 and tab.has_text(css(".claims-table"), "5 Surf Road")
  tab.click("Skip to the end")
  tab.click("On to 2041")
  expect figure(tab, "Cash") == "$194,926"
}

// This is the earliest that any claim can strike on the first 12,000 chains.
test "a season's first storm is on the map before its claim too" {
  tab = resume(late_starter(10_780, 4, 56))
  tab.set_frame_rate(4)
  tab.click("Let the storms come")
  expect figure(tab, "All claims") == "$0"
  expect becomes_true(5s, () => figure(tab, "All claims") != "$0")
  expect tab.count(css(".storms li")) == 1
}

test "someone who asks for less motion goes straight to the report" {
  tab = open_office()
  tab.set_reduced_motion(true)
  tab.click("Let the storms come")
  expect tab.is_visible("On to 2028")
}

test "if a second tab closes the season while the first is watching it, both move on" {
  first = open_office()
  first.set_frame_rate(4)
  second = open_tab("/")
  first.click("Cover Nutmeg Lane")
  first.click("Let the storms come")
  second.click("On to 2028")
  wait(1s)
  for tab in [first, second] {
    expect figure(tab, "Cash") == "$205,631" and tab.is_visible("Let the storms come")
  }
}
