import test_tabs { css, open_tab }
import ../rules/world { World }
import ./steps { figure, open_office }

with test_tabs

test "an island's card adds up the roofs that are worth covering" {
  tab = open_tab("/")
  tab.click("Conch Key")
  expect tab.texts(css(".map-card dd")) == ["9 of 16", "$49,773", "$38,659"]

  world = World(2)
  center = world.islands[3].center
  count = world.sample_years[..100].sum(year => year.count(it => it.worst_wind(center) >= 74))
  expect tab.is_visible("{count} hurricanes in the past century")
}

test "covering a street skips the house that would lose money, and lasts through a reload" {
  tab = open_office()
  tab.click("Cover Nutmeg Lane")
  tab.reload()
  tab.click("Conch Key")
  expect tab.texts(css(".lot.customer")) == ["1", "3", "4", "5", "6"]
  expect figure(tab, "Roofs") == "5"
  tab.click("Drop Nutmeg Lane")
  expect figure(tab, "Roofs") == "0" and tab.is_disabled("Drop Nutmeg Lane")
}

test "covering a street or a table's rows leaves alone a skipped house that was priced by hand" {
  steps = each(
    "All of Conch Key; Cover Nutmeg Lane",
    "Households; Select 2 Nutmeg Lane; Cover at top prices",
  )
  tab = open_office()
  tab.click("2 Nutmeg Lane")
  tab.type("Slide your price", "1000")
  for step in steps.split_text("; ") { tab.click(step) }
  tab.click("2 Nutmeg Lane")
  expect tab.texts(css(".yours.taken b")) == ["$1,000"]
}

test "each branch costs more, until the office can't afford one" {
  tab = open_office()
  for (island, price) in [("Marigold", 25), ("Tamarind", 50), ("Belle Rive", 75)] {
    tab.click(island)
    tab.click("Open a branch for ${price},000")
  }

  tab.click("Petite Anse")
  expect figure(tab, "Cash") == "$50,000" and tab.is_disabled("Open a branch for $100,000")
}
