import random
import test_tabs { BrowserTab, css, open_tab }
import ../helpers/offices { overstretched_office }
import ../helpers/playing { open_office, price_slider, resume, skip_the_storms }
import ../helpers/reading { figure, saved_office }
import ../rules/world { World }

with test_tabs

test "an island's card adds up the roofs that are worth covering" {
  tab = open_tab("/")
  tab.click("Conch Key")
  expect tab.texts(css(".map-card dd")) == ["9 of 16", "$49,773", "$38,659"]

  world = World(2)
  center = world.islands[3].center
  count = world.sample_years[..100].sum(year => year.count(it => it.worst_wind(center) >= 74))
  expect tab.is_visible("{count} hurricanes in the past century")
}

test "covering a street skips the house that would lose money, and lasts through a reload" {
  tab = open_office()
  tab.click("Cover Nutmeg Lane")
  tab.reload()
  tab.click("Conch Key")
  expect tab.texts(css(".lot.customer")) == ["1", "3", "4", "5", "6"]
  expect figure(tab, "Roofs") == "5"
  tab.click("Drop Nutmeg Lane")
  expect figure(tab, "Roofs") == "0" and tab.is_disabled("Drop Nutmeg Lane")
}

test "covering a street or a table's rows leaves alone a skipped house that was priced by hand" {
  presses = each(
    "All of Conch Key; Cover Nutmeg Lane",
    "Households; Select 2 Nutmeg Lane; Cover at top prices",
  )
  tab = open_office()
  tab.click("2 Nutmeg Lane")
  tab.type(price_slider, "1000")
  for target in presses.split_text("; ") { tab.click(target) }
  tab.click("2 Nutmeg Lane")
  expect tab.texts(css(".yours.taken b")) == ["$1,000"]
}

test "each branch costs more, until the office can't afford one" {
  tab = open_office()
  for (island, price) in [("Marigold", 25), ("Tamarind", 50), ("Belle Rive", 75)] {
    tab.click(island)
    tab.click("Open a branch for ${price},000")
  }

  tab.click("Petite Anse")
  expect figure(tab, "Cash") == "$50,000" and tab.is_disabled("Open a branch for $100,000")
}

fn foretold(tab: BrowserTab, button: Str) -> Text {
  tab.texts(css("[aria-label='{button}'] .foretold")).join("")
}

test "Cover and Drop foretell the bankrupt years, unless they'd change nothing" {
  tab = open_office()
  tab.click("Cover Nutmeg Lane")
  buttons = [
    "Cover Driftwood Walk",
    "Cover Skiff Street",
    "Drop Nutmeg Lane",
    "Cover Nutmeg Lane",
    "Drop Skiff Street",
  ]
  expect buttons.map(it => foretold(tab, it))
    == ["23 bankrupt years", "15 bankrupt years", "0 bankrupt years", "", ""]
  tab.click("Backup cover")
  expect buttons[..2].map(it => foretold(tab, it)) == ["7 bankrupt years", "1 bankrupt year"]

  skip_the_storms(tab)
  tab.click("Conch Key")
  expect buttons.all(it => tab.is_disabled(it) and foretold(tab, it) == "")
}

test "whatever a button foretells, the desk shows once it's pressed" {
  set_time_limit(120s)
  var rng = random.new(1), seen = Set<Text>()

  // This office is so short of cash that giving policies away puts the fee out of reach.
  shutters = List.filled_by(5, id => Order.fit_shutters(id))
  for _ in 0..10 {
    free_policies = List.filled_by(16, i => Order.set_price(43 + i, 0)).filter(_ => rng.chance(0.7))
    backup = [Order.set_backup([0, 25_000][rng.below(2)]), :set_limit(50_000 * (1 + rng.below(5)))]
    tab = resume(overstretched_office(free_policies + backup + shutters))
    tab.click("Conch Key")
    for _ in 0..3 {
      button = "{["Cover", "Drop"][rng.below(2)]} {["Driftwood Walk", "Nutmeg Lane", "Skiff Street"][rng.below(3)]}"
      (told, before) = (foretold(tab, button), saved_office(tab))
      if tab.is_enabled(button) { tab.click(button) }
      expect told.is_empty() == (saved_office(tab) == before)
      if told == "Can't afford the fee" {
        expect tab.has_text(css("[role=alert].danger"), "You can't afford the backer's fee")
      } else if not told.is_empty() {
        expect tab.is_visible("You'd go bankrupt in {told.cut(' ').0} of 500 sample years.")
      }

      seen.add(if told.contains("bankrupt") { "years" } else { told })
    }

    tab.close()
  }

  expect seen == Set.of(["years", "Can't afford the fee", ""])
}
