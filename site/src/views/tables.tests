import json
import test_tabs { css, open_tab }
import ../helpers/offices { overstretched_office, play_shrewdly, sell_shrewdly }
import ../helpers/playing { open_office, resume, skip_the_storms }
import ../helpers/reading { figure, split_figures }
import ../rules/world { World }

with test_tabs

test "households are listed with the best margin first, and each leads to its card" {
  tab = open_office()
  tab.click("Households")
  expect tab.count(css("tbody button.link")) == 16
  expect tab.texts(css("tbody tr:first-child > *"))[1..]
    == ["2 Driftwood Walk", "Conch Key", "Nobody", "–", "$9,410", "$146,702", "$13,160", "+$3,750"]
  table = tab.bounding_box(css(".households table"))
  expect table.x + table.width <= tab.bounding_box(css(".desk")).x
  tab.click("2 Driftwood Walk")
  expect tab.is_visible("Ask top price, $13,160")
}

test "households can be sorted by what they add to a 1-in-100 year" {
  tab = open_office()
  tab.click("Cover Nutmeg Lane")
  tab.click("Households")
  for (house, adds) in [("2 Nutmeg Lane", "$41,973"), ("2 Driftwood Walk", "$162,698")] {
    tab.click(css("th button", text: "Adds to a 1-in-100 year"))
    first = tab.texts(css("tbody tr:first-child > *"))
    expect first[1] == house and first[6] == adds
  }
}

test "several households can be covered, shuttered or dropped at once" {
  tab = open_office()
  tab.click("Households")
  for (action, roofs) in [
    ("Cover at top prices", "2"),
    ("Fit shutters, $8,920", "2"),
    ("Withdraw offers", "0"),
  ] {
    tab.click("Select 2 Driftwood Walk")
    tab.click("Select 1 Nutmeg Lane")
    tab.click(action)
    expect figure(tab, "Roofs") == roofs
  }

  expect figure(tab, "Cash") == "$191,080"
}

test "each claim's division is listed, and the ledger keeps the season's totals" {
  tab = resume(overstretched_office())
  tab.click("Ledger")
  expect tab.is_visible("Each season that you finish will be written here.")
  skip_the_storms(tab)
  expect tab.texts(css(".claims-table tbody :is(td, th)")).filter(it => not it.is_empty()) == [
    "1 Skiff Street", "$24,384", "$0", "$0",
    "1 Nutmeg Lane", "$11,736", "$0", "$1,989",
  ]

  tab.click("Close the books")
  tab.click("Ledger")
  expect tab.texts(css("tbody :is(td, th)"))
    == ["2027", "2", "$1,000", "$0", "$164,880", "$36,120", "$0", "$1,989", "$0"]
}

test "the ledger tells the backer's fee from what the backer paid, and carries the cash forward" {
  tab = resume(play_shrewdly(2, 2, 50, seasons: 2))
  tab.click("Ledger")
  cells = tab.texts(css("tbody :is(td, th)"))
  expect cells[..9].join(" ") == "2027 12 $62,319 $22,378 $0 $100,000 $101,760 $0 $139,941"
  expect cells[9..].join(" ") == "2028 12 $67,037 $31,007 $0 $0 $0 $0 $175,971"
}

test "each later season reports its own storms, and the ledger gets the division that was reported" {
  set_time_limit(120s)
  tab = open_tab("/")
  for (island, season, names, division) in [
    (3, 2, "Ada Byron Celia Dexter", "$110,006 $250,000 $0"),
    (4, 6, "Anton", "$17,105 $0 $0"),
    (4, 8, "Aurora Bonita Cora Dora", "$287,995 $0 $0"),
  ] {
    var office = play_shrewdly(2, island, 50, seasons: season)
    sell_shrewdly(edit office, World(2), island, 50)
    tab.store(:unsent, "office", json.encode(office))
    skip_the_storms(tab)
    expect tab.texts(css(".storms b:first-child")).join(" ") == names
    expect split_figures(tab)[..3].join(" ") == division
    cash = figure(tab, "Cash")

    tab.click("On to {2028 + season}")
    tab.click("Ledger")
    row = tab.texts(css("tbody tr:last-child :is(td, th)"))
    expect row[0] == "{2027 + season}" and row[5..].join(" ") == "{division} {cash}"
  }
}
