import json
import test_tabs { css, open_tab }
import ../helpers/offices { overstretched_office, play_shrewdly, sell_shrewdly }
import ../helpers/playing { resume, skip_the_storms }
import ../helpers/reading { figure, split_figures }
import ../rules/world { World }

with test_tabs

test "each claim's division is listed, and the ledger keeps the season's totals" {
  tab = resume(overstretched_office())
  tab.click("Ledger")
  expect tab.is_visible("Each season that you finish will be written here.")
  skip_the_storms(tab)
  expect tab.texts(css(".claims-table tbody :is(td, th)")).filter(it => not it.is_empty()) == [
    "1 Skiff Street", "$24,384", "$0", "$0",
    "1 Nutmeg Lane", "$11,736", "$0", "$1,989",
  ]

  tab.click("Close the books")
  tab.click("Ledger")
  expect tab.texts(css("tbody :is(td, th)"))
    == ["2027", "2", "$1,000", "$0", "$164,880", "$36,120", "$0", "$1,989", "$0"]
}

test "the ledger tells the backer's fee from what the backer paid, and carries the cash forward" {
  tab = resume(play_shrewdly(2, 2, 50, seasons: 2))
  tab.click("Ledger")
  cells = tab.texts(css("tbody :is(td, th)"))
  expect cells[..9].join(" ") == "2027 12 $62,319 $22,378 $0 $100,000 $101,760 $0 $139,941"
  expect cells[9..].join(" ") == "2028 12 $67,037 $31,007 $0 $0 $0 $0 $175,971"
}

test "each later season reports its own storms, and the ledger gets the division that was reported" {
  set_time_limit(120s)
  tab = open_tab("/")
  for (island, season, names, division) in [
    (3, 2, "Ada Byron Celia Dexter", "$110,006 $250,000 $0"),
    (4, 6, "Anton", "$17,105 $0 $0"),
    (4, 8, "Aurora Bonita Cora Dora", "$287,995 $0 $0"),
  ] {
    var office = play_shrewdly(2, island, 50, seasons: season)
    sell_shrewdly(edit office, World(2), island, 50)
    tab.store(:unsent, "office", json.encode(office))
    skip_the_storms(tab)
    expect tab.texts(css(".storms b:first-child")).join(" ") == names
    expect split_figures(tab)[..3].join(" ") == division
    cash = figure(tab, "Cash")

    tab.click("On to {2028 + season}")
    tab.click("Ledger")
    row = tab.texts(css("tbody tr:last-child :is(td, th)"))
    expect row[0] == "{2027 + season}" and row[5..].join(" ") == "{division} {cash}"
  }
}
