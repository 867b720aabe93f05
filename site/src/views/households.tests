import test_tabs { css }
import ../helpers/playing { open_office }
import ../helpers/reading { figure }

with test_tabs

test "households are listed with the best margin first, and each leads to its card" {
  tab = open_office()
  tab.click("Households")
  expect tab.count(css("tbody button.link")) == 16
  expect tab.texts(css("tbody tr:first-child > *"))[1..]
    == ["2 Driftwood Walk", "Conch Key", "Nobody", "–", "$9,410", "$146,702", "$13,160", "+$3,750"]
  table = tab.bounding_box(css(".households table"))
  expect table.x + table.width <= tab.bounding_box(css(".desk")).x
  tab.click("2 Driftwood Walk")
  expect tab.is_visible("Ask top price, $13,160")
}

test "households can be sorted by what they add to a 1-in-100 year" {
  tab = open_office()
  tab.click("Cover Nutmeg Lane")
  tab.click("Households")
  for (house, adds) in [("2 Nutmeg Lane", "$41,973"), ("2 Driftwood Walk", "$162,698")] {
    tab.click(css("th button", text: "Adds to a 1-in-100 year"))
    first = tab.texts(css("tbody tr:first-child > *"))
    expect first[1] == house and first[6] == adds
  }
}

test "several households can be covered, shuttered or dropped at once" {
  tab = open_office()
  tab.click("Households")
  for (action, roofs) in [
    ("Cover at top prices", "2"),
    ("Fit shutters, $8,920", "2"),
    ("Withdraw offers", "0"),
  ] {
    tab.click("Select 2 Driftwood Walk")
    tab.click("Select 1 Nutmeg Lane")
    tab.click(action)
    expect figure(tab, "Roofs") == roofs
  }

  expect figure(tab, "Cash") == "$191,080"
}
