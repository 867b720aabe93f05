import test_tabs { BrowserTab, css, open_tab }
import ../helpers/pixels { color_at, house_pixel, map, press_at }
import ../helpers/playing { name_price, open_office, price_field, price_slider }
import ../helpers/reading { figure }

with test_tabs

test "a press on a house shows its needs, and why it chose its insurer" {
  tab = open_tab("/")
  press_at(tab, map, house_pixel(tab, 48))
  expect tab.texts(css(".map-card h2")) == ["1 Nutmeg Lane"]
  expect tab.texts(css(".map-card dd"))
    == ["$90,000", "$5,920", "$4,500", "Any", "$4,638", "$69,930"]
  expect tab.texts(css(".offers b")) == ["$7,150", "$5,180", "$4,910"]
  expect tab.texts(css(".offers small")) == ["Over budget", "Their choice", "High deductible"]
  expect not tab.is_visible(price_field)
}

test "a household comes and goes as the price changes" {
  tab = open_office()
  tab.click("1 Nutmeg Lane")
  for (price, answer) in [
    ("5179", "Their choice"), ("5180", "No cheaper"), ("5921", "Over budget"),
  ] {
    name_price(tab, price)
    expect tab.texts(css(".yours small")) == [answer]
  }

  tab.click("Ask top price, $5,179")
  expect tab.value(price_field) == "5179" and figure(tab, "Roofs") == "1"
  tab.type(price_slider, "3000")
  expect tab.texts(css(".yours b")) == ["$3,000"]
  tab.click("Withdraw")
  expect tab.value(price_field) == "" and figure(tab, "Roofs") == "0"
}

test "a household that needs grade A won't take even a free policy" {
  tab = open_office()
  tab.click("2 Skiff Street")
  name_price(tab, "0")
  expect tab.texts(css(".yours small")) == ["Grade too low"] and figure(tab, "Roofs") == "0"
}

test "a house with no branch near it leads to its island's card" {
  tab = open_tab("/")
  for target in ["Conch Key", "1 Nutmeg Lane"] { tab.click(target) }
  expect tab.texts(css(".map-card > :last-child")) == ["To sell here, open on Conch Key"]
  tab.click("To sell here, open on Conch Key")
  expect tab.texts(css(".map-card h2")) == ["Conch Key"] and tab.is_enabled("Open your office here")
}

test "a household that needs a better grade has no top price, on its card or in Households" {
  tab = open_office()
  tab.click("2 Skiff Street")
  expect tab.is_visible("Your grade is too low for them, at any price.")
  tab.click("Households")
  cells = tab.texts(css("tbody tr:has([aria-label='Select 2 Skiff Street']) > *"))
  expect cells[1] == "2 Skiff Street" and cells[7..] == ["Grade too low", "–"]
}

test "shutters are paid for once, lower the claims, and show on the map" {
  tab = open_office()
  tab.click("1 Nutmeg Lane")
  tab.click("Fit shutters, $3,800")
  expect figure(tab, "Cash") == "$196,200" and figure(tab, "Claims in an average year") == "$2,245"
  expect tab.is_visible("Its shutters save $2,393 of claims in an average year.")
  expect not tab.is_visible("Fit shutters, $3,800")
  tab.resize(2400, 1800)
  expect color_at(tab, map, house_pixel(tab, 48, x: 7.4, y: 5.0)) == "#0796b5"
}

fn added_by_three_roofs(tab: BrowserTab) -> List<Text> {
  var figures = List<Text>()
  for (island, house) in [
    ("Conch Key", "1 Nutmeg Lane"), ("Conch Key", "1 Driftwood Walk"), ("Marigold", "1 Ferry Quay"),
  ] {
    tab.click(island)
    tab.click(house)
    figures.push(figure(tab, "Adds to a 1-in-100 year"))
  }

  figures
}

test "each card says what its roof adds to a 1-in-100 year, with a branch or without" {
  tab = open_office()
  expect added_by_three_roofs(tab) == ["$69,930", "$100,290", "$42,416"]
  tab.click("Conch Key")
  tab.click("Cover Nutmeg Lane")
  expect added_by_three_roofs(tab) == ["$68,290", "$113,890", "$0"]
  for target in ["Conch Key", "1 Nutmeg Lane", "Fit shutters, $3,800"] { tab.click(target) }
  expect figure(tab, "Adds to a 1-in-100 year") == "$37,780"
}
