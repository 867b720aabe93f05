// Undo's key in the price field.
import test_tabs { BrowserTab, css }
import ./steps { name_price, open_office }

with test_tabs

const field = "Your price"
const message = "Give a whole number of dollars, such as $4,000."

fn asking_900() -> BrowserTab {
  tab = open_office()
  tab.click("1 Nutmeg Lane")
  name_price(tab, "900")
  tab
}

fn field_and_offer(tab: BrowserTab) -> List<Text> {
  [tab.value(field)] + tab.texts(css(".yours b"))
}

test "the key takes back a price that was entered, and the button the one before" {
  tab = asking_900()
  name_price(tab, "4000")
  tab.press("control+z")
  expect tab.is_focused(field) and field_and_offer(tab) == ["900", "$900"]
  tab.click("Undo")
  expect field_and_offer(tab) == [""]
}

test "the key only drops text that hasn't been entered, or is mistyped" {
  tab = asking_900()
  for text in ["4000", "40x"] {
    tab.type(field, text)
    expect tab.is_visible(message) == (text == "40x")
    tab.press("control+z")
    expect field_and_offer(tab) == ["900", "$900"] and not tab.is_visible(message)
  }

  tab.press("control+z")
  expect field_and_offer(tab) == [""]
}
