// No season starts at a price that the player didn't mean.
import test_tabs { BrowserTab, css }
import ./steps { figure, name_price, open_office, skip_the_storms }

with test_tabs

const field = "Your price"
const message = "Give a whole number of dollars, such as $4,000."
const start = "Let the storms come"

fn asking_900() -> BrowserTab {
  tab = open_office()
  tab.set_frame_rate(4)
  tab.click("1 Nutmeg Lane")
  name_price(tab, "900")
  tab
}

// Returns the season's premiums and claims, and the cash at its end.
fn play_season(tab: BrowserTab) -> List<Text> {
  skip_the_storms(tab)
  reported = ["Premiums", "All claims"].map(label => figure(tab, label))
  tab.click("On to 2028")
  reported + [figure(tab, "Cash")]
}

test "a price that's typed as the page writes it counts, even without Enter" {
  tab = asking_900()
  tab.type(field, "$4,000")
  expect play_season(tab) == ["+$4,000", "$13,725", "$190,275"]
}

test "a price may begin with one dollar sign, and anything else brings the message" {
  tab = asking_900()
  for text in ["12.50", "-5", "$", "$$5", "5$", "40,00"] {
    name_price(tab, text)
    expect tab.texts(css(".yours b")) == ["$900"] and tab.is_visible(message)
  }

  for text in ["$5179", "$5,179", "5,179"] {
    name_price(tab, text)
    expect tab.texts(css(".yours :is(small, b)")) == ["Their choice", "$5,179"]
    expect not tab.is_visible(message)
    name_price(tab, "$5,180")
    expect tab.texts(css(".yours :is(small, b)")) == ["No cheaper", "$5,180"]
  }

  name_price(tab, "")
  expect tab.count(css(".yours")) == 0 and not tab.is_visible(message)
}

test "a mistyped price holds up the season until it's replaced" {
  tab = asking_900()
  tab.type(field, "12.50")
  for _ in 0..2 {
    tab.click(start)
    expect tab.is_visible(start) and tab.is_visible(message) and tab.value(field) == "12.50"
  }

  tab.click("Ask top price, $5,179")
  expect not tab.is_visible(message)
  expect play_season(tab) == ["+$5,179", "$13,725", "$191,454"]
}

test "closing the card drops a mistyped price, and the old one stands" {
  tab = asking_900()
  tab.type(field, "lots")
  tab.click("Close")
  expect play_season(tab) == ["+$900", "$13,725", "$187,175"]
}
