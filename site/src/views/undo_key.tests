// Undo's key in the price field.
import random
import test_tabs { BrowserTab, css }
import ../helpers/playing {
  Typed, asking_900, name_price, open_office, play_until, price_field, start_new_game,
}
import ../helpers/reading { figure, mistyped_message, saved_office }

with test_tabs

fn field_and_offer(tab: BrowserTab) -> List<Text> {
  [tab.value(price_field)] + tab.texts(css(".yours b"))
}

test "the key takes back a price that was entered, and the button the one before" {
  tab = asking_900()
  name_price(tab, "4000")
  tab.press("control+z")
  expect tab.is_focused(price_field) and field_and_offer(tab) == ["900", "$900"]
  tab.click("Undo")
  expect field_and_offer(tab) == [""]
}

test "the key only drops text that hasn't been entered, or is mistyped" {
  tab = asking_900()
  for text in ["4000", "40x"] {
    tab.type(price_field, text)
    expect tab.is_visible(mistyped_message) == (text == "40x")
    tab.press("control+z")
    expect field_and_offer(tab) == ["900", "$900"] and not tab.is_visible(mistyped_message)
  }

  tab.press("control+z")
  expect field_and_offer(tab) == [""]
}

test "in a new season, the key drops what was typed, and then brings back the last report" {
  tab = open_office()
  tab.click("Cover Nutmeg Lane")
  play_until(tab, 2028)
  for target in ["Conch Key", "1 Nutmeg Lane"] { tab.click(target) }
  tab.type(price_field, "900")
  tab.press("control+z")
  expect tab.value(price_field) == "5179" and figure(tab, "Season 2 of 15") == "2028"
  expect tab.is_enabled("Let the storms come")
  tab.press("control+z")
  expect tab.is_visible("The storms of 2027") and tab.count(css(".map-card")) == 0
  expect tab.is_disabled("Undo")
}

const drawn_texts: List<Typed> = [:plain, :spelled, :high, :blank, :slip]

fn digits(price: Int?) -> Text { price.map(it => "{it}") else "" }

// The model is a stack of the price and the backup from before each step.
test "whatever was typed, the key drops it or takes back one step, and the field shows the offer" {
  set_time_limit(180s)
  var rng = random.new(each(1, 2, 3))
  tab = asking_900()
  var price: Int? = 900, is_backed = false, entered: Text = "900"
  var steps: List<(Int?, Bool)> = [(none, false)]
  for _ in 0..20 {
    if rng.below(5) == 0 {
      tab.click("Backup cover")
      steps.push((price, is_backed))
      is_backed = not is_backed
    }

    typed = drawn_texts[rng.below(drawn_texts.size)]
    tab.type(price_field, typed.shown)
    if rng.below(3) > 0 {
      tab.press("enter")
      if typed.is_valid {
        if typed.price != price { steps.push((price, is_backed)) }
        (price, entered) = (typed.price, typed.shown)
        if rng.below(2) == 0 { continue }
      }
    }

    if typed.shown != entered {
      entered = digits(price)
    } else {
      earlier = steps.pop() else continue
      if earlier.0 != price { entered = digits(earlier.0) }
      (price, is_backed) = earlier
    }

    tab.press("control+z")
    expect saved_office(tab).prices.get(48).map(it => Int(it)) == price
    expect tab.is_checked("Backup cover") == is_backed
    expect tab.value(price_field) == entered and not tab.is_visible(mistyped_message)
  }
}

test "the key goes on from the field, back past the branch that the field needs" {
  tab = open_office()
  start_new_game(tab, 2)
  for target in ["Conch Key", "Open your office here", "1 Nutmeg Lane"] { tab.click(target) }
  name_price(tab, "900")
  for _ in 0..2 { tab.press("control+z") }
  expect saved_office(tab).branches == [] and not tab.is_visible(price_field)
  tab.press("control+z")
  expect saved_office(tab).branches == [3]
}

test "other text fields keep the key for their own typing, and it never reaches the price" {
  set_time_limit(120s)
  tab = asking_900()
  name_price(tab, "4000")
  for (place, other_field) in [
    ("New game", css("dialog input")),
    ("Households", css("main [type=search]")),
  ] {
    tab.click(place)
    before = tab.value(other_field)
    tab.type(other_field, "12")
    for _ in 0..4 { tab.press("control+z") }
    expect tab.value(other_field) == before and saved_office(tab).prices.get(48) == 4000
    if place == "New game" {
      tab.click("Keep playing")
      expect field_and_offer(tab) == ["4000", "$4,000"]
    }
  }
}
