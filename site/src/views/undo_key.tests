// Undo's key in the price field.
import random
import test_tabs { BrowserTab, css }
import ./steps { name_price, open_office, saved_office }

with test_tabs

const field = "Your price"
const message = "Give a whole number of dollars, such as $4,000."

fn asking_900() -> BrowserTab {
  tab = open_office()
  tab.click("1 Nutmeg Lane")
  name_price(tab, "900")
  tab
}

fn field_and_offer(tab: BrowserTab) -> List<Text> {
  [tab.value(field)] + tab.texts(css(".yours b"))
}

test "the key takes back a price that was entered, and the button the one before" {
  tab = asking_900()
  name_price(tab, "4000")
  tab.press("control+z")
  expect tab.is_focused(field) and field_and_offer(tab) == ["900", "$900"]
  tab.click("Undo")
  expect field_and_offer(tab) == [""]
}

test "the key only drops text that hasn't been entered, or is mistyped" {
  tab = asking_900()
  for text in ["4000", "40x"] {
    tab.type(field, text)
    expect tab.is_visible(message) == (text == "40x")
    tab.press("control+z")
    expect field_and_offer(tab) == ["900", "$900"] and not tab.is_visible(message)
  }

  tab.press("control+z")
  expect field_and_offer(tab) == [""]
}

table Typed | shown: Str | price: Int? | is_valid: Bool {
  plain     | "900"      | 900         | true
  spelled   | "$900"     | 900         | true
  high      | "4,000"    | 4000        | true
  blank     | ""         | none        | true
  mistake   | "40x"      | none        | false
}

fn digits(price: Int?) -> Text { price.map(it => "{it}") else "" }

// The model is a stack of the price and the backup from before each step.
test "whatever was typed, the key drops it or takes back one step, and the field shows the offer" {
  set_time_limit(180s)
  var rng = random.new(each(1, 2, 3))
  tab = asking_900()
  var price: Int? = 900, is_backed = false, entered: Text = "900"
  var steps: List<(Int?, Bool)> = [(none, false)]
  for _ in 0..20 {
    if rng.below(5) == 0 {
      tab.click("Backup cover")
      steps.push((price, is_backed))
      is_backed = not is_backed
    }

    typed = Typed.all[rng.below(Typed.all.size)]
    tab.type(field, typed.shown)
    if rng.below(3) > 0 {
      tab.press("enter")
      if typed.is_valid {
        if typed.price != price { steps.push((price, is_backed)) }
        (price, entered) = (typed.price, typed.shown)
        if rng.below(2) == 0 { continue }
      }
    }

    if typed.shown != entered {
      entered = digits(price)
    } else {
      earlier = steps.pop() else continue
      if earlier.0 != price { entered = digits(earlier.0) }
      (price, is_backed) = earlier
    }

    tab.press("control+z")
    expect saved_office(tab).prices.get(48).map(it => Int(it)) == price
    expect tab.is_checked("Backup cover") == is_backed
    expect tab.value(field) == entered and not tab.is_visible(message)
  }
}

test "the key goes on from the field, back past the branch that the field needs" {
  tab = open_office()
  tab.click("New game")
  tab.type(css("dialog input"), "2")
  for target in ["Start", "Conch Key", "Open your office here", "1 Nutmeg Lane"] {
    tab.click(target)
  }

  name_price(tab, "900")
  for _ in 0..2 { tab.press("control+z") }
  expect saved_office(tab).branches == [] and not tab.is_visible(field)
  tab.press("control+z")
  expect saved_office(tab).branches == [3]
}

test "other text fields keep the key for their own typing, and it never reaches the price" {
  set_time_limit(120s)
  tab = asking_900()
  name_price(tab, "4000")
  for (place, other_field) in [
    ("New game", css("dialog input")),
    ("Households", css("main [type=search]")),
  ] {
    tab.click(place)
    before = tab.value(other_field)
    tab.type(other_field, "12")
    for _ in 0..4 { tab.press("control+z") }
    expect tab.value(other_field) == before and saved_office(tab).prices.get(48) == 4000
    if place == "New game" {
      tab.click("Keep playing")
      expect field_and_offer(tab) == ["4000", "$4,000"]
    }
  }
}
