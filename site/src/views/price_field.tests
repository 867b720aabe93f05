// What's typed as a price is kept or refused, so no season starts at one the player didn't mean.
import json
import random
import test_tabs { BrowserTab, css, open_tab, wait }
import ../helpers/pixels { bars, house_pixel, map, press_at }
import ../helpers/playing {
  Typed, asking_900, name_price, open_office, price_field, price_slider, skip_the_storms,
}
import ../helpers/reading { figure, mistyped_message, saved_office }
import ../rules/money { Dollars }
import ../rules/world { World }

with test_tabs

const start = "Let the storms come"

// Returns the season's premiums and claims, and the cash at its end.
fn play_season(tab: BrowserTab) -> List<Text> {
  skip_the_storms(tab)
  reported = ["Premiums", "All claims"].map(label => figure(tab, label))
  tab.click("On to 2028")
  reported + [figure(tab, "Cash")]
}

test "a price that's typed as the page writes it counts, even without Enter" {
  tab = asking_900()
  tab.type(price_field, "$4,000")
  expect play_season(tab) == ["+$4,000", "$13,725", "$190,275"]
}

test "a price may begin with one dollar sign, and anything else brings the message" {
  tab = asking_900()
  for text in ["12.50", "-5", "$", "$$5", "5$", "40,00"] {
    name_price(tab, text)
    expect tab.texts(css(".yours b")) == ["$900"] and tab.is_visible(mistyped_message)
  }

  for text in ["$5179", "$5,179", "5,179"] {
    name_price(tab, text)
    expect tab.texts(css(".yours :is(small, b)")) == ["Their choice", "$5,179"]
    expect not tab.is_visible(mistyped_message)
    name_price(tab, "$5,180")
    expect tab.texts(css(".yours :is(small, b)")) == ["No cheaper", "$5,180"]
  }

  name_price(tab, "")
  expect tab.count(css(".yours")) == 0 and not tab.is_visible(mistyped_message)
}

test "a price that isn't whole dollars changes nothing" {
  tab = open_office()
  tab.click("1 Nutmeg Lane")
  for price in ["5000", "-5", "12.50", "lots", "99999999999999999999"] {
    name_price(tab, price)
    expect tab.texts(css(".yours b")) == ["$5,000"]
  }
}

test "a price that's left in its field goes to its own house, and not to the next" {
  tab = open_office()
  tab.click("1 Nutmeg Lane")
  tab.type(price_field, "900")
  press_at(tab, map, house_pixel(tab, 49))
  expect tab.value(price_field) == ""
  tab.click("All of Conch Key")
  expect tab.texts(css(".lot.customer")) == ["1"]
}

test "a price that's left in its field is kept when a finger chooses the next house" {
  tab = open_office()
  tab.click("1 Nutmeg Lane")
  tab.type(price_field, "900")
  neighbor = house_pixel(tab, 49)
  tab.finger_down(css(map), neighbor.x, neighbor.y)
  tab.finger_up()
  expect tab.texts(css(".map-card h2")) == ["2 Nutmeg Lane"]
  tab.click("All of Conch Key")
  expect tab.texts(css(".lot.customer")) == ["1"]
}

test "a typed price is kept whichever press takes its card away, by mouse or by finger" {
  set_time_limit(120s)
  is_finger = each(false, true)
  tab = open_office()
  tab.click("Cover Nutmeg Lane")
  var lost = List<Text>()
  for index, target in [
    css(map), css(bars), "Close", "All of Conch Key", "Marigold", "Map the worst",
    "Ledger", "Let the storms come",
  ] {
    for press in ["Map", "Conch Key", "1 Nutmeg Lane"] { tab.click(press) }
    tab.type(price_field, "{900 + index}")
    wait(1s)  // Otherwise a tap could count as the second of a pair.
    if is_finger { tab.tap(target) } else { tab.click(target) }
    expect not tab.is_visible(price_field)
    if saved_office(tab).prices.get(48) != Dollars(900 + index) { lost.push(target) }
  }

  expect lost == []
}

test "a mistyped price holds up the season until it's replaced" {
  tab = asking_900()
  tab.type(price_field, "12.50")
  for _ in 0..2 {
    tab.click(start)
    expect tab.is_visible(start)
      and tab.is_visible(mistyped_message)
      and tab.value(price_field) == "12.50"
  }

  tab.click("Ask top price, $5,179")
  expect not tab.is_visible(mistyped_message)
  expect play_season(tab) == ["+$5,179", "$13,725", "$191,454"]
}

test "closing the card drops a mistyped price, and the old one stands" {
  tab = asking_900()
  tab.type(price_field, "lots")
  tab.click("Close")
  expect play_season(tab) == ["+$900", "$13,725", "$187,175"]
}

fn expect_season_at(tab: BrowserTab, price: Int?) {
  expect not tab.is_visible(mistyped_message)
  tab.click(start)
  office = saved_office(tab)
  expect not office.is_selling and office.prices.get(48).map(it => Int(it)) == price
}

fn expect_no_season(tab: BrowserTab) {
  tab.click(start)
  expect saved_office(tab).is_selling and tab.is_visible(mistyped_message)
}

const drawn_texts: List<Typed> = [:cents, :word, :blank, :plain, :top]

type Move =
  | write(Typed)
  | ask_top
  | slide
  | reopen_card
  | visit_ledger
  | press_same_house
  | switch_backup

// Every kind of move comes once, in any order, and after some typing. A browser is too slow to try
// the hundreds of runs that a test's parameters would bring.
fn drawn_moves(seed: u8) -> List<Move> {
  var rng = random.new(seed)
  var kinds: List<Move> = [
    :ask_top, :slide, :reopen_card, :visit_ledger, :press_same_house, :switch_backup,
  ]
  rng.shuffle(edit kinds)
  kinds.flat_map(kind => [Move.write(drawn_texts[rng.below(drawn_texts.size)]), kind])
}

test "a season starts at the price that the field shows, or not at all" {
  set_time_limit(120s)
  seed = each(0..10)
  tab = asking_900()
  var price: Int? = 900, mistake: Str? = none
  var moves = drawn_moves(u8(seed))
  if drawn_texts.get(seed) is some(last) { moves.push(:write(last)) }
  for move in moves {
    match move {
      :write(typed) => {
        // This settles the last text, and leaves the new one open.
        tab.press_in(price_field, "enter")
        tab.type(price_field, typed.shown)
      }
      :ask_top => tab.click("Ask top price, $5,179")
      :slide => for stop in ["2000", "3000"] { tab.type(price_slider, stop) }
      :reopen_card => for target in ["All of Conch Key", "1 Nutmeg Lane"] { tab.click(target) }
      :visit_ledger => for target in ["Ledger", "Map"] { tab.click(target) }
      :press_same_house => press_at(tab, map, house_pixel(tab, 48))
      :switch_backup => tab.click("Backup cover")
    }

    (price, mistake) = match move {
      :write(typed) => if typed.is_valid { (typed.price, none) } else { (price, typed.shown) }
      :ask_top => (5179, none)
      :slide => (3000, none)
      :reopen_card | :visit_ledger => (price, none)
      :press_same_house | :switch_backup => (price, mistake)
    }

    expect tab.is_visible(mistyped_message) == (mistake is not none)
    if mistake is some(text) {
      expect_no_season(tab)
      expect tab.value(price_field) == text
    }
  }

  if mistake is not none { tab.click("Close") }
  expect_season_at(tab, price)
}

test "neither mouse, finger nor keys start the season, and each brings the field into view" {
  set_time_limit(120s)
  (width, height) = each((1280, 800), (1000, 541), (390, 800), (320, 568), (932, 430), (568, 320))
  tab = asking_900()
  tab.resize(width, height)
  tab.type(price_field, "12.50")
  for way in ["finger", "mouse", "enter", "space"] {
    match way {
      "finger" => tab.tap(start)
      "mouse" => tab.double_click(start)
      else => tab.press_in(start, way)
    }

    expect saved_office(tab).is_selling and tab.is_visible(mistyped_message)
    for target in [price_field, css(".pricing p", text: mistyped_message)] {
      box = tab.bounding_box(target)
      expect 0.0 <= box.y and box.y + box.height <= F64(height)
      expect not box.overlaps(tab.bounding_box(css(".desk > footer")))
    }

    // On a phone, these leave the field below the window or above it.
    tab.focus(if way == "mouse" { "New game" } else { "Backup cover" })
  }
}

test "each other way of setting the house's price replaces the text, even at the same price" {
  set_time_limit(120s)
  (target, price, shown) = each(
    ("Ask top price, $5,179", some(5179), "5179"),
    ("Withdraw", none, ""),
    ("Undo", some(900), "900"),
  )
  tab = asking_900()
  tab.click("Ask top price, $5,179")
  tab.type(price_field, "lots")
  tab.click(target)
  expect tab.value(price_field) == shown
  expect_season_at(tab, price)
}

test "another tab replaces the text by pricing that house, and no other" {
  first = asking_900()
  first.type(price_field, "lots")
  second = open_tab("/")
  second.click("Conch Key")
  second.click("Cover Skiff Street")
  expect first.value(price_field) == "lots" and first.is_visible(mistyped_message)
  second.click("Cover Nutmeg Lane")
  expect first.value(price_field) == "5179"
  expect_season_at(first, 5179)
}

test "Escape and a reload drop the text too" {
  tab = asking_900()
  tab.type(price_field, "lots")
  expect_no_season(tab)
  if each(true, false) { tab.press("escape") } else { tab.reload() }
  expect_season_at(tab, 900)
}

test "a price that's typed in a tab that has slept isn't lost as the tab catches up" {
  tab = asking_900()
  tab.focus("Close")
  var later = saved_office(tab)
  later.follow(:set_price(49, 500), World(2))
  tab.store(:unsent, "office", json.encode(later), is_heard: false)
  tab.type(price_field, "$4,000")
  expect_season_at(tab, 4000)
  expect saved_office(tab).prices.get(49) == 500
}
