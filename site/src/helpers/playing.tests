// What a player does on the page. Most tests play the first seed, on Conch Key, whose figures were
// worked out by hand from its households' budgets, needs and rival quotes.
import json
import test_tabs { BrowserTab, css, open_tab }
import ../rules/office { Office }
import ../rules/world { Seed }
import ./reading { streets_on_card }

pub const price_field = "Your price"
pub const price_slider = "Slide your price"
pub const threshold_slider = "Where the backer takes over"
pub const limit_slider = "The most that the backer pays"

pub fn resume(office: Office) -> BrowserTab {
  tab = open_tab("/")
  tab.store(:unsent, "office", json.encode(office))
  tab
}

pub fn open_office(island: Str = "Conch Key") -> BrowserTab {
  tab = open_tab("/")
  tab.click(island)
  tab.click("Open your office here")
  tab
}

// Opens on an island of a new game, and covers each of its streets.
pub fn cover_whole_island(seed: Seed, island: Str) -> BrowserTab {
  tab = resume(Office(seed))
  tab.click(island)
  tab.click("Open your office here")
  for street in streets_on_card(tab) { tab.click("Cover {street}") }
  tab
}

pub fn back_whole_island(seed: Seed, island: Str) -> BrowserTab {
  tab = cover_whole_island(seed, island)
  tab.click("Backup cover")
  tab
}

pub fn name_price(tab: BrowserTab, price: Str) {
  tab.type(price_field, price)
  tab.press("enter")
}

pub fn asking_900() -> BrowserTab {
  tab = open_office()
  tab.set_frame_rate(4)
  tab.click("1 Nutmeg Lane")
  name_price(tab, "900")
  tab
}

// Some things to type in the price field, and the price that each one asks, if any.
pub table Typed | shown: Str | price: Int? | is_valid: Bool {
  plain         | "900"      | 900         | true
  spelled       | "$900"     | 900         | true
  high          | "4,000"    | 4000        | true
  top           | "$5,179"   | 5179        | true
  blank         | ""         | none        | true
  cents         | "12.50"    | none        | false
  word          | "lots"     | none        | false
  slip          | "40x"      | none        | false
}

pub fn skip_the_storms(tab: BrowserTab) {
  tab.click("Let the storms come")
  tab.click("Skip to the end")
}

// Plays each season, with no change of offers, until this year is on sale.
pub fn play_until(tab: BrowserTab, year: Int) {
  while not tab.texts(css(".standing dd")).has("{year}") {
    skip_the_storms(tab)
    tab.click(css(".desk > footer button"))
  }
}

pub fn start_new_game(tab: BrowserTab, chain: Seed) {
  tab.click("New game")
  tab.type(css("dialog input"), "{chain}")
  tab.click("Start")
}
