// What the page says, and what it has saved.
import json
import test_tabs { BrowserTab, css }
import ../rules/office { Office }

pub const mistyped_message = "Give a whole number of dollars, such as $4,000."

pub fn saved_office(tab: BrowserTab) -> Office {
  json.decode<Office>(tab.stored(:unsent, "office") else panic("nothing has been saved"))
}

// The figure that has this label.
pub fn figure(tab: BrowserTab, label: Str) -> Text {
  index = tab.texts(css("dt")).find(label) else panic("no figure has that label")
  tab.texts(css("dd"))[index]
}

// The top bar's year, cash, roofs and grade.
pub fn standing(tab: BrowserTab) -> Text { tab.texts(css(".standing dd")).join(" ") }

pub fn streets_on_card(tab: BrowserTab) -> List<Text> {
  sites = tab.texts(css(".street h3 small"))
  headings = tab.texts(css(".street h3"))
  List.filled_by(sites.size, i => headings[i].replace(" {sites[i]}", ""))
}

// The threshold, and then the limit.
pub fn cover(tab: BrowserTab) -> Text { tab.texts(css(".threshold, .limit")).join(" ") }

// The backer's fee, and the number of bankrupt years.
pub fn fee_and_odds(tab: BrowserTab) -> Text {
  odds = tab.texts(css(".odds b"))[0].replace("You'd go bankrupt in ", "")
  "{figure(tab, "Backer's fee")}, {odds.replace(" of 500 sample years.", "")}"
}

pub fn backer_rate(tab: BrowserTab) -> Text { figure(tab, "Backer's rate") }

pub fn news_of_backer(tab: BrowserTab) -> List<Text> { tab.texts(css(".backer-news")) }

// What the office paid, the backer paid and nobody paid, and all the claims.
pub fn split_figures(tab: BrowserTab) -> List<Text> { tab.texts(css(".split-figures dd")) }

// Each claim's house, and what the office paid, the backer paid and nobody paid.
pub fn claim_rows(tab: BrowserTab) -> List<Text> {
  cells = tab.texts(css(".claims-table tbody :is(td, th)")).filter(it => not it.is_empty())
  List.filled_by(cells.size / 4, row => cells[4 * row..4 * row + 4].join(" "))
}
