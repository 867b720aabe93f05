// Undo, on the buttons that close a season or a game.
import test_tabs { BrowserTab, css, open_tab, wait }
import ../rules/outcome { play_shrewdly }
import ./steps {
  back_whole_island, color_at, figure, house_pixel, map, open_office, resume, saved_office,
  skip_the_storms,
}

with test_tabs

fn standing(tab: BrowserTab) -> Text { tab.texts(css(".standing dd")).join(" ") }

// What the office paid, the backer paid and nobody paid, and all the claims.
fn split(tab: BrowserTab) -> Text { tab.texts(css(".split-figures dd")).join(" ") }

// The last cell of each of the ledger's rows, which is the cash after that season.
fn ledger_cash(tab: BrowserTab) -> List<Text> {
  tab.click("Ledger")
  cash = tab.texts(css("main tbody td:last-child")).filter(it => it.starts_with("$"))
  tab.click("Map")
  cash
}

fn frigate_cay_in_2028() -> BrowserTab {
  tab = back_whole_island(3, "Frigate Cay")
  skip_the_storms(tab)
  tab.click("On to 2028")
  tab
}

test "undo reopens a season, which is in the ledger once when it's closed again" {
  tab = frigate_cay_in_2028()
  closed = saved_office(tab)
  tab.click("Undo")
  expect tab.is_visible("The storms of 2027") and tab.is_visible("11 claims")
  expect split(tab) == "$172,465 $250,000 $0 $422,465"
  expect figure(tab, "Cash") == "$65,507" and ledger_cash(tab) == []

  tab.click("On to 2028")
  expect figure(tab, "Cash") == "$65,507" and ledger_cash(tab) == ["$65,507"]
  expect figure(tab, "Backer's rate") == "125%" and figure(tab, "Backer's fee") == "−$34,802"
  expect saved_office(tab) == closed
}

test "a new season's decisions are taken back before the last one's report" {
  tab = frigate_cay_in_2028()
  tab.click("Undo")
  tab.click("On to 2028")
  tab.click("Backup cover")
  expect figure(tab, "Backer's fee") == "$0"
  tab.click("Undo")
  expect tab.is_checked("Backup cover") and figure(tab, "Season 2 of 15") == "2028"
  expect figure(tab, "Backer's fee") == "−$34,802"
  tab.press("control+z")
  expect tab.is_visible("The storms of 2027") and tab.is_disabled("Undo")
}

test "undo brings back the grade, and the briefing tells of the limit's cut again" {
  tab = back_whole_island(2, "Conch Key")
  tab.type("Where the backer takes over", "14")
  expect tab.texts(css(".threshold")) == ["$500,000"]
  skip_the_storms(tab)
  tab.click("On to 2028")
  expect figure(tab, "Grade") == "C"
  tab.click("Undo")
  expect figure(tab, "Grade") == "B" and tab.is_visible("The storms of 2027")
  expect tab.is_visible("2 claims") and figure(tab, "All claims") == "$38,109"

  tab.click("On to 2028")
  expect figure(tab, "Cash") == "$205,443" and figure(tab, "Grade") == "C"
  expect tab.texts(css(".backer-news")) == ["At grade C, your limit was cut to $100,000."]
}

test "undo reopens the last season of a retired office" {
  tab = resume(play_shrewdly(2, 4, 50, seasons: 14))
  skip_the_storms(tab)
  tab.click("Close the books")
  retired = saved_office(tab)
  tab.click("Undo")
  expect tab.is_visible("The storms of 2041") and saved_office(tab).ledger.size == 14
  tab.click("Close the books")
  expect tab.is_visible("The calm in the eye") and saved_office(tab) == retired
}

// The map's colors on and around the roof that Conrad wrecks.
fn wreckage(tab: BrowserTab) -> List<Text> {
  [-60.0, -12.0, 0.0, 12.0, 60.0].map(x => color_at(tab, map, house_pixel(tab, 48, x: x)))
}

test "a report comes back as it is after a reload, whatever the player was looking at" {
  look = each("Map the worst", "Belle Rive", "Ledger", "Zoom in")
  tab = open_office()
  tab.click("Cover Nutmeg Lane")
  skip_the_storms(tab)
  tab.click("On to 2028")
  calm = wreckage(tab)
  tab.click(look)
  tab.click("Undo")
  (shown, colors) = (tab.texts(css("main, .desk")), wreckage(tab))
  expect tab.is_visible("On to 2028") and tab.is_disabled("Zoom out") and colors != calm

  tab.reload()
  expect tab.texts(css("main, .desk")) == shown and wreckage(tab) == colors
}

test "with nothing to take back, undo's key leaves the storms and the card alone" {
  tab = open_office()
  tab.set_frame_rate(4)
  tab.click("Cover Nutmeg Lane")
  tab.click("Let the storms come")
  tab.press_in("Conch Key", "enter")
  tab.press("control+z")
  expect tab.is_disabled("Undo") and figure(tab, "Roofs") == "5"
  expect tab.is_visible("Skip to the end") and tab.is_visible("1 Nutmeg Lane")
}
