// What Undo takes back. Sliders are in undo_slides.tests, and the price field in undo_key.tests.
import json
import random
import test_tabs { BrowserTab, css, open_tab, wait }
import ../helpers/offices { play_shrewdly }
import ../helpers/pixels { bars, color_at, house_pixel, map }
import ../helpers/playing {
  back_whole_island, limit_slider, open_office, price_slider, resume, skip_the_storms,
  start_new_game, threshold_slider,
}
import ../helpers/reading {
  backer_rate, figure, news_of_backer, saved_office, split_figures, standing,
}
import ../rules/office { Office }

with test_tabs

test "undo takes back one decision at a time, and a whole slide as one" {
  tab = open_office()
  tab.click("1 Nutmeg Lane")
  tab.click("Fit shutters, $3,800")
  for price in ["1000", "2000", "3000"] { tab.type(price_slider, price) }
  tab.click("Undo")
  expect figure(tab, "Roofs") == "0" and figure(tab, "Cash") == "$196,200"
  tab.press("control+z")
  expect figure(tab, "Cash") == "$200,000"
  tab.click("Undo")
  expect tab.is_disabled("Undo") and tab.is_disabled("Let the storms come")
}

test "undo never goes back past a storm" {
  tab = open_office()
  tab.click("Cover Nutmeg Lane")
  skip_the_storms(tab)
  tab.press("control+z")
  tab.click("On to 2028")
  for _ in 0..2 { tab.press("control+z") }
  expect tab.is_disabled("Undo") and figure(tab, "Cash") == "$205,631"
  expect tab.is_visible("The storms of 2027")
}

// The last cell of each of the ledger's rows, which is the cash after that season.
fn ledger_cash(tab: BrowserTab) -> List<Text> {
  tab.click("Ledger")
  cash = tab.texts(css("main tbody td:last-child")).filter(it => it.starts_with("$"))
  tab.click("Map")
  cash
}

fn frigate_cay_in_2028() -> BrowserTab {
  tab = back_whole_island(3, "Frigate Cay")
  skip_the_storms(tab)
  tab.click("On to 2028")
  tab
}

test "undo reopens a season, which is in the ledger once when it's closed again" {
  set_time_limit(120s)
  tab = frigate_cay_in_2028()
  closed = saved_office(tab)
  tab.click("Undo")
  expect tab.is_visible("The storms of 2027") and tab.is_visible("11 claims")
  expect split_figures(tab) == ["$172,465", "$250,000", "$0", "$422,465"]
  expect figure(tab, "Cash") == "$65,507" and ledger_cash(tab) == []

  tab.click("On to 2028")
  expect figure(tab, "Cash") == "$65,507" and ledger_cash(tab) == ["$65,507"]
  expect backer_rate(tab) == "125%" and figure(tab, "Backer's fee") == "−$34,802"
  expect saved_office(tab) == closed
}

test "a new season's decisions are taken back before the last one's report" {
  set_time_limit(120s)
  tab = frigate_cay_in_2028()
  tab.click("Undo")
  tab.click("On to 2028")
  tab.click("Backup cover")
  expect figure(tab, "Backer's fee") == "$0"
  tab.click("Undo")
  expect tab.is_checked("Backup cover") and figure(tab, "Season 2 of 15") == "2028"
  expect figure(tab, "Backer's fee") == "−$34,802"
  tab.press("control+z")
  expect tab.is_visible("The storms of 2027") and tab.is_disabled("Undo")
}

test "undo brings back the grade, and the briefing tells of the limit's cut again" {
  tab = back_whole_island(2, "Conch Key")
  tab.type(threshold_slider, "14")
  expect tab.texts(css(".threshold")) == ["$500,000"]
  skip_the_storms(tab)
  tab.click("On to 2028")
  expect figure(tab, "Grade") == "C"
  tab.click("Undo")
  expect figure(tab, "Grade") == "B" and tab.is_visible("The storms of 2027")
  expect tab.is_visible("2 claims") and figure(tab, "All claims") == "$38,109"

  tab.click("On to 2028")
  expect figure(tab, "Cash") == "$205,443" and figure(tab, "Grade") == "C"
  expect news_of_backer(tab) == ["At grade C, your limit was cut to $100,000."]
}

test "undo reopens the last season of a retired office" {
  tab = resume(play_shrewdly(2, 4, 50, seasons: 14))
  skip_the_storms(tab)
  tab.click("Close the books")
  retired = saved_office(tab)
  tab.click("Undo")
  expect tab.is_visible("The storms of 2041") and saved_office(tab).ledger.size == 14
  tab.click("Close the books")
  expect tab.is_visible("The calm in the eye") and saved_office(tab) == retired
}

// The map's colors on and around the roof that Conrad wrecks.
fn wreckage(tab: BrowserTab) -> List<Text> {
  [-60.0, -12.0, 0.0, 12.0, 60.0].map(x => color_at(tab, map, house_pixel(tab, 48, x: x)))
}

test "a report comes back as it is after a reload, whatever the player was looking at" {
  set_time_limit(120s)
  look = each("Map the worst", "Belle Rive", "Ledger", "Zoom in")
  tab = open_office()
  tab.click("Cover Nutmeg Lane")
  skip_the_storms(tab)
  tab.click("On to 2028")
  calm = wreckage(tab)
  tab.click(look)
  tab.click("Undo")
  (shown, colors) = (tab.texts(css("main, .desk")), wreckage(tab))
  expect tab.is_visible("On to 2028") and tab.is_disabled("Zoom out") and colors != calm

  tab.reload()
  expect tab.texts(css("main, .desk")) == shown and wreckage(tab) == colors
}

test "in a small window, a report comes back from its top, with the map in view" {
  (width, height) = each((1100, 560), (390, 800))
  tab = frigate_cay_in_2028()
  tab.resize(width, height)
  tab.focus(limit_slider)
  expect tab.bounding_box(css(bars)).y < tab.bounding_box(css(".desk")).y
    or tab.bounding_box(css(map)).y < 0.0
  tab.press("control+z")
  expect tab.bounding_box(css(".storms")).y > tab.bounding_box(css(".desk")).y
  expect tab.bounding_box(css(map)).y > 0.0
}

test "with nothing to take back, undo's key leaves the storms and the card alone" {
  tab = open_office()
  tab.set_frame_rate(4)
  tab.click("Cover Nutmeg Lane")
  tab.click("Let the storms come")
  tab.press_in("Conch Key", "enter")
  tab.press("control+z")
  expect tab.is_disabled("Undo") and figure(tab, "Roofs") == "5"
  expect tab.is_visible("Skip to the end") and tab.is_visible("1 Nutmeg Lane")
}

test "undo brings back a finished game, and then its last report" {
  set_time_limit(120s)
  button = each("Sail for new islands", "Face the same storms again")
  tab = back_whole_island(3, "Frigate Cay")
  tab.type(limit_slider, "1")
  skip_the_storms(tab)
  tab.click("Close the books")
  tab.click(button)
  expect standing(tab) == "2027 $200,000 0 B" and ledger_cash(tab) == []

  tab.click("Undo")
  expect tab.is_visible("Blown away") and tab.is_visible("Saint Orla")
  expect saved_office(tab).seed == 3 and ledger_cash(tab) == ["$0"]
  tab.click("Undo")
  expect tab.is_visible("The storms of 2027") and figure(tab, "Left unpaid") == "$114,309"
  expect tab.is_disabled("Undo") and ledger_cash(tab) == []
}

// Covers Nutmeg Lane and shutters one of its houses, and then leaves them for chain 3.
fn abandon_conch_key() -> BrowserTab {
  tab = open_office()
  tab.click("Cover Nutmeg Lane")
  tab.click("1 Nutmeg Lane")
  tab.click("Fit shutters, $3,800")
  start_new_game(tab, 3)
  expect tab.is_visible("Saint Orla") and standing(tab) == "2027 $200,000 0 B"
  tab
}

test "undo takes back a new game, and then the old game's decisions" {
  tab = abandon_conch_key()
  tab.click("Households")
  tab.click("Undo")
  expect tab.is_visible("Conch Key") and tab.is_visible("Open for business")
  expect standing(tab) == "2027 $196,200 5 B"
  tab.click("Undo")
  expect standing(tab) == "2027 $200,000 5 B"
}

test "a game that undo brought back is saved, and a reload forgets its earlier steps" {
  tab = abandon_conch_key()
  tab.click("Undo")
  expect tab.is_enabled("Undo")
  tab.reload()
  expect saved_office(tab).seed == 2 and tab.is_visible("Conch Key")
  expect standing(tab) == "2027 $196,200 5 B" and tab.is_disabled("Undo")
}

test "a new game that changes nothing isn't a step" {
  tab = abandon_conch_key()
  start_new_game(tab, 3)
  tab.press("control+z")
  expect standing(tab) == "2027 $196,200 5 B"
}

test "storms that a new game cut short come back as a whole report, and stay come" {
  tab = open_office()
  tab.set_frame_rate(4)
  tab.click("Cover Nutmeg Lane")
  tab.click("Let the storms come")
  expect figure(tab, "All claims") == "$0"
  start_new_game(tab, each(2, 3))
  tab.click("Undo")
  wait(1s)
  expect tab.texts(css(".storms b")) == ["Abel", "$0", "Basil", "$0", "Conrad", "$13,725"]
  expect tab.is_visible("On to 2028") and tab.is_disabled("Undo")
}

test "a second game can't scout the storms for the first" {
  tab = open_office()
  tab.click("Cover Nutmeg Lane")
  start_new_game(tab, 2)
  tab.click("Conch Key")
  tab.click("Open your office here")
  skip_the_storms(tab)
  tab.press("control+z")
  expect tab.is_disabled("Undo") and tab.is_visible("0 claims")
}

test "another tab follows an undo, and its own move makes the first forget" {
  set_time_limit(120s)
  first = abandon_conch_key()
  second = open_tab("/")
  first.click("Undo")
  expect standing(second) == "2027 $196,200 5 B" and second.is_disabled("Undo")
  start_new_game(second, 3)
  first.press("control+z")
  expect standing(first) == "2027 $200,000 0 B" and first.is_disabled("Undo")
  second.click("Undo")
  expect standing(first) == "2027 $196,200 5 B" and first.is_disabled("Undo")
}

test "one tab's undo can't take back the storms that another let come" {
  first = open_office()
  first.click("Cover Nutmeg Lane")
  second = open_tab("/")
  skip_the_storms(second)
  second.click("On to 2028")
  first.press("control+z")
  expect first.is_disabled("Undo") and figure(first, "Cash") == "$205,631"
}

test "a tab that slept through the start of a season can't undo it, however often it tries" {
  tab = frigate_cay_in_2028()
  var office = saved_office(tab)
  office.stop_selling()
  tab.store(:unsent, "office", json.encode(office), is_heard: false)
  for _ in 0..2 { tab.press("control+z") }
  expect saved_office(tab) == office and tab.is_visible("The storms of 2028")
}

// The saved office, and every figure in the top bar and on the desk.
fn snapshot(tab: BrowserTab) -> (Office, List<Text>) {
  (saved_office(tab), tab.texts(css(".standing, .desk")))
}

test "in a long walk, each undo brings back the figures from before the latest step" {
  set_time_limit(180s)
  var rng = random.new(each(1, 2))
  tab = back_whole_island(3, "Frigate Cay")
  tab.set_frame_rate(2)
  tab.reload()
  var steps = List<(Office, List<Text>)>()
  for _ in 0..60 {
    before = snapshot(tab)
    if not steps.is_empty() and rng.below(5) < 2 {
      tab.press("control+z")
      expect snapshot(tab) == steps.pop()
    } else if rng.below(8) == 0 {
      start_new_game(tab, 2 + rng.below(2))
      if saved_office(tab) != before.0 { steps.push(before) }
    } else {
      buttons = if not before.0.is_selling {
        tab.texts(css(".desk > footer button"))
      } else if before.0.branches.is_empty() {
        tab.click(tab.texts(css(".sign"))[0])
        tab.click("Open your office here")
        steps.push(before)
        continue
      } else {
        ["Backup cover", "Let the storms come"]
      }

      button = buttons[rng.below(buttons.size)]
      if button == "Let the storms come" {
        skip_the_storms(tab)
        steps.clear()
      } else {
        tab.click(button)
        steps.push(before)
      }
    }

    expect tab.is_disabled("Undo") == steps.is_empty()
  }
}
