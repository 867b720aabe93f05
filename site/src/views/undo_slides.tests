// What Undo counts as one slide.
import json
import random
import test_tabs { BrowserTab, css, wait }
import ../helpers/pixels { drag, slider_range, slider_value }
import ../helpers/playing {
  back_whole_island, limit_slider, open_office, price_field, price_slider, threshold_slider,
}
import ../helpers/reading { cover, figure, saved_office }

with test_tabs

fn cover_and_fee(tab: BrowserTab) -> Text { "{cover(tab)} {figure(tab, "Backer's fee")}" }

test "each drag of the threshold is a step, and so is a run of its keys" {
  set_time_limit(120s)
  is_finger = each(false, true)
  tab = back_whole_island(2, "Conch Key")
  drag(tab, threshold_slider, [7.0, 9.0], is_finger: is_finger)
  drag(tab, threshold_slider, [12.0, 14.0], is_finger: is_finger)
  expect tab.texts(css(".threshold")) == ["$500,000"]
  tab.click("Undo")
  expect cover_and_fee(tab) == "$200,000 $250,000 −$17,068"
  tab.click("Undo")
  expect cover_and_fee(tab) == "$100,000 $250,000 −$24,719"

  for _ in 0..3 { tab.press_in(threshold_slider, "right") }
  expect cover_and_fee(tab) == "$175,000 $250,000 −$18,648"
  tab.press("control+z")
  expect cover_and_fee(tab) == "$100,000 $250,000 −$24,719" and tab.value(threshold_slider) == "5"
}

test "a drag back is a step of its own, and one that ends where it began is none" {
  set_time_limit(120s)
  tab = back_whole_island(2, "Conch Key")
  drag(tab, limit_slider, [4.0])
  drag(tab, limit_slider, [5.0])
  drag(tab, limit_slider, [2.0, 5.0])
  tab.click("Undo")
  expect cover_and_fee(tab) == "$100,000 $200,000 −$21,430"
  tab.click("Undo")
  expect cover_and_fee(tab) == "$100,000 $250,000 −$24,719"
  tab.click("Undo")
  expect not tab.is_checked("Backup cover")
}

test "with no offer, a drag back to the slider's left end offers a free policy, which is a step" {
  tab = open_office()
  tab.click("1 Nutmeg Lane")
  drag(tab, price_slider, [3000.0, 0.0])
  expect tab.texts(css(".yours :is(small, b)")) == ["Their choice", "$0"]
  expect figure(tab, "Roofs") == "1" and tab.value(price_field) == "0"
  tab.click("Undo")
  expect tab.count(css(".yours")) == 0 and tab.value(price_field) == ""
}

test "undo takes back a slide of the limit as one step, apart from the threshold's" {
  tab = back_whole_island(2, "Conch Key")
  for stop in ["4", "3"] { tab.type(threshold_slider, stop) }
  for stop in ["4", "2"] { tab.type(limit_slider, stop) }
  for _ in 0..2 { tab.click("Backup cover") }
  for expected in [
    "$100,000 $250,000", "", "$50,000 $100,000", "$50,000 $250,000", "$100,000 $250,000",
  ] {
    expect cover(tab) == expected
    tab.press("control+z")
  }
}

test "a price's keys begin a new slide once its card has been closed" {
  tab = open_office()
  for _ in 0..2 {
    tab.click("1 Nutmeg Lane")
    for _ in 0..2 { tab.press_in(price_slider, "right") }
    tab.press("escape")
    tab.click("Conch Key")
  }

  expect saved_office(tab).prices.get(48) == 4
  tab.click("Undo")
  expect saved_office(tab).prices.get(48) == 2
}

type Move =
  | drag
  | swipe
  | click
  | tap
  | there_and_back
  | key
  | keys_and_back
  | leave
  | reprice
  | undo

// Everything that the walk below can change.
fn settings(tab: BrowserTab) -> List<Text> { tab.texts(css(".threshold, .limit, .yours b")) }

fn make(tab: BrowserTab, move: Move, slider: Str, share: F64) {
  (low, high) = slider_range(tab, slider)
  stop = low + share * (high - low)
  match move {
    :drag | :swipe => drag(tab, slider, [low, high, stop], is_finger: move == :swipe)
    :click => tab.click(slider)
    :tap => tab.tap(slider)
    :there_and_back => drag(tab, slider, [low, high, slider_value(tab, slider)])
    :key => tab.press_in(slider, if share < 0.5 { "left" } else { "right" })
    :keys_and_back => for key in ["left", "right"] { tab.press_in(slider, key) }
    :leave => tab.focus("Close")
    :reprice => tab.click("Ask top price, $5,179")
    :undo => tab.press("control+z")
  }
}

// The model is a stack of the settings from before each gesture that changed them. The walk begins
// with a save from before there were limits, whose first slide also fills in its limit.
test "whatever is done to a slider, each undo takes back one gesture that changed the game" {
  set_time_limit(180s)
  (slider, seed) = each((threshold_slider, 1), (limit_slider, 2), (price_slider, 3))
  var rng = random.new(seed)
  tab = back_whole_island(2, "Conch Key")
  old_save = json.encode(saved_office(tab)).replace(`"backup_limit":250000,`, "")
  expect not old_save.contains("backup_limit")
  tab.store(:unsent, "office", old_save)
  for target in ["Conch Key", "1 Nutmeg Lane"] { tab.click(target) }

  var moves: List<Move> = Move.all[..] + Move.all + List.filled(8, Move.key)
  rng.shuffle(edit moves)
  var steps = List<List<Text>>(), before = settings(tab), keyed: Str? = none
  for index, move in [Move.there_and_back] + moves + [Move.leave] {
    target = if index > 0 and rng.below(5) == 0 {
      [threshold_slider, limit_slider, price_slider][rng.below(3)]
    } else {
      slider
    }

    is_key = move == :key or move == :keys_and_back
    if not is_key or keyed != target {
      if settings(tab) != before { steps.push(before) }
      before = settings(tab)
    }

    keyed = if is_key { target } else { none }
    wait(1s)
    make(tab, move, target, rng.float())
    if move == :undo and steps.pop() is some(earlier) { before = earlier }
    if move == :undo { expect settings(tab) == before }
    expect tab.is_enabled("Undo") == (not steps.is_empty() or settings(tab) != before)
  }

  for earlier in reverse steps {
    tab.press("control+z")
    expect settings(tab) == earlier
  }

  expect tab.is_disabled("Undo")
}
