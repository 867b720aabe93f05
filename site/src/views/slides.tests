// What Undo counts as one slide.
import test_tabs { BrowserTab, css }
import ./steps { back_whole_island, figure, open_office, saved_office }

with test_tabs

const threshold = "Where the backer takes over"
const limit = "The most that the backer pays"
const price = "Slide your price"

fn number(text: Str?) -> F64 { text?.to_float() else panic("a slider has numbers") }

// Takes a slider by its thumb, which is 16 pixels wide, and lets go at the last of `stops`.
fn drag(tab: BrowserTab, slider: Str, stops: [F64], is_finger: Bool = false) {
  box = tab.bounding_box(slider)
  (low, high) = (number(tab.attribute(slider, "min")), number(tab.attribute(slider, "max")))
  for index, stop in [number(tab.value(slider))] + stops {
    (x, y) = (8.0 + (box.width - 16.0) * (stop - low) / (high - low), box.height / 2.0)
    if not is_finger {
      tab.point_at(slider, x, y)
      if index == 0 { tab.pointer_down() }
    } else if index == 0 {
      tab.finger_down(slider, x, y)
    } else {
      tab.finger_move(slider, x, y)
    }
  }

  if is_finger { tab.finger_up() } else { tab.pointer_up() }
}

// The threshold, the limit and the fee.
fn cover(tab: BrowserTab) -> Text {
  "{tab.texts(css(".threshold, .limit")).join(" ")} {figure(tab, "Backer's fee")}"
}

test "each drag of the threshold is a step, and so is a run of its keys" {
  set_time_limit(120s)
  is_finger = each(false, true)
  tab = back_whole_island(2, "Conch Key")
  drag(tab, threshold, [7.0, 9.0], is_finger: is_finger)
  drag(tab, threshold, [12.0, 14.0], is_finger: is_finger)
  expect tab.texts(css(".threshold")) == ["$500,000"]
  tab.click("Undo")
  expect cover(tab) == "$200,000 $250,000 −$17,068"
  tab.click("Undo")
  expect cover(tab) == "$100,000 $250,000 −$24,719"

  for _ in 0..3 { tab.press_in(threshold, "right") }
  expect cover(tab) == "$175,000 $250,000 −$18,648"
  tab.press("control+z")
  expect cover(tab) == "$100,000 $250,000 −$24,719" and tab.value(threshold) == "5"
}

test "a drag back is a step of its own, and one that ends where it began is none" {
  set_time_limit(120s)
  tab = back_whole_island(2, "Conch Key")
  drag(tab, limit, [4.0])
  drag(tab, limit, [5.0])
  drag(tab, limit, [2.0, 5.0])
  tab.click("Undo")
  expect cover(tab) == "$100,000 $200,000 −$21,430"
  tab.click("Undo")
  expect cover(tab) == "$100,000 $250,000 −$24,719"
  tab.click("Undo")
  expect not tab.is_checked("Backup cover")
}

test "a price's keys begin a new slide once its card has been closed" {
  tab = open_office()
  for _ in 0..2 {
    tab.click("1 Nutmeg Lane")
    for _ in 0..2 { tab.press_in(price, "right") }
    tab.press("escape")
    tab.click("Conch Key")
  }

  expect saved_office(tab).prices.get(48) == 4
  tab.click("Undo")
  expect saved_office(tab).prices.get(48) == 2
}
