// What the player needs to see is in view, in a small window too.
import json
import test_tabs { BrowserTab, becomes_true, css, open_tab, wait }
import ./helpers/offices { overstretched_office }
import ./helpers/pixels { bars, house_pixel, is_in_window, map, press_at, windows }
import ./helpers/playing {
  back_whole_island, cover_whole_island, limit_slider, open_office, resume, threshold_slider,
}
import ./helpers/reading { figure }

with test_tabs

// Whether all of each match is in the window, and clear of the desk's button and what's round it.
fn is_in_view(tab: BrowserTab, target: Str, window: (Int, Int)) -> Bool {
  footer = tab.bounding_box(css(".desk > footer"))
  tab.bounding_boxes(target)
    .all(box => is_in_window(box, window.0, window.1) and not box.overlaps(footer))
}

test "on a phone that's held sideways, all six islands are in view while the claims strike" {
  set_time_limit(180s)
  (width, height) = each((844, 390), (667, 375), (640, 360))
  tab = cover_whole_island(3, "Frigate Cay")
  tab.set_frame_rate(4)
  tab.resize(width, height)
  tab.tap("Let the storms come")
  expect tab.is_visible("0 claims") and tab.count(css(".sign")) == 6
  while tab.is_visible("Skip to the end") {
    expect is_in_view(tab, css("{map}, .sign"), (width, height))
    expect is_in_window(tab.bounding_box("Skip to the end"), width, height)
    wait(500ms)
  }

  expect tab.is_visible("11 claims") and figure(tab, "Left unpaid") == "$156,652"
}

// The map isn't zoomed, and all of its frame is in view.
fn shows_whole_map(tab: BrowserTab, window: (Int, Int)) -> Bool {
  is_in_view(tab, css(map), window) and tab.is_disabled("Zoom out")
}

test "in any window, the storms have the whole map, wherever the player was looking" {
  set_time_limit(180s)
  (press, focus) =
    each(("Zoom in", "New game"), ("Map", "Backup cover"), ("Households", "Backup cover"))
  tab = resume(overstretched_office())
  tab.set_frame_rate(2)
  for window in windows {
    tab.store(:unsent, "office", json.encode(overstretched_office()))
    tab.resize(window.0, window.1)
    tab.click(press)
    tab.focus(focus)
    tab.click("Let the storms come")
    expect tab.is_visible("0 claims") and shows_whole_map(tab, window)
    wait(1s)
    tab.click("Skip to the end")
    expect shows_whole_map(tab, window)
  }
}

test "the map stays in view as the phone is turned, a place is chosen or the player comes back" {
  set_time_limit(180s)
  (long, short) = each((844, 390), (640, 360))
  tab = resume(overstretched_office())
  tab.set_frame_rate(2)
  tab.resize(short, long)
  tab.click("Let the storms come")
  for window in [(long, short), (short, long), (long, short)] {
    tab.resize(window.0, window.1)
    expect shows_whole_map(tab, window)
    for presses in [
      ["Ledger", "Map"],
      ["Households", "2 Driftwood Walk"],
      ["Tamarind", "Conch Key"],
    ] {
      for target in presses { tab.click(target) }
      expect tab.is_visible("Skip to the end") and shows_whole_map(tab, window)
    }
  }
}

test "on a phone, the cash stays in view above the storms if there's room" {
  tab = resume(overstretched_office())
  tab.set_frame_rate(2)
  tab.resize(360, 640)
  tab.focus("Backup cover")
  tab.click("Let the storms come")
  expect is_in_view(tab, css("{map}, .standing"), (360, 640))
}

const heading = ".map-card h2"

fn shows_card(tab: BrowserTab, title: Str, window: (Int, Int)) -> Bool {
  tab.texts(css(heading)) == [title] and is_in_view(tab, css(heading), window)
}

// How far the page has scrolled.
fn scrolled(tab: BrowserTab) -> F64 { -tab.bounding_box(css(".game")).y }

test "on a phone, each house that's tapped in Households has its address in view" {
  set_time_limit(180s)
  tab = open_office()
  tab.resize(390, 800)
  tab.tap("Households")
  addresses = tab.texts(css(".households td .link"))
  expect addresses.size == 16
  for address in addresses {
    for target in ["Households", address] {
      wait(1s)  // Otherwise a tap could count as the second of a pair.
      tab.tap(target)
    }

    expect shows_card(tab, address, (390, 800))
  }
}

test "on a phone, Map the worst and a bar bring the whole map into view" {
  tab = cover_whole_island(2, "Conch Key")
  tab.resize(390, 800)
  for target in ["Map the worst", css(bars)] {
    tab.focus("Backup cover")
    expect not shows_whole_map(tab, (390, 800))
    wait(1s)
    tab.tap(target)
    expect shows_whole_map(tab, (390, 800))
  }
}

test "an island's sign brings its card's heading into view, and on a laptop scrolls nothing" {
  window = each((844, 390), (1280, 800))
  tab = open_tab("/")
  tab.resize(window.0, window.1)
  tab.tap("Conch Key")
  expect shows_card(tab, "Conch Key", window) and (scrolled(tab) == 0.0) == (window.0 == 1280)
}

test "on a phone, an island that's tapped in mid-storm has its heading in view with the map" {
  window = (390, 800)
  tab = open_office()
  tab.set_frame_rate(4)
  tab.resize(window.0, window.1)
  tab.click("Cover Nutmeg Lane")
  tab.tap("Let the storms come")
  wait(1s)
  tab.tap("Belle Rive")
  expect shows_whole_map(tab, window) and shows_card(tab, "Belle Rive", window)
  expect tab.is_visible("Skip to the end") and not tab.is_visible("Conrad")
  expect becomes_true(20s, () => tab.is_visible("Conrad"))
}

test "in any window, every way of choosing a place or a year shows it" {
  set_time_limit(180s)
  window = each(windows)
  tab = resume(overstretched_office())
  tab.resize(window.0, window.1)
  for (presses, title) in [
    ("Conch Key", "Conch Key"),
    ("5 Skiff Street", "5 Skiff Street"),
    ("All of Conch Key", "Conch Key"),
    ("Cover Skiff Street; Belle Rive", "Belle Rive"),
    ("Households; 2 Driftwood Walk", "2 Driftwood Walk"),
  ] {
    for target in presses.split_text("; ") { tab.click(target) }
    expect shows_card(tab, title, window)
  }

  for (first, target) in [("Zoom in", "Map the worst"), ("Ledger", css(bars))] {
    tab.click(first)
    tab.click(target)
    expect shows_whole_map(tab, window)
  }

  press_at(tab, map, house_pixel(tab, 48))
  expect shows_card(tab, "1 Nutmeg Lane", window)
}

test "a card that has been scrolled by itself shows its heading for the next choice" {
  tab = resume(overstretched_office())
  tab.resize(901, 541)
  tab.click("Conch Key")
  for island in ["Conch Key", "Belle Rive"] {
    tab.scroll_by(css(".map-card"), 0.0, 40.0)
    expect tab.bounding_box(css(heading)).y < tab.bounding_box(css(".map-card")).y
    tab.click(island)
    expect tab.bounding_box(css(heading)).y > tab.bounding_box(css(".map-card")).y
  }
}

// A click() would scroll to its button first, so these only send it the event.
test "wherever the page has been scrolled to, a choice scrolls it only if it's out of view" {
  set_time_limit(180s)
  (button, target) = each(("Conch Key", css(heading)), ("Map the worst", css(map)))
  window = (844, 390)
  tab = resume(overstretched_office())
  tab.resize(window.0, window.1)
  tab.click(button)
  var outcomes = Set<Bool>()
  for offset in [0, 112, 120, 128, 136, 170, 180, 190, 200, 430, 440, 450, 700] {
    tab.scroll_by(css(".desk > footer"), 0.0, F64(offset) - scrolled(tab))
    (before, was_in_view) = (scrolled(tab), is_in_view(tab, target, window))
    tab.fire_event(button, "click")
    expect is_in_view(tab, target, window) and (scrolled(tab) == before) == was_in_view
    outcomes.add(was_in_view)
  }

  expect outcomes.size == 2
}

test "the desk's forecast stays in view, and neither slider is hidden when the keys reach it" {
  tab = back_whole_island(2, "Conch Key")
  footer = css(".desk > footer")
  expect not tab.bounding_box(css(".forecast")).overlaps(tab.bounding_box(footer))
  for (width, height) in [(1000, 541), (1280, 620), (390, 800), (320, 568), (568, 320)] {
    tab.resize(width, height)
    tab.focus("Map the worst")
    for _ in 0..2 { tab.press("tab") }
    for slider in [threshold_slider, limit_slider] {
      tab.press("tab")
      box = tab.bounding_box(slider)
      expect tab.is_focused(slider) and box.y >= 0.0
      expect box.y + box.height <= tab.bounding_box(footer).y
    }

    expect not tab.overflows_horizontally(css("html"))
  }
}
