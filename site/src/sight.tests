// What the player needs to see is in view, in a small window too.
import test_tabs { BrowserTab, css, wait }
import ./views/steps { cover_whole_island, figure, is_in_window, map }

with test_tabs

// Whether all of each match is in the window, and clear of the desk's button and what's round it.
fn is_in_view(tab: BrowserTab, target: Str, window: (Int, Int)) -> Bool {
  footer = tab.bounding_box(css(".desk > footer"))
  tab.bounding_boxes(target)
    .all(box => is_in_window(box, window.0, window.1) and not box.overlaps(footer))
}

test "on a phone that's held sideways, all six islands are in view while the claims strike" {
  set_time_limit(180s)
  (width, height) = each((844, 390), (667, 375), (640, 360))
  tab = cover_whole_island(3, "Frigate Cay")
  tab.set_frame_rate(4)
  tab.resize(width, height)
  tab.tap("Let the storms come")
  expect tab.is_visible("0 claims") and tab.count(css(".sign")) == 6
  while tab.is_visible("Skip to the end") {
    expect is_in_view(tab, css("{map}, .sign"), (width, height))
    expect is_in_window(tab.bounding_box("Skip to the end"), width, height)
    wait(500ms)
  }

  expect tab.is_visible("11 claims") and figure(tab, "Left unpaid") == "$156,652"
}
