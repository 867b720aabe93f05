// Pressing again where "On to" the next year was changes nothing.
import test_tabs { BrowserTab, css, wait }
import ../rules/point { Point }
import ./steps { back_whole_island, figure, press_at, saved_office, skip_the_storms }

with test_tabs

// `spot` is in the window, whatever is drawn there.
fn press_spot(tab: BrowserTab, spot: Point) {
  page = tab.bounding_box(css(".game"))
  press_at(tab, ".game", spot - Point { x: page.x, y: page.y })
}

test "a second and a third press where On to 2028 was leave 2028 on sale" {
  set_time_limit(120s)
  (width, height) = each((1280, 800), (390, 800), (844, 390))
  tab = back_whole_island(3, "Frigate Cay")
  tab.set_frame_rate(4)
  tab.resize(width, height)
  skip_the_storms(tab)
  button = tab.bounding_box("On to 2028")
  for across in [button.width / 2.0, 3.0, button.width - 3.0] {
    spot = Point { x: button.x + across, y: button.y + button.height / 2.0 }
    for pause in [1s, 700ms, 5s] {
      wait(pause)
      press_spot(tab, spot)
      expect saved_office(tab).is_selling and figure(tab, "Season 2 of 15") == "2028"
    }

    expect figure(tab, "Cash") == "$65,507" and figure(tab, "Backer's fee") == "−$34,802"
    tab.click("Undo")
    expect tab.is_visible("The storms of 2027")
  }
}
