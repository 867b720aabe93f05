// When a season may start, and that none starts by one press too many.
import test_tabs { BrowserTab, css, wait }
import ../helpers/offices { overstretched_office, play_shrewdly }
import ../helpers/pixels { is_in_window, press_at, windows }
import ../helpers/playing { back_whole_island, open_office, resume, skip_the_storms }
import ../helpers/reading { figure, saved_office }
import ../rules/office { Order }
import ../rules/point { Point }

with test_tabs

test "a season can't start with backup that the office can't afford" {
  free_policies = List.filled_by(11, i => Order.set_price(43 + i, 0))
  tab = resume(overstretched_office(free_policies + [:set_backup(0)]))
  expect tab.has_text(css("[role=alert].danger"), "You can't afford the backer's fee")
  expect tab.is_disabled("Let the storms come")
  tab.click("Backup cover")
  expect tab.is_enabled("Let the storms come")
}

test "a double click moves the game on only once" {
  tab = open_office()
  skip_the_storms(tab)
  tab.double_click("On to 2028")
  expect figure(tab, "Season 2 of 15") == "2028" and tab.is_visible("Let the storms come")
}

// `spot` is in the window, whatever is drawn there.
fn press_spot(tab: BrowserTab, spot: Point, is_finger: Bool = false) {
  page = tab.bounding_box(css(".game"))
  pixel = spot - Point { x: page.x, y: page.y }
  if is_finger {
    tab.finger_down(css(".game"), pixel.x, pixel.y)
    tab.finger_up()
  } else {
    press_at(tab, ".game", pixel)
  }
}

test "a second and a third press where On to 2028 was leave 2028 on sale" {
  set_time_limit(120s)
  (width, height) = each((1280, 800), (390, 800), (844, 390))
  tab = back_whole_island(3, "Frigate Cay")
  tab.set_frame_rate(4)
  tab.resize(width, height)
  skip_the_storms(tab)
  button = tab.bounding_box("On to 2028")
  for across in [button.width / 2.0, 3.0, button.width - 3.0] {
    spot = Point { x: button.x + across, y: button.y + button.height / 2.0 }
    for pause in [1s, 700ms, 5s] {
      wait(pause)
      press_spot(tab, spot)
      expect saved_office(tab).is_selling and figure(tab, "Season 2 of 15") == "2028"
    }

    expect figure(tab, "Cash") == "$65,507" and figure(tab, "Backer's fee") == "−$34,802"
    tab.click("Undo")
    expect tab.is_visible("The storms of 2027")
  }
}

// The next desk ends with two lines of odds, with one in the last season, or with a warning. A
// browser gives a finger's tap to a button that's near it, so the very edges are pressed too.
test "in any window, no press where On to was changes the game, and the storms are in reach" {
  set_time_limit(180s)
  (office, last_words) = each(
    (play_shrewdly(2, 2, 50, seasons: 1), "for next season."),
    (play_shrewdly(2, 4, 50, seasons: 13), "sample years."),
    (overstretched_office([:set_backup(0)]), "or go without."),
  )
  tab = resume(office)
  tab.set_frame_rate(2)
  skip_the_storms(tab)
  for (width, height) in windows {
    tab.resize(width, height)
    button = tab.bounding_box(css(".desk .main-button"))
    tab.click(css(".desk .main-button"))
    on_sale = saved_office(tab)
    expect tab.texts(css(".desk > footer p"))[0].ends_with(last_words)
    expect is_in_window(tab.bounding_box("Let the storms come"), width, height)

    for key in ["enter", "space"] { tab.press(key) }
    for across in [1.0, button.width / 2.0, button.width - 1.0] {
      for down in [1.0, button.height - 1.0] {
        for is_finger in [false, true] {
          wait(700ms)
          press_spot(tab, Point { x: button.x + across, y: button.y + down }, is_finger: is_finger)
        }
      }
    }

    expect saved_office(tab) == on_sale
    tab.click("Undo")
  }
}
