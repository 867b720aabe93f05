import test_tabs { css }
import ./helpers/offices { overstretched_office }
import ./helpers/pixels { map }
import ./helpers/playing { open_office, resume }

with test_tabs

test "the keys open the help and close a card" {
  tab = open_office()
  tab.press("?")
  tab.click("Back to work")
  expect tab.is_visible("Cover Nutmeg Lane")
  tab.press("escape")
  expect tab.is_visible("Open for business")
}

test "every screen fits a phone, and the storms bring the map into view" {
  tab = resume(overstretched_office())
  tab.set_frame_rate(4)
  tab.resize(390, 800)
  for screen in ["Households", "Ledger", "Map"] {
    tab.click(screen)
    expect not tab.overflows_horizontally(css("html"))
  }

  tab.click("Backup cover")
  expect tab.bounding_box(css(map)).y < 0.0
  tab.click("Let the storms come")
  expect tab.bounding_box(css(map)).y > 0.0
}

test "pressing things at random breaks nothing" {
  set_time_limit(180s)
  tab = resume(overstretched_office())
  tab.set_frame_rate(2)
  tab.run_random_steps(60)
  expect tab.title() == "Under the Eye"
}
