import json
import test_tabs { TabStorageArea, css, open_tab, role }
import ./helpers/offices { overstretched_office, play_shrewdly }
import ./helpers/pixels { map }
import ./helpers/playing { open_office, resume, skip_the_storms, start_new_game }
import ./helpers/reading { figure, standing }

with test_tabs

test "a tab that missed the start of a season can't turn the game back" {
  var office = overstretched_office()
  tab = resume(office)
  tab.click("Conch Key")
  office.stop_selling()
  tab.store(:unsent, "office", json.encode(office), is_heard: false)
  tab.click("Drop Nutmeg Lane")
  expect figure(tab, "All claims") == "$38,109"
}

test "a tab that missed a whole season catches up, whichever step it tries" {
  step = each("Undo", "Let the storms come", "On to 2028")
  tab = open_office()
  if step == "On to 2028" { skip_the_storms(tab) }
  later = json.encode(play_shrewdly(2, 2, 50, seasons: 2))
  tab.store(:unsent, "office", later, is_heard: false)
  tab.click(step)
  expect tab.stored(:unsent, "office") == later
  expect figure(tab, "Season 3 of 15") == "2029" and tab.is_disabled("Undo")
}

test "if the browser can't save, the player is told, and the storms still count" {
  tab = open_office()
  tab.click("Cover Nutmeg Lane")
  tab.set_storage_full(true)
  skip_the_storms(tab)
  expect tab.has_text(role(:alert), "Your changes couldn't be saved on this device.")
  tab.press("control+z")
  tab.click("On to 2028")
  expect standing(tab) == "2028 $205,631 5 B"
}

// A test can't kill its browser, so this looks in the one area that outlasts that.
test "a season that has started is saved where a crash can't take it back" {
  var office = overstretched_office()
  tab = resume(office)
  skip_the_storms(tab)
  office.stop_selling()
  expect tab.stored(:unsent, "office") == json.encode(office)
}

test "an earlier version's save goes on, and doesn't come back after a move or a new game" {
  tab = open_tab("/")
  tab.store(:local, "office", json.encode(overstretched_office()))
  tab.reload()
  expect figure(tab, "Cash") == "$35,120"
  if each(true, false) {
    tab.click("Let the storms come")
    tab.reload()
    expect figure(tab, "All claims") == "$38,109"
  }

  start_new_game(tab, 2)
  tab.reload()
  expect figure(tab, "Cash") == "$200,000"
}

test "the keys open the help and close a card" {
  tab = open_office()
  tab.press("?")
  tab.click("Back to work")
  expect tab.is_visible("Cover Nutmeg Lane")
  tab.press("escape")
  expect tab.is_visible("Open for business")
}

test "every screen fits a phone, and the storms bring the map into view" {
  tab = resume(overstretched_office())
  tab.set_frame_rate(4)
  tab.resize(390, 800)
  for screen in ["Households", "Ledger", "Map"] {
    tab.click(screen)
    expect not tab.overflows_horizontally(css("html"))
  }

  tab.click("Backup cover")
  expect tab.bounding_box(css(map)).y < 0.0
  tab.click("Let the storms come")
  expect tab.bounding_box(css(map)).y > 0.0
}

test "a save that can't be read gives a new game, and the player is told" {
  saved = json.encode(overstretched_office())
  damaged = each("lost at sea", Text(saved.first_bytes(60)), saved.replace("35120", "35121"))
  area = each(TabStorageArea.unsent, TabStorageArea.local)
  tab = open_tab("/")
  expect tab.count(css(".welcome [role=alert]")) == 0
  tab.store(area, "office", damaged)
  tab.reload()
  expect tab.is_visible("Choose an island for your first office.")
  expect tab.has_text(css(".welcome [role=alert]"), "Your saved game couldn't be read")

  tab.click("Conch Key")
  tab.click("Open your office here")
  expect tab.stored(area, if area == :unsent { "office.unread" } else { "office" }) == damaged
}

test "pressing things at random breaks nothing" {
  set_time_limit(180s)
  tab = resume(overstretched_office())
  tab.set_frame_rate(2)
  tab.run_random_steps(60)
  expect tab.title() == "Under the Eye"
}
