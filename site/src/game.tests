// Saving the game, opening old saves, and sharing it with other tabs.
import json
import test_tabs { BrowserTab, TabStorageArea, css, open_tab, role }
import ./helpers/offices { overstretched_office, play_shrewdly }
import ./helpers/playing { open_office, resume, skip_the_storms, start_new_game }
import ./helpers/reading {
  backer_rate, cover, figure, news_of_backer, saved_office, split_figures, standing,
}

with test_tabs

// A test can't kill its browser, so this looks in the one area that outlasts that.
test "a season that has started is saved where a crash can't take it back" {
  var expected = overstretched_office()
  tab = resume(expected)
  skip_the_storms(tab)
  expected.stop_selling()
  expect tab.stored(:unsent, "office") == json.encode(expected)
}

test "if the browser can't save, the player is told, and the storms still count" {
  tab = open_office()
  tab.click("Cover Nutmeg Lane")
  tab.set_storage_full(true)
  skip_the_storms(tab)
  expect tab.has_text(role(:alert), "Your changes couldn't be saved on this device.")
  tab.press("control+z")
  tab.click("On to 2028")
  expect standing(tab) == "2028 $205,631 5 B"
}

test "a save that can't be read gives a new game, and the player is told" {
  text = json.encode(overstretched_office())
  damaged = each("lost at sea", Text(text.first_bytes(60)), text.replace("35120", "35121"))
  area = each(TabStorageArea.unsent, TabStorageArea.local)
  tab = open_tab("/")
  expect tab.count(css(".welcome [role=alert]")) == 0
  tab.store(area, "office", damaged)
  tab.reload()
  expect tab.is_visible("Choose an island for your first office.")
  expect tab.has_text(css(".welcome [role=alert]"), "Your saved game couldn't be read")

  tab.click("Conch Key")
  tab.click("Open your office here")
  expect tab.stored(area, if area == :unsent { "office.unread" } else { "office" }) == damaged
}

test "a tab that missed the start of a season can't turn the game back" {
  var later = overstretched_office()
  tab = resume(later)
  tab.click("Conch Key")
  later.stop_selling()
  tab.store(:unsent, "office", json.encode(later), is_heard: false)
  tab.click("Drop Nutmeg Lane")
  expect figure(tab, "All claims") == "$38,109"
}

test "a tab that missed a whole season catches up, whichever button is pressed" {
  button = each("Undo", "Let the storms come", "On to 2028")
  tab = open_office()
  if button == "On to 2028" { skip_the_storms(tab) }
  later = json.encode(play_shrewdly(2, 2, 50, seasons: 2))
  tab.store(:unsent, "office", later, is_heard: false)
  tab.click(button)
  expect tab.stored(:unsent, "office") == later
  expect figure(tab, "Season 3 of 15") == "2029" and tab.is_disabled("Undo")
}

test "an ending that was left open can't erase the game that another tab has played since" {
  tab = resume(play_shrewdly(2, 4, 50))
  later = json.encode(play_shrewdly(3, 4, 50, seasons: 5))
  tab.store(:unsent, "office", later, is_heard: false)
  tab.click("Sail for new islands")
  expect tab.stored(:unsent, "office") == later
  expect figure(tab, "Season 6 of 15") == "2032"
}

test "an earlier version's save goes on, and doesn't come back after a move or a new game" {
  tab = open_tab("/")
  tab.store(:local, "office", json.encode(overstretched_office()))
  tab.reload()
  expect figure(tab, "Cash") == "$35,120"
  if each(true, false) {
    tab.click("Let the storms come")
    tab.reload()
    expect figure(tab, "All claims") == "$38,109"
  }

  start_new_game(tab, 2)
  tab.reload()
  expect figure(tab, "Cash") == "$200,000"
}

// The last version without limits wrote this, with Frigate Cay covered and backed.
fn resume_old_save(is_selling: Bool) -> BrowserTab {
  text = `{"seed":3,"cash":200000,"grade":"b","branches":[0],"shutters":[],"prices":[[8,3709],`
    + `[0,3889],[1,8339],[2,8300],[3,7249],[10,2720],[11,13069],[12,9599],[13,8939]],`
    + `"backup_threshold":100000,"building":0,"is_selling":false,"ledger":[]}`
  tab = open_tab("/")
  tab.store(:unsent, "office", text.replace("false", "{is_selling}"))
  tab.reload()
  tab
}

test "an old save whose storms are in sight is settled as it was sold" {
  tab = resume_old_save(false)
  expect figure(tab, "Backer's fee") == "−$45,044"
  expect split_figures(tab)[..3] == ["$100,000", "$322,465", "$0"]
  expect tab.count(css(".used-up")) == 0
  tab.click("On to 2028")
  expect figure(tab, "Cash") == "$120,769" and figure(tab, "Grade") == "A"
  expect cover(tab) == "$100,000 $400,000" and backer_rate(tab) == "125%"
  expect news_of_backer(tab)[0] == "The backer's rate is up from 100% to 125%."
}

test "an old save that's on sale has the largest limit, and keeps it once the storms come" {
  tab = resume_old_save(true)
  expect cover(tab) == "$100,000 $250,000" and figure(tab, "Backer's fee") == "−$27,841"
  tab.click("Let the storms come")
  tab.reload()
  expect split_figures(tab)[..3] == ["$172,465", "$250,000", "$0"]
  tab.click("On to 2028")
  expect figure(tab, "Cash") == "$65,507" and saved_office(tab).limit() == 250_000
}
