import test_tabs { css, open_tab }
import ../helpers/playing { open_office, start_new_game }
import ../helpers/reading { figure }

with test_tabs

test "a new game needs a chain's number, and can be called off" {
  tab = open_office()
  tab.click("Cover Nutmeg Lane")
  tab.click("New game")
  tab.type(css("dialog input"), "0")
  expect tab.is_disabled("Start")
  tab.click("Keep playing")
  expect figure(tab, "Roofs") == "5"
}

test "a new game in the middle of a storm starts clean, in another tab too" {
  tab = open_office()
  tab.set_frame_rate(4)
  other = open_tab("/")
  other.click("Belle Rive")
  tab.click("Let the storms come")
  start_new_game(tab, 1)
  for either in [tab, other] {
    expect either.is_visible("Choose an island for your first office.")
    expect either.is_disabled("Let the storms come")
  }
}
