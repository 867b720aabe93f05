import test_tabs { css }
import ./bad_years { bar_color }
import ./steps { open_office }

with test_tabs

test "backup cover turns unpaid claims into the backer's, for a fee" {
  tab = open_office()
  tab.click("Cover Nutmeg Lane")
  without_backup = tab.texts(css(".forecast dd"))
  expect without_backup == ["+$19,356", "$0", "−$15,257", "+$4,099"]
  expect tab.is_visible("You'd go bankrupt in 9 of 500 sample years.")
  expect tab.is_visible("Running that risk earns grade B for next season.")

  tab.click("Backup cover")
  expect tab.texts(css(".threshold")) == ["$100,000"]
  expect tab.texts(css(".forecast dd")) == ["+$19,356", "−$9,404", "−$10,195", "−$243"]
  expect tab.is_visible("You'd go bankrupt in 0 of 500 sample years.")
  expect [90, 108, 322].map(amount => bar_color(tab, 0, amount))
    == ["#f7b733", "#58c4e6", "#58c4e6"]

  tab.click("Backup cover")
  expect tab.texts(css(".forecast dd")) == without_backup
}

test "a backer that takes over above the office's funds leaves a gap" {
  tab = open_office()
  tab.click("Cover Nutmeg Lane")
  tab.click("Backup cover")
  tab.type("Where the backer takes over", "11")
  expect tab.texts(css(".threshold")) == ["$300,000"]
  expect [200, 260, 315].map(amount => bar_color(tab, 0, amount))
    == ["#f7b733", "#f2555f", "#58c4e6"]
  expect tab.is_visible("You'd go bankrupt in 9 of 500 sample years.")
}
