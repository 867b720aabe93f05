import test_tabs { css }
import ../helpers/offices { overstretched_office, play_shrewdly }
import ../helpers/pixels { color_at }
import ../helpers/playing { open_office, play_until, resume, skip_the_storms }
import ../helpers/reading { figure, split_figures, standing }
import ../rules/point { Point }

with test_tabs

test "bankruptcy ends the game, and a second try meets the same storms with other customers" {
  tab = resume(overstretched_office())
  skip_the_storms(tab)
  storms = tab.texts(css(".storms small:nth-child(3)"))
  expect storms == ["Category 1, 78 mph", "Category 5, 158 mph", "Category 4, 133 mph"]
  tab.click("Close the books")
  expect tab.is_visible("Blown away") and tab.is_visible("Your office went bankrupt in 2027.")
  expect split_figures(tab) == ["$36,120", "$0", "$1,989", "$38,109"]

  tab.click("Face the same storms again")
  expect standing(tab) == "2027 $200,000 0 B"
  tab.click("Marigold")
  tab.click("Open your office here")
  skip_the_storms(tab)
  expect tab.texts(css(".storms small:nth-child(3)")) == storms
}

test "the last season ends in retirement, with a chart of the cash" {
  tab = resume(play_shrewdly(2, 4, 50, seasons: 14))
  skip_the_storms(tab)
  expect figure(tab, "Cash") == "$2,763,599"
  tab.click("Close the books")
  expect figure(tab, "Season 15 of 15") == "2041" and tab.is_visible("The calm in the eye")
  expect tab.is_visible("You saw every claim paid for 15 seasons, and retire with $2,763,599.")

  // The chart's top, at 8, is $3M. So the last bar reaches to 19.8, and the first is far shorter.
  scale = tab.bounding_box(css("#fortunes")).width / 360.0
  pixels = [Point { x: 347.0, y: 23.0 }, Point { x: 347.0, y: 16.0 }, Point { x: 56.0, y: 110.0 }]
  expect pixels.map(pixel => color_at(tab, "#fortunes", pixel * scale))
    == ["#f7b733", "#000000", "#000000"]
}

test "an office that retires with less than it began with is still standing" {
  set_time_limit(120s)
  tab = open_office()
  play_until(tab, 2041)
  tab.click("Backup cover")
  skip_the_storms(tab)
  tab.click("Close the books")
  expect tab.texts(css(".ending h2")) == ["Still standing"]
  expect tab.is_visible("You saw every claim paid for 15 seasons, and retire with $199,000.")
}
