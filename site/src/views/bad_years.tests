// The figures for Nutmeg Lane were added up outside the program, from its houses' yearly claims.
import test_tabs { css }
import ../helpers/pixels { bar_color, bar_pixel, bars, color_at, house_pixel, map, press_at }
import ../helpers/playing { limit_slider, open_office }

with test_tabs

test "the chart's bars are as tall as their claims, and red above the office's funds" {
  tab = open_office()
  expect tab.texts(css(".tiles dd")) == ["$0", "0 of 0", "–"]
  tab.click("Cover Nutmeg Lane")
  expect tab.texts(css(".tiles dd")) == ["$288k", "5 of 5", "3.1×"]

  // The funds are $219k, the worst year is $330k and would be $125k if scattered, and the fifth is
  // $288k.
  expect [125, 208, 230, 322, 340].map(amount => bar_color(tab, 0, amount))
    == ["#ffffff", "#f7b733", "#f2555f", "#f2555f", "#000000"]
  expect [280, 312].map(amount => bar_color(tab, 4, amount)) == ["#f2555f", "#000000"]
}

test "a press on a bar tells of its year, and marks its claims on the map" {
  tab = open_office()
  tab.click("Cover Nutmeg Lane")
  yards = [48, 45].map(id => house_pixel(tab, id, y: -14.5))
  before = yards.map(yard => color_at(tab, map, yard))
  press_at(tab, bars, bar_pixel(tab, 3, 50))
  expect tab.texts(css(".map-card h2")) == ["1983 again"]
  expect tab.texts(css(".map-card dd")) == ["$219,356", "$0", "$87,212", "$306,568"]
  expect color_at(tab, map, yards[0]) != before[0] and color_at(tab, map, yards[1]) == before[1]

  tab.click("A milder year")
  expect tab.texts(css(".map-card h2")) == ["Sample year 247"]
  tab.click("Map the worst")
  expect tab.texts(css(".map-card h2")) == ["2021 again"] and tab.is_disabled("A worse year")
  for id in [48, 50, 51, 52, 53] {
    yard = house_pixel(tab, id, y: -14.5)
    expect tab.color_at(css(map), yard.x, yard.y).r > 180
  }
}

test "Map the worst zooms the map out, and A milder year leaves it zoomed" {
  tab = open_office()
  for target in ["Cover Nutmeg Lane", "Zoom in", "Map the worst"] { tab.click(target) }
  expect tab.texts(css(".map-card h2")) == ["2021 again"] and tab.is_disabled("Zoom out")
  for target in ["Zoom in", "A milder year"] { tab.click(target) }
  expect tab.texts(css(".map-card h2")) == ["Sample year 261"] and tab.is_enabled("Zoom out")
}

test "a bar goes back to the office's color where the backer runs out" {
  tab = open_office()
  tab.click("Cover Nutmeg Lane")
  tab.click("Backup cover")
  tab.type(limit_slider, "1")

  // The backer pays from $100k to $150k, so the office's $216k last until $266k of the $330k.
  expect [90, 108, 142, 158, 258, 274, 322].map(amount => bar_color(tab, 0, amount))
    == ["#f7b733", "#58c4e6", "#58c4e6", "#f7b733", "#f7b733", "#f2555f", "#f2555f"]

  tab.click("Map the worst")
  expect tab.texts(css(".map-card dd")) == ["$215,706", "$50,000", "$64,714", "$330,420"]
  bar = tab.bounding_box(css(".split-bar"))
  ends = tab.bounding_boxes(css(".split-bar i"))
    .filter(part => part.width > 0.0)
    .map(part => (330.42 * (part.x + part.width - bar.x) / bar.width).round())
  expect ends == [100.0, 150.0, 266.0, 330.0]
}
