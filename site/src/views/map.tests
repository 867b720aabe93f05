import test_tabs { css, open_tab }
import ./steps { color_at, house_pixel, map, open_office, press_at }

with test_tabs

test "a roof's color says who insures it" {
  tab = open_office()
  roofs = [48, 49, 52].map(id => house_pixel(tab, id))
  expect roofs.map(roof => color_at(tab, map, roof)) == ["#55627f", "#55627f", "#b5654a"]
  tab.click("Cover Nutmeg Lane")
  expect roofs.map(roof => color_at(tab, map, roof)) == ["#f7b733", "#55627f", "#f7b733"]
}

test "a press chooses an island, a drag doesn't, and a press on the sea lets it go" {
  tab = open_tab("/")
  beach = house_pixel(tab, 45, y: -30.0)
  tab.point_at(css(map), beach.x - 60.0, beach.y)
  tab.pointer_down()
  tab.point_at(css(map), beach.x, beach.y)
  tab.pointer_up()
  expect tab.is_visible("Choose an island for your first office.")

  press_at(tab, map, beach)
  expect tab.texts(css(".map-card h2")) == ["Conch Key"]
  press_at(tab, map, at(450.0, 30.0))
  expect tab.is_visible("Choose an island for your first office.")
}

test "the islands' signs follow the zoom, and Show all brings them back" {
  tab = open_tab("/")
  before = tab.bounding_box("Tamarind")
  tab.click("Zoom in")
  expect tab.bounding_box("Tamarind").y > before.y + 100.0
  tab.click("Show all")
  expect tab.bounding_box("Tamarind") == before
}
