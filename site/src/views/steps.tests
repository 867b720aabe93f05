// Steps that the page tests share. They play the first seed, and mostly on Conch Key, whose figures
// were worked out by hand from its households' budgets, needs and rival quotes.
import json
import test_tabs { BoundingBox, BrowserTab, css, open_tab }
import ../rules/office { Office }
import ../rules/point { Point }
import ../rules/world { Seed, World }

pub const map = "#map"

// A laptop, each side of the change of layout, and phones held either way.
pub const windows: List<(Int, Int)> = [
  (1280, 800), (901, 541), (900, 700), (1280, 540), (390, 800), (360, 640), (844, 390), (667, 375),
  (640, 360),
]

pub fn open_office(island: Str = "Conch Key") -> BrowserTab {
  tab = open_tab("/")
  tab.click(island)
  tab.click("Open your office here")
  tab
}

// Opens on an island of a new game, and covers each of its streets.
pub fn cover_whole_island(seed: Seed, island: Str) -> BrowserTab {
  tab = resume(Office(seed))
  tab.click(island)
  tab.click("Open your office here")
  for street in streets_on_card(tab) { tab.click("Cover {street}") }
  tab
}

pub fn back_whole_island(seed: Seed, island: Str) -> BrowserTab {
  tab = cover_whole_island(seed, island)
  tab.click("Backup cover")
  tab
}

pub fn streets_on_card(tab: BrowserTab) -> List<Text> {
  sites = tab.texts(css(".street h3 small"))
  headings = tab.texts(css(".street h3"))
  List.filled_by(sites.size, i => headings[i].replace(" {sites[i]}", ""))
}

// The backer's fee, and the number of bankrupt years.
pub fn fee_and_odds(tab: BrowserTab) -> Text {
  odds = tab.texts(css(".odds b"))[0].replace("You'd go bankrupt in ", "")
  "{figure(tab, "Backer's fee")}, {odds.replace(" of 500 sample years.", "")}"
}

pub fn resume(office: Office) -> BrowserTab {
  tab = open_tab("/")
  tab.store(:unsent, "office", json.encode(office))
  tab
}

pub fn saved_office(tab: BrowserTab) -> Office {
  json.decode<Office>(tab.stored(:unsent, "office") else panic("nothing has been saved"))
}

pub fn name_price(tab: BrowserTab, price: Str) {
  tab.type("Your price", price)
  tab.press("enter")
}

pub fn skip_the_storms(tab: BrowserTab) {
  tab.click("Let the storms come")
  tab.click("Skip to the end")
}

// The figure that has this label.
pub fn figure(tab: BrowserTab, label: Str) -> Text {
  index = tab.texts(css("dt")).find(label) else panic("no figure has that label")
  tab.texts(css("dd"))[index]
}

pub fn color_at(tab: BrowserTab, canvas: Str, pixel: Point) -> Text {
  color = tab.color_at(css(canvas), pixel.x, pixel.y)
  "#{color.r.hex(2)}{color.g.hex(2)}{color.b.hex(2)}"
}

// Where a place is drawn while the whole map is in view.
pub fn pixel_of(tab: BrowserTab, place: Point) -> Point {
  frame = tab.bounding_box(css(map))
  scale = min(frame.width / 1200.0, frame.height / 1000.0)
  Point { x: frame.width, y: frame.height } / 2.0 + (place - Point { x: 600.0, y: 500.0 }) * scale
}

// A pixel of a house, which is on its roof unless another offset is given.
pub fn house_pixel(tab: BrowserTab, id: Size, x: F64 = 0.0, y: F64 = -4.0) -> Point {
  pixel_of(tab, World(2).households[id].house.place + Point { x, y })
}

pub fn press_at(tab: BrowserTab, canvas: Str, pixel: Point) {
  tab.point_at(css(canvas), pixel.x, pixel.y)
  tab.pointer_down()
  tab.pointer_up()
}

pub fn is_in_window(box: BoundingBox, width: Int, height: Int) -> Bool {
  box.x >= 0.0
    and box.y >= 0.0
    and box.x + box.width <= F64(width)
    and box.y + box.height <= F64(height)
}
