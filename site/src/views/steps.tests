// Steps that the page tests share. They play the first seed, and mostly on Conch Key, whose figures
// were worked out by hand from its households' budgets, needs and rival quotes.
import test_tabs { BrowserTab, css, open_tab }
import ../rules/point { Point }
import ../rules/world { World }

pub const map = "#map"

pub fn open_office(island: Str = "Conch Key") -> BrowserTab {
  tab = open_tab("/")
  tab.click(island)
  tab.click("Open your office here")
  tab
}

// The figure that has this label.
pub fn figure(tab: BrowserTab, label: Str) -> Text {
  index = tab.texts(css("dt")).find(label) else panic("no figure has that label")
  tab.texts(css("dd"))[index]
}

pub fn color_at(tab: BrowserTab, canvas: Str, pixel: Point) -> Text {
  color = tab.color_at(css(canvas), pixel.x, pixel.y)
  "#{color.r.hex(2)}{color.g.hex(2)}{color.b.hex(2)}"
}

// Where a place is drawn while the whole map is in view.
pub fn pixel_of(tab: BrowserTab, place: Point) -> Point {
  frame = tab.bounding_box(css(map))
  scale = min(frame.width / 1200.0, frame.height / 1000.0)
  Point { x: frame.width, y: frame.height } / 2.0 + (place - Point { x: 600.0, y: 500.0 }) * scale
}

// A pixel of a house, which is on its roof unless another offset is given.
pub fn house_pixel(tab: BrowserTab, id: Size, x: F64 = 0.0, y: F64 = -4.0) -> Point {
  pixel_of(tab, World(2).households[id].house.place + Point { x, y })
}

pub fn press_at(tab: BrowserTab, canvas: Str, pixel: Point) {
  tab.point_at(css(canvas), pixel.x, pixel.y)
  tab.pointer_down()
  tab.pointer_up()
}
