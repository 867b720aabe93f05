// Where things are drawn and in what color, and presses on a spot.
import test_tabs { BoundingBox, BrowserTab, css }
import ../rules/point { Point }
import ../rules/world { World }

pub const map = "#map"
pub const bars = "#bad-years"

// A laptop, each side of the change of layout, and phones held either way.
pub const windows: List<(Int, Int)> = [
  (1280, 800), (901, 541), (900, 700), (1280, 540), (390, 800), (360, 640), (844, 390), (667, 375),
  (640, 360),
]

pub fn is_in_window(box: BoundingBox, width: Int, height: Int) -> Bool {
  box.x >= 0.0
    and box.y >= 0.0
    and box.x + box.width <= F64(width)
    and box.y + box.height <= F64(height)
}

pub fn color_at(tab: BrowserTab, canvas: Str, pixel: Point) -> Text {
  color = tab.color_at(css(canvas), pixel.x, pixel.y)
  "#{color.r.hex(2)}{color.g.hex(2)}{color.b.hex(2)}"
}

// Where a place is drawn while the whole map is in view.
pub fn pixel_of(tab: BrowserTab, place: Point) -> Point {
  frame = tab.bounding_box(css(map))
  scale = min(frame.width / 1200.0, frame.height / 1000.0)
  Point { x: frame.width, y: frame.height } / 2.0 + (place - Point { x: 600.0, y: 500.0 }) * scale
}

// A pixel of a house, which is on its roof unless another offset is given.
pub fn house_pixel(tab: BrowserTab, id: Size, x: F64 = 0.0, y: F64 = -4.0) -> Point {
  pixel_of(tab, World(2).households[id].house.place + Point { x, y })
}

// The pixel of a bar that stands for an amount, while the chart's top is $400,000.
pub fn bar_pixel(tab: BrowserTab, rank: Int, thousands: Int) -> Point {
  unscaled = Point { x: 52.2 + 12.48 * F64(rank), y: 158.0 - 150.0 * F64(thousands) / 400.0 }
  unscaled * (tab.bounding_box(css(bars)).width / 360.0)
}

pub fn bar_color(tab: BrowserTab, rank: Int, thousands: Int) -> Text {
  color_at(tab, bars, bar_pixel(tab, rank, thousands))
}

pub fn press_at(tab: BrowserTab, canvas: Str, pixel: Point) {
  tab.point_at(css(canvas), pixel.x, pixel.y)
  tab.pointer_down()
  tab.pointer_up()
}

pub fn slider_range(tab: BrowserTab, slider: Str) -> (F64, F64) {
  (number(tab.attribute(slider, "min")), number(tab.attribute(slider, "max")))
}

pub fn slider_value(tab: BrowserTab, slider: Str) -> F64 { number(tab.value(slider)) }

fn number(text: Str?) -> F64 { text?.to_float() else panic("a slider has numbers") }

// Takes a slider by its thumb, which is 16 pixels wide, and lets go at the last of `stops`.
pub fn drag(tab: BrowserTab, slider: Str, stops: [F64], is_finger: Bool = false) {
  box = tab.bounding_box(slider)
  (low, high) = slider_range(tab, slider)
  for index, stop in [slider_value(tab, slider)] + stops {
    (x, y) = (8.0 + (box.width - 16.0) * (stop - low) / (high - low), box.height / 2.0)
    if not is_finger {
      tab.point_at(slider, x, y)
      if index == 0 { tab.pointer_down() }
    } else if index == 0 {
      tab.finger_down(slider, x, y)
    } else {
      tab.finger_move(slider, x, y)
    }
  }

  if is_finger { tab.finger_up() } else { tab.pointer_up() }
}
