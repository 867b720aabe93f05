// A house's roof shows who insures it, and its walls show what it's built of.
import browser
import math { tau }
import random
import ../rules/door { Door }
import ../rules/house { House, Walls }
import ../rules/money { Dollars }
import ../rules/point { Point }
import ./colors
import ./pen { Pen, at, fill_box, fill_circle, fill_shape, stroke_line }

table wall_color(walls: Walls) -> Str {
  :timber   => "#d9b38c"
  :block    => "#f6e7d0"
  :concrete => "#e9f0f4"
}

// Half the length of the roof's ridge. Timber cottages have a gable, and villas are nearly flat.
table half_ridge(walls: Walls) -> F64 {
  :timber   => 0.5
  :block    => 5.0
  :concrete => 9.0
}

fn roof_color(door: Door) -> Literal {
  if door.is_customer() { return colors.office }
  if door.choice is none { colors.uninsured_roof } else { colors.rival_roof }
}

pub fn paint_house(pen: Pen, door: Door) {
  house = door.house
  pen.save()
  pen.translate(house.place.x, house.place.y)
  size = 0.85 + F64(house.value) / 1_100_000.0
  pen.scale(size, size)

  fill_box(pen, -8.0, 2.0, 21.0, 9.5, "#12301f55")
  fill_box(pen, -10.0, -1.0, 20.0, 11.0, wall_color(house.walls))
  fill_box(pen, -1.75, 3.0, 3.5, 7.0, "#5b4033")
  for x in [-6.0, 6.0] { paint_window(pen, x, door.has_shutters) }

  ridge = half_ridge(house.walls)
  fill_shape(
    pen,
    [at(-12.5, 0.0), at(-ridge, -11.0), at(ridge, -11.0), at(12.5, 0.0)],
    roof_color(door),
  )
  pen.close_path()
  pen.stroke_style = "#14202c"
  pen.line_width = 0.9
  pen.stroke()
  pen.restore()
}

fn paint_window(pen: Pen, x: F64, has_shutters: Bool) {
  if has_shutters {
    fill_box(pen, x - 3.5, 1.5, 7.0, 7.0, "#0796b5")
    fill_box(pen, x - 0.3, 1.5, 0.6, 7.0, "#05505f")
  } else {
    fill_box(pen, x - 1.5, 3.0, 3.0, 3.0, "#3a4a5a")
  }
}

// Marks a household that has turned the office down, or a bargain that it hasn't yet taken.
pub fn paint_sales_mark(pen: Pen, door: Door) {
  if not door.has_branch or door.is_customer() { return }
  if not door.has_refused() and not door.is_bargain() { return }
  center = door.house.place + at(9.0, -11.0)
  fill_circle(pen, center, 6.0, "#14202c")
  fill_circle(pen, center, 4.8, if door.has_refused() { colors.unpaid } else { colors.bargain })
  if door.has_refused() {
    fill_box(pen, center.x - 3.0, center.y - 1.0, 6.0, 2.0, "#ffffff")
  }
}

// A red glow and scattered planks, which grow with the part of the house that's claimed for.
pub fn paint_wreckage(pen: Pen, house: House, claimed: Dollars) {
  if claimed == 0 { return }
  severity = min(F64(claimed) / F64(house.value), 1.0).sqrt()
  fill_circle(pen, house.place, 15.0 + 7.0 * severity, "#e5303ec8")
  var rng = random.new(house.id)
  for _ in 0..(2.0 + 9.0 * severity).to_int_clamped() {
    start = house.place + Point.toward(rng.float() * tau) * (13.0 + 8.0 * rng.float())
    stroke_line(pen, [start, start + Point.toward(rng.float() * tau) * 4.5], "#ffe3a3", 1.6)
  }
}
