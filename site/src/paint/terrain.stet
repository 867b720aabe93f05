// The sea and the islands, in the map's own units.
import browser
import random
import ../rules/chain { Island }
import ../rules/point { Point }
import ./pen { Pen, at, fill_circle, fill_shape, stroke_circle, stroke_line }

// The sea reaches this far past the map's corner, so it fills a frame of any shape.
const margin = 3000.0

pub fn paint_sea(pen: Pen) {
  water = pen.create_radial_gradient(760, 600, 100, 700, 560, 1000)
  water.add_color_stop(0, "#11536b")
  water.add_color_stop(1, "#092a40")
  pen.fill_style = water
  pen.fill_rect(-margin, -margin, 3.0 * margin, 3.0 * margin)

  for step in -15..25 {
    line = F64(step) * 200.0 + 100.0
    stroke_line(pen, [at(line, -margin), at(line, 2.0 * margin)], "#ffffff0c", 1.0)
    stroke_line(pen, [at(-margin, line), at(2.0 * margin, line)], "#ffffff0c", 1.0)
  }

  paint_compass(pen, at(1000.0, 880.0))
}

fn paint_compass(pen: Pen, center: Point) {
  stroke_circle(pen, center, 32.0, "#cfe8ee30", 1.5)
  for point in 0..8 {
    outward = Point.toward((45.0 * F64(point)).to_radians())
    tip = center + outward * (if point == 6 { 62.0 } else if point % 2 == 0 { 46.0 } else { 26.0 })
    fill_shape(pen, [center, tip, center + (outward + outward.turned_right()) * 6.0], "#cfe8ee60")
    fill_shape(pen, [center, tip, center + (outward - outward.turned_right()) * 6.0], "#cfe8ee28")
  }
}

pub fn paint_shallows(pen: Pen, island: Island) {
  shore = island.coast + [island.coast[0]]
  for width in [84.0, 52.0, 28.0] { stroke_line(pen, shore, "#3fd4cb24", width) }
  stroke_line(pen, shore, "#e9fffb90", 6.0)
}

pub fn paint_land(pen: Pen, island: Island) {
  fill_shape(pen, island.coast, "#ecd9a5")
  for (size, color) in [(0.92, "#569a5c"), (0.7, "#488c55"), (0.42, "#3d7e4f")] {
    fill_shape(pen, island.coast.map(point => island.center.part_way_to(point, size)), color)
  }

  for lots in island.roads {
    stroke_line(pen, lots.map(lot => lot + at(0.0, 11.0)), "#dcc999", 6.0)
  }

  paint_trees(pen, island)
}

fn paint_trees(pen: Pen, island: Island) {
  var rng = random.new(island.center.x.bits())
  for point in island.coast {
    place = island.center.part_way_to(point, 0.6 + 0.3 * rng.float())
    radius = 3.5 + 3.0 * rng.float()
    if island.roads.any(lots => lots.any(lot => lot.distance_to(place) < 24.0)) { continue }
    fill_circle(pen, place + at(1.0, 1.5), radius, "#27603f")
    fill_circle(pen, place, radius * 0.8, "#6cb567")
  }
}
