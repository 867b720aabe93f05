// Which part of the map is in its frame, whose size is in CSS pixels.
import extra/gestures { Motion }
import extra/zoomable/zoom { Extent, Zoom, drawn_at }
import ../rules/point { Point, map_height, map_width }

pub const closest_zoom = 5.0

pub data Camera { width: F64 = 1.0, height: F64 = 1.0, zoom: Zoom = Zoom() }

// The pixels to a unit of the map when all of it just fits.
fn Camera.fitted_scale(self) -> F64 { min(@width / map_width, @height / map_height) }

fn Camera.across(self) -> Extent { Extent(@width, map_width * @fitted_scale()) }
fn Camera.down(self) -> Extent { Extent(@height, map_height * @fitted_scale()) }

pub fn Camera.scale(self) -> F64 { @fitted_scale() * @zoom.scale }

pub fn Camera.to_screen(self, place: Point) -> Point {
  Point {
    x: drawn_at(place.x / map_width, @zoom.x, @zoom.scale, @across()),
    y: drawn_at(place.y / map_height, @zoom.y, @zoom.scale, @down()),
  }
}

pub fn Camera.to_map(self, pixel: Point) -> Point { (pixel - @to_screen(Point {})) / @scale() }

pub fn Camera.follow(edit self, motion: Motion) {
  (across, down) = (@across(), @down())
  @zoom.follow(motion, across, down, closest_zoom)
}

test "the map is centered in a wide frame, and zooms about the pointer" {
  var camera = Camera { width: 800.0, height: 500.0 }
  expect camera.to_screen(Point {}) == Point { x: 100.0 }

  pointer = Point { x: 450.0, y: 200.0 }
  camera.follow(Motion { x: pointer.x, y: pointer.y, scale: 3.0 })
  expect camera.to_map(pointer).distance_to(Point { x: 700.0, y: 400.0 }) < 0.1
}
