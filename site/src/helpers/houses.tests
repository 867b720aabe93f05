// A house whose damage is easy to work out by hand.
import ../rules/house { House }
import ../rules/point { Point }

pub const cottage = House {
  id: 0,
  island: 0,
  street: "Surf Road",
  number: 1,
  family: "Baptiste",
  place: Point {},
  site: :beach,
  walls: :timber,
  value: 100_000,
}
