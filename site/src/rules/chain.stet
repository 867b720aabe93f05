// The chain of islands that a seed makes, with its streets and houses.
import math { tau }
import random { Rng }
import ./house { House, Site, Walls }
import ./names
import ./point { Point }

pub const island_count = 6

const coast_points = 72
const house_spacing = 31.0

// The chain runs from the southwest to the northeast. Each island is near one of these places,
// which are far enough apart to leave open water between them.
const anchorages: List<Point> = [
  Point { x: 160.0, y: 830.0 }, Point { x: 470.0, y: 860.0 }, Point { x: 700.0, y: 665.0 },
  Point { x: 1015.0, y: 610.0 }, Point { x: 850.0, y: 360.0 }, Point { x: 1035.0, y: 130.0 },
]

pub data Island { name: Text, center: Point, coast: List<Point>, roads: List<List<Point>> = [] }

pub data Chain { islands: List<Island> = [], houses: List<House> = [] }

pub fn Chain.new(edit rng: Rng) -> Chain {
  claim every id, house in result.houses { house.id == id }

  var chain = Chain {}
  for index, name in rng.sample(names.islands, island_count) {
    center = anchorages[index] + Point.toward(rng.float() * tau) * 18.0
    shape = Shape { center, tilt: rng.float() * 0.7 - 0.35 }
    chain.islands.push(Island { name, center: shape.center, coast: shape.coast(edit rng) })

    (north, south) = if rng.chance(0.5) { (Site.beach, Site.cove) } else { (Site.cove, Site.beach) }
    inland = if rng.chance(0.5) { Site.ridge } else { Site.valley }
    chain.add_street(north, shape.lots(rng.between(4, 5), -47.0), edit rng)
    chain.add_street(inland, shape.lots(rng.between(5, 6), 0.0), edit rng)
    chain.add_street(south, shape.lots(rng.between(4, 5), 47.0), edit rng)
  }

  chain
}

// An island is roughly an oval, whose long side is turned by `tilt`.
data Shape { center: Point, tilt: F64 }

fn Shape.place(self, along: F64, across: F64) -> Point {
  axis = Point.toward(@tilt)
  @center + axis * along + axis.turned_right() * across
}

// The headlands are waves that are added to the oval, so the sea never cuts into a street.
fn Shape.coast(self, edit rng: Rng) -> List<Point> {
  waves = [2.0, 3.0, 5.0, 7.0, 11.0].map(frequency => (frequency, rng.float() * tau))
  List.filled_by(coast_points, i => {
    angle = tau * F64(i) / F64(coast_points)
    var swell = 0.0
    for (frequency, phase) in waves {
      swell += (angle * frequency + phase).sin() / (frequency + 4.0)
    }

    reach = 1.165 + 0.16 * (5.0 * swell).tanh()
    @place(angle.cos() * 102.0 * reach, angle.sin() * 76.0 * reach)
  })
}

// The places along one street. A street beside the coast curves with it.
fn Shape.lots(self, count: Int, across: F64) -> List<Point> {
  List.filled_by(count, i => {
    along = (F64(i) - F64(count - 1) / 2.0) * house_spacing
    @place(along, across * (1.0 - along * along / 17_000.0))
  })
}

// Builds a street on the newest island.
fn Chain.add_street(edit self, site: Site, take lots: List<Point>, edit rng: Rng) {
  island = @islands.size - 1
  unused = names.streets(site).filter(name => @houses.all(house => house.street != name))
  street = rng.choice(unused) else panic("there's a street name of each kind for every island")
  for i, family in rng.sample(names.families, lots.size) {
    walls = rng.choice([Walls.timber, :timber, :block, :block, :concrete])
      else panic("the list isn't empty")
    value = 1000 * match walls {
      :timber => rng.between(50, 130)
      :block => rng.between(90, 200)
      :concrete => rng.between(160, 320)
    }

    @houses.push(House {
      id: @houses.size,
      island,
      street,
      number: i + 1,
      family,
      place: lots[i],
      site,
      walls,
      value,
    })
  }

  @islands[island].roads.push(lots)
}
