import ./point { map_height, map_width }

// A ray from a place on land crosses the coast an odd number of times.
fn is_on(island: Island, place: Point) -> Bool {
  var crossings = 0
  for i, a in island.coast {
    b = island.coast[(i + 1) % island.coast.size]
    if (a.y > place.y) == (b.y > place.y) { continue }
    if place.x < a.x + (b.x - a.x) * (place.y - a.y) / (b.y - a.y) { crossings += 1 }
  }

  crossings % 2 == 1
}

fn chain_of(seed: Int) -> Chain {
  var rng = random.new(seed)
  Chain(edit rng)
}

test "a seed always makes the same chain, and the next seed makes another" {
  expect chain_of(7) == chain_of(7) and chain_of(7) != chain_of(8)
}

test "every house is on its island, with room of its own and an address of its own" (seed: u32) {
  chain = chain_of(seed)
  for i, house in chain.houses {
    expect house.id == i and is_on(chain.islands[house.island], house.place)
    for other in chain.houses[..i] {
      expect house.place.distance_to(other.place) > 28.0
      expect house.number != other.number or house.street != other.street
    }
  }
}

test "the islands are on the map, and don't touch" (seed: u32) {
  islands = chain_of(seed).islands
  expect islands.size == island_count
  for i, island in islands {
    for point in island.coast {
      expect 0.0 < point.x < map_width and 0.0 < point.y < map_height
      expect i == 0 or not is_on(islands[i - 1], point)
    }
  }
}
