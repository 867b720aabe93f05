import ../helpers/houses { cottage }
import ./household { Risk }
import ./market { Needs, Offer }
import ./point { Point }
import ./money { Dollars }

// A world that's small enough to work out by hand. Houses 0 and 1 are neighbors on island 0, and
// house 2 is far away on island 1. Each has a rival's quote of $5,000, a budget of $6,000 and a
// deductible of $2,000. Every season, a storm goes west over island 0 at `wind`. Rivals' prices are
// down a tenth after the first season.
pub fn tiny_world(wind: Int = 110) -> World {
  storm = straight_storm("Ada", wind, 900.0, -900.0)
  World {
    islands: ["Near", "Far"].map(name => Island { name, center: Point {}, coast: [] }),
    households: [
      tiny_household(0, 0, Point {}, [0, 90_000, 10_000, 0]),
      tiny_household(1, 0, Point { x: 40.0 }, [0, 190_000, 30_000, 0]),
      tiny_household(2, 1, Point { y: 900.0 }, [0, 0, 20_000, 80_000]),
    ],
    sample_years: List.filled(4, [storm]),
    seasons: List.filled_by(season_count, i => Season {
      storms: [storm],
      price_level: if i == 0 { 100 } else { 90 },
    }),
  }
}

// The tiny world with three storms a season, and no two seasons alike.
// - Ada goes east over island 0, late in its track. It blows 80 mph, and 5 more each season.
// - Basil goes west over island 0 at 110 mph, early in its track.
// - Cora crosses island 1 at 100 mph, in the middle of its track.
pub fn stormy_world() -> World {
  var world = tiny_world()
  for season in 0..season_count {
    world.seasons[season].storms = [
      straight_storm("Ada", 80 + 5 * season, -1500.0, 300.0),
      straight_storm("Basil", 110, 300.0, -1500.0),
      straight_storm("Cora", 100, 900.0, -900.0, y: 900.0),
    ]
  }

  world
}

fn straight_storm(name: Str, wind: Int, from_x: F64, to_x: F64, y: F64 = 0.0) -> Storm {
  Storm {
    name,
    track: [Point { x: from_x, y }, Point { x: to_x, y }],
    peak_wind: wind,
    eye_radius: 20,
  }
}

fn tiny_household(id: Size, island: Size, place: Point, claims: [Dollars]) -> Household {
  Household {
    house: House { ..cottage, id, island, place },
    needs: Needs {
      budget: 6000,
      largest_deductible: 2000,
      lowest_grade: if id == 2 { :b } else { :c },
    },
    usual_quotes: [Offer { insurer: :crown, premium: 5000, deductible: 2000, grade: :a }],
    bare: Risk(claims),
    shuttered: Risk(claims.map(amount => Dollars(amount / 2))),
  }
}

test "a seed has a century on record, and every season's storms before any office exists" {
  world = World(5)
  expect world.past_century().size == 100
  expect world.seasons.size == season_count and world.seasons.all(it => not it.storms.is_empty())
  expect world == World(5)
}

test "no sample year gives away a season" {
  world = World(5)
  expect world.seasons.all(season => not world.sample_years.has(season.storms))
}

test "a household's sample claims come from the sample years' storms" {
  world = World(5)
  household = world.households[20]
  (house, deductible) = (household.house, household.needs.largest_deductible)
  for has_shutters in [false, true] {
    var total = 0
    for year, storms in world.sample_years {
      damages = storms.map(storm => house.damage(storm.worst_wind(house.place), has_shutters))
      claimed = damages.sum(damage => max(damage - deductible, 0))
      expect household.risk(has_shutters).claims_by_year[year] == claimed
      total += claimed
    }

    expect total > 0 and household.risk(has_shutters).average == total / 500
  }
}

test "prices sink after a calm season and jump after a bad one, within limits" {
  expect next_price_level(100, 0) == 96 and next_price_level(100, 10) == 126
  expect next_price_level(85, 0) == 84 and next_price_level(130, 10) == 140
}

expect [0, 99, 100].map(sample_year_name) == ["1927 again", "2026 again", "Sample year 101"]
