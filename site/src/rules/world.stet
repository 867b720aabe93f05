// All that a seed decides. A World is made before its office opens, and nothing can change it.
import random
import ./chain { Chain, Island }
import ./climate { Climate }
import ./house { House }
import ./household { Household, move_in }
import ./point { Point }
import ./storm { Storm, category }

pub type Seed = Int where 1 <= it <= 999_999, "Choose a number from 1 to 999,999."

pub const first_year = 2027
pub const season_count = 15

// The sample years begin with the century that's on record, and the rest are made up.
pub const recorded_year_count = 100
pub const sample_year_count = 500

// `price_level` is what rivals charge this season, as a percentage of their usual prices.
pub data Season { storms: List<Storm>, price_level: Size }

pub type World {
  pub readonly islands: List<Island>,
  pub readonly households: List<Household>,
  pub readonly sample_years: List<List<Storm>>,
  pub readonly seasons: List<Season>,
}
  // Every season's storms are there from the start.
  claim @seasons.size == season_count
  // Prices, shutters and claims all name a house by its id, so no two houses may share one.
  claim every id, household in @households { household.house.id == id }

pub fn World.new(seed: Seed) -> World {
  var rng = random.new(seed)
  Chain { islands, houses } = take Chain(edit rng)
  climate = Climate(edit rng)
  sample_years = List.filled_by(sample_year_count, _ => climate.year(edit rng))
  households = move_in(houses, sample_years, edit rng)

  var seasons = List<Season>()
  var price_level: Size = 100
  for _ in 0..season_count {
    storms = climate.year(edit rng)
    seasons.push(Season { storms, price_level })
    price_level = next_price_level(price_level, percent_destroyed(houses, storms))
  }

  World { islands, households, sample_years, seasons }
}

pub fn World.past_century(self) -> [List<Storm>] { @sample_years[..recorded_year_count] }

// The storms on record that brought the wind of a hurricane to a place.
pub fn World.past_hurricanes_at(self, place: Point) -> List<Storm> {
  @past_century().flat_map(storms => storms.filter(storm => category(storm.worst_wind(place)) > 0))
}

pub fn sample_year_name(index: Int) -> Text {
  if index < recorded_year_count {
    "{first_year - recorded_year_count + index} again"
  } else {
    "Sample year {index + 1}"
  }
}

fn percent_destroyed(houses: [House], storms: [Storm]) -> Int {
  damage =
    storms.sum(storm => houses.sum(house => house.damage(storm.worst_wind(house.place), false)))
  100 * damage / houses.sum(house => house.value)
}

// Rivals take fright after a bad season, and forget it during the calm ones.
fn next_price_level(level: Size, destroyed: Int) -> Size {
  (level - 4 + 3 * destroyed).clamp(84, 140)
}
