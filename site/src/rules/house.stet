// A house, and what the wind does to it.
import ./money { Dollars }
import ./point { Point }
import ./storm { Mph, calm_wind }

// Walls take no damage up to their `safe_wind`.
pub table Walls | title: Str | safe_wind: Int {
  timber        | "Timber"   | 70
  block         | "Block"    | 80
  concrete      | "Concrete" | 92
}

// A site adds its `exposure` to the wind, in miles an hour.
pub table Site | title: Str       | exposure: Int {
  beach        | "open beach"     | 10
  ridge        | "windy ridge"    | 5
  cove         | "sheltered cove" | -5
  valley       | "deep valley"    | -10
}

// Shutters take this much off the wind.
pub const shutter_mph = 15

// This far above its safe wind, nothing is left of a house.
const ruinous_excess = 100

// A house's id is its position among all the houses of the chain.
pub data House {
  key id: Size,
  island: Size,
  street: Text,
  number: Int,
  family: Text,
  place: Point,
  site: Site,
  walls: Walls,
  value: Dollars,
}

pub fn House.address(self) -> Text { "{@number} {@street}" }

pub fn House.shutter_price(self) -> Dollars { 2000 + @value / 50 }

pub fn House.damage(self, wind: Mph, has_shutters: Bool) -> Dollars {
  claim result <= @value
  claim if wind <= calm_wind { result == 0 }

  shelter = if has_shutters { shutter_mph } else { 0 }
  excess = (wind + @site.exposure - shelter - @walls.safe_wind).clamp(0, ruinous_excess)
  @value * (excess * excess) / (ruinous_excess * ruinous_excess)
}

// What a policy owes after one storm.
pub fn House.claim_for(self, wind: Mph, has_shutters: Bool, deductible: Dollars) -> Dollars {
  claim result <= @damage(wind, has_shutters)

  // What's left to the household is its deductible, or the whole damage if that's less.
  claim @damage(wind, has_shutters) - result == min(deductible, @damage(wind, has_shutters))

  max(@damage(wind, has_shutters) - deductible, 0)
}

pub proof fn shutters_never_add_damage(house: House, wind: Mph) {
  claim house.damage(wind, true) <= house.damage(wind, false)
}
