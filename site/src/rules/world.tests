test "a seed has a century on record, and every season's storms before any office exists" {
  world = World(5)
  expect world.past_century().size == 100
  expect world.seasons.size == season_count and world.seasons.all(it => not it.storms.is_empty())
  expect world == World(5)
}

test "no sample year gives away a season" {
  world = World(5)
  expect world.seasons.all(season => not world.sample_years.has(season.storms))
}

test "a household's sample claims come from the sample years' storms" {
  world = World(5)
  household = world.households[20]
  (house, deductible) = (household.house, household.needs.largest_deductible)
  for has_shutters in [false, true] {
    var total = 0
    for year, storms in world.sample_years {
      damages = storms.map(storm => house.damage(storm.worst_wind(house.place), has_shutters))
      claimed = damages.sum(damage => max(damage - deductible, 0))
      expect household.risk(has_shutters).claims_by_year[year] == claimed
      total += claimed
    }

    expect total > 0 and household.risk(has_shutters).average == total / 500
  }
}

test "prices sink after a calm season and jump after a bad one, within limits" {
  expect next_price_level(100, 0) == 96 and next_price_level(100, 10) == 126
  expect next_price_level(85, 0) == 84 and next_price_level(130, 10) == 140
}

expect [0, 99, 100].map(sample_year_name) == ["1927 again", "2026 again", "Sample year 101"]
