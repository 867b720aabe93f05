import ../helpers/offices {
  office_after, office_in_season, outcome_for, play_shrewdly, sell_shrewdly,
}
import ./office { Order }
import ./world { Seed, stormy_world, tiny_world }

const everyone: List<Order> = [:set_price(0, 3000), :set_price(1, 1000), :set_price(2, 1000)]

test "one track brings a whole street's claims, from east to west" {
  claims = outcome_for(tiny_world(), office_after(everyone + [:fit_shutters(0)])).claims
  expect claims.map(it => (it.loss.house, it.loss.amount)) == [(1, 23_000), (0, 10_250)]
}

test "a rival's customer claims nothing from the office" {
  expect outcome_for(tiny_world(), office_after([:set_price(0, 5000)])).claims.is_empty()
}

test "the claims that come after the cash has gone are unpaid, and end the game" {
  world = tiny_world(wind: 160)
  var office = office_after(everyone)
  expect outcome_for(world, office).claims.map(it => it.split)
    == [Split { office: 98_000 }, Split { office: 82_000, unpaid: 16_000 }]
  office.stop_selling()
  close_season(edit office, world)
  expect office.is_bankrupt() and office.cash == 0
}

test "a backer carries the office through that storm, and the season is closed only once" {
  world = tiny_world(wind: 160)
  var office = office_after(everyone[..2] + [:set_backup(80_000)])
  close_season(edit office, world)
  expect office.ledger.is_empty()

  office.stop_selling()
  close_season(edit office, world)
  close_season(edit office, world)
  expect office.ledger.map(entry => entry.claims) == [Split { office: 80_000, backer: 116_000 }]
  expect office.cash == 175_000 + 4000 - 67_125 - 80_000
}

test "an earlier storm's claims are all paid first, though it strikes later in its track" {
  claims = outcome_for(stormy_world(), office_in_season(14, everyone)).claims

  // The office has $180,000.
  expect claims.map(it => (it.loss.storm, it.loss.house, it.split)) == [
    (0, 0, Split { office: 79_000 }),
    (0, 1, Split { office: 79_000 }),
    (1, 1, Split { office: 22_000, unpaid: 1000 }),
    (1, 0, Split { unpaid: 23_000 }),
    (2, 2, Split { unpaid: 14_000 }),
  ]
}

test "each season brings its own storms, and their claims go in the ledger" {
  season = each(0..15)
  world = stormy_world()
  var office = office_in_season(season, everyone[..1])
  office.stop_selling()
  outcome = outcome_for(world, office)
  expect outcome.storms.map(it => Int(it.peak_wind)) == [80 + 5 * season, 110, 100]

  // A cottage's damage is $10 times the square of the wind above 60 mph.
  from_ada = 10 * (20 + 5 * season).pow(2) - 2000
  expect outcome.claims.map(it => Int(it.loss.amount)) == [from_ada, 23_000]
  close_season(edit office, world)
  expect office.ledger[season..].map(it => it.claims) == [Split { office: from_ada + 23_000 }]
}

// Buys the largest limit too, and then drops the worst year's dearest roofs until it earns grade A.
fn play_carefully(seed: Seed, first_island: Size) -> Office {
  world = World(seed)
  var office = Office(seed)
  while not office.is_finished() {
    office.follow(:set_backup(none), world)
    sell_shrewdly(edit office, world, first_island, 50)
    loop {
      doors = doors_of(world, office)
      outlook = Outlook(world, office, doors)
      if outlook.next_grade() == :a { break }
      dearest = doors.filter(door => door.is_customer()).max_by(door => {
        world.households[door.house.id].bare.claims_by_year[outlook.years[0].index]
      }) else panic("only customers bring a risk")

      office.follow(:withdraw(dearest.house.id), world)
    }

    office.stop_selling()
    close_season(edit office, world)
  }

  office
}

test "backup is worth its price, but it takes choosing roofs too for nearly all to survive" {
  set_time_limit(120s)
  careful = List.filled_by(24, i => play_carefully(i + 1, i % 6))
  backed = List.filled_by(24, i => play_shrewdly(i + 1, i % 6, 50))
  careless = List.filled_by(24, i => play_shrewdly(i + 1, i % 6, none))
  failures = [careful, backed, careless].map(offices => offices.count(it => it.is_bankrupt()))
  expect failures == [2, 7, 11]
  expect careful.count(office => office.cash > 400_000) >= 12
  expect backed.count(office => office.cash > 400_000) >= 12
}
