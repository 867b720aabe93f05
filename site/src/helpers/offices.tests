// Offices for a test to begin with, made by the rules alone.
import ../rules/door { doors_of }
import ../rules/market { Grade }
import ../rules/money { Dollars }
import ../rules/office { Entry, Office, Order }
import ../rules/outcome { Outcome, close_season, outcome_of }
import ../rules/settlement { Split }
import ../rules/world { Seed, World, tiny_world }

// An office in the tiny world, with both branches open and so $175,000 in cash.
pub fn office_after(orders: [Order]) -> Office {
  var office = Office(1)
  for order in [Order.open_branch(0), :open_branch(1)] + orders {
    expect office.follow(order, tiny_world())
  }

  office
}

// The same office, after so many seasons in which no money came or went.
pub fn office_in_season(season: Int, orders: [Order]) -> Office {
  var office = office_after(orders)
  for _ in 0..season { record_season(edit office) }

  office
}

// Writes a made-up season in the ledger, with whatever the office has built in it.
pub fn record_season(
  edit office: Office,
  policies: Size = 0,
  premiums: Dollars = 0,
  fee: Dollars = 0,
  claims: Split = Split {},
  grade: Grade = :b,
) {
  office.record(Entry { policies, premiums, backup: fee, building: office.building, claims }, grade)
}

// This office has spent its cash down to $35,120, and covers two houses for $500 each. The first
// season's storm Conrad brings their claims of $24,384 and then $13,725.
pub fn overstretched_office(more_orders: [Order] = []) -> Office {
  world = World(2)
  var office = Office(2)
  for island in 0..4 { office.follow(:open_branch(island), world) }
  for house in [44, 47, 53] { office.follow(:fit_shutters(house), world) }
  for house in [48, 54] { office.follow(:set_price(house, 500), world) }
  for order in more_orders { office.follow(order, world) }

  office
}

// What the storms would do if selling stopped now.
pub fn outcome_for(world: World, take office: Office) -> Outcome {
  office.stop_selling()
  outcome_of(world, office) else panic("the game is over")
}

// Sells to every household that's worth it. `kept_percent` is the backup's threshold as a part of
// the cash, and a branch is opened when the cash is six times its price.
pub fn sell_shrewdly(edit office: Office, world: World, first_island: Size, kept_percent: Size?) {
  if office.cash >= 6 * office.branch_price() {
    office.follow(
      :open_branch((first_island + [0, 3, 1, 4, 2, 5, 5][office.branches.size]) % 6),
      world,
    )
  }

  for door in doors_of(world, office) { office.follow(door.shrewd_order(), world) }
  office.follow(:set_backup(kept_percent.map(percent => office.cash * percent / 100)), world)
}

// Plays a whole game that way.
pub fn play_shrewdly(
  seed: Seed,
  first_island: Size,
  kept_percent: Size?,
  seasons: Size = 15,
) -> Office {
  world = World(seed)
  var office = Office(seed)
  while not office.is_finished() and office.season() < seasons {
    storms = outcome_for(world, office).storms
    sell_shrewdly(edit office, world, first_island, kept_percent)
    office.stop_selling()
    expect outcome_for(world, office).storms == storms
    close_season(edit office, world)
  }

  office
}
