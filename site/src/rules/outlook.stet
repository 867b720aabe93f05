// What the sample years would do to the office, with the customers that it has now.
import ./backer { Rate }
import ./door { Door, doors_of }
import ./market { Grade }
import ./money { Dollars }
import ./office { Office, Order }
import ./settlement { Backing, Funds }
import ./world { World }

// The backer charges this percentage of its average payout, and this much of the payout's standard
// deviation on top. The second part is what makes clustered customers dear to cover.
const backer_markup = 110
const backer_swing_charge = 14

// A real season can be worse than every sample year, so no cover is free.
pub const least_backup_fee = 1000

pub data SampleYear { index: Size, claimed: Dollars = 0, roofs: Size = 0 }

pub data Outlook {
  policies: Size,
  premiums: Dollars,
  // All the sample years, with the worst first.
  years: List<SampleYear>,
  // What those years would cost if no two customers shared their luck, also with the worst first.
  scattered: List<Dollars>,
  // The backer's price for the cover that the office wants, or 0 if it wants none.
  backup_quote: Dollars,
  // If the office can't afford that, it has no backer and pays nothing.
  backup_paid: Dollars,
  funds: Funds,
}

pub fn Outlook.new(world: World, office: Office, doors: [Door]) -> Outlook {
  claim result.policies == doors.count(door => door.is_customer())
  claim result.premiums == doors.sum(door => door.premium())
  claim result.funds.cash == office.cash + result.premiums - result.backup_paid

  // There's a backer just when the player chose one and can pay for it.
  claim (result.funds.backing is not none)
    == (office.backup_threshold is not none
      and result.backup_quote <= office.cash + result.premiums)

  // It's on the terms that the player chose, for its whole fee. Without one, nothing is paid.
  claim if result.funds.backing is some(backing) {
    office.backing() == backing and result.backup_paid == result.backup_quote
  } else {
    result.backup_paid == 0
  }

  claim if office.backing() is some(backing) {
    result.backup_quote == max((risk_price(result.years, backing) * office.rate() + 99) / 100, 1000)
  }

  // The page asks this before a season starts, so that nobody counts on a backer that isn't there.
  claim result.can_afford_backup() == (result.funds.backing == office.backing())

  customers = doors.filter(door => door.is_customer())
  premiums = customers.sum(door => door.premium())
  years = worst_first(world, customers, 0)
  backup_quote = office.backing().map(it => fee_for(risk_price(years, it), office.rate())) else 0
  is_affordable = backup_quote <= office.cash + premiums
  backup_paid = if is_affordable { backup_quote } else { 0 }
  Outlook {
    policies: customers.size,
    premiums,
    years,
    scattered: worst_first(world, customers, 1).map(year => year.claimed),
    backup_quote,
    backup_paid,
    funds: Funds {
      cash: office.cash + premiums - backup_paid,
      backing: if is_affordable { office.backing() } else { none },
    },
  }
}

// With a `stagger`, each house lives through the same years in a different order from its
// neighbors, so one storm never strikes two of them.
fn worst_first(world: World, customers: [Door], stagger: Size) -> List<SampleYear> {
  var years = List.filled_by(world.sample_years.size, index => SampleYear { index })
  for door in customers {
    for index, amount in world.households[door.house.id].risk(door.has_shutters).claims_by_year {
      if amount == 0 { continue }
      edit year = years[(index + stagger * door.house.id) % years.size]
      year.claimed += amount
      year.roofs += 1
    }
  }

  years.sort_by(year => -year.claimed)
  years
}

fn risk_price(years: [SampleYear], backing: Backing) -> Dollars {
  payouts = years.map(year => backing.part_of(year.claimed))
  average = payouts.sum() / payouts.size
  variance = payouts.sum(payout => (payout - average).pow(2)) / payouts.size
  (average * backer_markup + variance.isqrt() * backer_swing_charge).ceil_div(100)
}

fn fee_for(risk: Dollars, rate: Rate) -> Dollars {
  max((risk * rate).ceil_div(100), least_backup_fee)
}

pub fn Outlook.can_afford_backup(self) -> Bool { @backup_paid == @backup_quote }

// The rank of the year that's matched or beaten once in a hundred.
fn Outlook.hundredth(self) -> Int { @years.size.ceil_div(100) - 1 }

pub fn Outlook.hundred_year(self) -> SampleYear { @years[@hundredth()] }

// That year's claims with this household as a customer, less those without it. They may be
// different years.
pub fn Outlook.added_by(self, world: World, door: Door) -> Dollars {
  own = world.households[door.house.id].risk(door.has_shutters).claims_by_year
  sign = if door.is_customer() { -1 } else { 1 }
  otherwise = @years.map(year => year.claimed + sign * own[year.index]).sorted_by(it => -it)
  sign * (otherwise[@hundredth()] - @hundred_year().claimed)
}

// How many times worse that year is than it would be if the customers were scattered.
pub fn Outlook.clustering(self) -> F64? {
  if @scattered[@hundredth()] == 0 { return none }
  F64(@hundred_year().claimed) / F64(@scattered[@hundredth()])
}

pub fn Outlook.ruinous_years(self) -> Size {
  @years.count(year => @funds.divide(year.claimed).unpaid > 0)
}

// What the desk says of the season ahead.
pub type Odds = bankrupt_in(years: Size) | fee_too_high

pub fn Outlook.odds(self) -> Odds {
  if @can_afford_backup() { :bankrupt_in(@ruinous_years()) } else { :fee_too_high }
}

// The odds that some orders would leave, or none if they'd change nothing.
pub fn foretell(world: World, office: Office, orders: [Order]) -> Odds? {
  spec pressed = office.after(orders, world)
  claim (result is none) == pressed.is_same_game(office)
  claim if result is some(odds) {
    odds == Outlook(world, pressed, doors_of(world, pressed)).odds()
  }

  // Once the storms are in sight, nothing is foretold.
  claim office.is_selling or result is none

  changed = office.after(orders, world)
  if changed.is_same_game(office) { return none }
  Outlook(world, changed, doors_of(world, changed)).odds()
}

// The office's part of an average year's claims, counting what it would fail to pay.
pub fn Outlook.average_owed(self) -> Dollars {
  @years.sum(year => year.claimed - @funds.divide(year.claimed).backer) / @years.size
}

pub fn Outlook.average_profit(self) -> Int { @premiums - @backup_paid - @average_owed() }

// The inspector grades an office for next season by the risk that it runs in this one.
pub fn Outlook.next_grade(self) -> Grade { grade_for(@ruinous_years(), @years.size) }

fn grade_for(ruinous_years: Size, years: Size) -> Grade {
  if ruinous_years * 100 <= years { :a } else if ruinous_years * 25 <= years { :b } else { :c }
}
