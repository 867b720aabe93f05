// The player's office: its money, its decisions and its past. This is all that's saved.
import json { Json }
import ./backer { Limit, Rate, Terms, largest_limit, lowest_rate, next_rate }
import ./market { Grade }
import ./money { Dollars }
import ./settlement { Backing, Split }
import ./world { Seed, World, season_count }

part office_limit

pub const starting_cash = 200_000

// Each branch costs this much more than the last, and the first is free.
const branch_price_step = 25_000

// One finished season. `building` is what went on branches and shutters.
pub data Entry {
  policies: Size,
  premiums: Dollars,
  backup: Dollars,
  building: Dollars,
  claims: Split,
}

pub fn Entry.profit(self) -> Int { @premiums - @backup - @building - @claims.office }

pub type Order =
  | open_branch(island: Size)
  | set_price(house: Size, premium: Dollars)
  | withdraw(house: Size)
  | fit_shutters(house: Size)
  | set_backup(threshold: Dollars?)
  | set_limit(limit: Limit)

pub type Office {
  pub readonly seed: Seed,
  pub readonly cash: Dollars = starting_cash,
  pub readonly grade: Grade = :b,
  pub readonly branches: List<Size> = [],
  pub readonly shutters: List<Size> = [],
  // The price that's offered to each house. It stands from season to season.
  pub readonly prices: Map<Int, Dollars> = Map(),
  pub readonly backup_threshold: Dollars? = none,
  // Read this through `limit()`, in office_limit.stet, which also tells of old saves.
  stored_limit: Limit? = none,
  // This is only for the briefing, to say what has changed.
  pub readonly last_terms: Terms? = none,
  // What has gone on branches and shutters this season.
  pub readonly building: Dollars = 0,
  pub readonly is_selling: Bool = true,
  pub readonly ledger: List<Entry> = [],
}
  // The ledger accounts for every dollar.
  claim @cash
    == starting_cash
      + @ledger.sum(it => it.premiums - it.backup - it.building - it.claims.office)
      - @building
  // No office has a larger limit than its grade allows.
  claim if @stored_limit is some(limit) { limit <= largest_limit(@grade) }
  // Only closing a season writes in the ledger, or changes an office that has stopped selling.
  claim every pub method except [record] { identical(@ledger, old @ledger) }
  claim every pub method except [record] { old @is_selling or identical(self, old self) }

pub Office is Json { stored_limit as "backup_limit" }

pub fn Office.new(seed: Seed) -> Office { Office { seed } }

pub fn Office.is_bankrupt(self) -> Bool { @ledger.any(entry => entry.claims.unpaid > 0) }

pub fn Office.is_finished(self) -> Bool { @is_bankrupt() or @ledger.size >= season_count }

// The season that's being played, counting from 0. Once the game is finished, it's the last one.
pub fn Office.season(self) -> Size {
  claim result < season_count
  claim if not @is_finished() { result == @ledger.size }

  if @is_finished() { min(@ledger.size, season_count) - 1 } else { @ledger.size }
}

pub fn Office.branch_price(self) -> Dollars { @branches.size * branch_price_step }

pub spec fn earned_rate(ledger: [Entry]) -> Int {
  last = ledger.last() else return 100
  before = earned_rate(ledger[..ledger.size - 1])
  if last.claims.backer > last.backup { min(before + 25, 175) } else { max(before - 10, 100) }
}

// The backer's rate for this season. It's worked out afresh, so only the ledger can move it.
pub fn Office.rate(self) -> Rate {
  claim result == (if @is_on_old_terms() { 100 } else { earned_rate(@ledger) })

  var rate: Rate = lowest_rate
  if @is_on_old_terms() { return rate }
  for entry in @ledger { rate = next_rate(rate, entry.backup, entry.claims.backer) }

  rate
}

spec fn can_follow(office: Office, order: Order, world: World) -> Bool {
  match order {
    :open_branch(island) => not office.branches.has(island) and office.branch_price() <= office.cash
    :set_price(id, _) =>
      world.households.get(id) is some(household) and office.branches.has(household.house.island)
    :fit_shutters(id) => world.households.get(id) is some(household)
      and office.branches.has(household.house.island)
      and not office.shutters.has(id)
      and household.house.shutter_price() <= office.cash
    :set_limit(limit) =>
      office.backup_threshold is not none and limit <= largest_limit(office.grade)
    :withdraw(_) | :set_backup(_) => true
  }
}

spec fn has_followed(before: Office, after: Office, order: Order, world: World) -> Bool {
  (cash, building) = (after.cash, after.building)
  match order {
    :open_branch(island) => after.branches == before.branches + [island]
      and cash == before.cash - before.branch_price()
      and identical(after, Office { ..before, branches: after.branches, cash, building })
    :set_price(id, premium) => has_repriced(before, after, id, premium)
    :withdraw(id) => has_repriced(before, after, id, none)
    :fit_shutters(id) => after.shutters == before.shutters + [id]
      and world.households.get(id) is some(household)
      and cash == before.cash - household.house.shutter_price()
      and identical(after, Office { ..before, shutters: after.shutters, cash, building })
    // Switching the cover on starts at the most allowed, and moving its threshold keeps the limit.
    :set_backup(threshold) => (threshold is none
        or after.limit() == (before.limit() else largest_limit(before.grade)))
      and identical(after, Office {
        ..before,
        backup_threshold: threshold,
        stored_limit: after.stored_limit,
      })
    :set_limit(limit) =>
      after.limit() == limit and identical(after, Office { ..before, stored_limit: limit })
  }
}

spec fn has_repriced(before: Office, after: Office, id: Size, price: Dollars?) -> Bool {
  after.prices.get(id) == price
    and (every other: Int {
      other == id or after.prices.get(other) == before.prices.get(other)
    })
    and identical(after, Office { ..before, prices: after.prices })
}

// Returns false if the order is refused.
pub fn Office.follow(edit self, order: Order, world: World) -> ignorable Bool {
  claim if not result { identical(self, old self) }

  // Once the storms are in sight, it's too late to drop a customer or to find a backer.
  claim if not old @is_selling { not result }
  claim @seed == old @seed and identical(@ledger, old @ledger)

  // Until then, it carries out each order that it can, and changes nothing else.
  claim result == (old @is_selling and can_follow(old self, order, world))
  claim if result { has_followed(old self, self, order, world) }

  if not @is_selling { return false }
  match order {
    :open_branch(island) => {
      if @branches.has(island) or not @spend(@branch_price()) { return false }
      @branches.push(island)
    }
    :set_price(house, premium) => {
      if not @branches.has(world.households[house].house.island) { return false }
      @prices[house] = premium
    }
    :withdraw(house) => _ = @prices.swap_remove(house)
    :fit_shutters(id) => {
      house = world.households[id].house
      if @shutters.has(id) or not @branches.has(house.island) { return false }
      if not @spend(house.shutter_price()) { return false }
      @shutters.push(id)
    }
    :set_backup(threshold) => {
      // New cover starts at the most allowed.
      if @backup_threshold is none { @stored_limit = none }
      @backup_threshold = threshold
      @store_limit()
    }
    :set_limit(limit) => {
      if @backup_threshold is none or limit > largest_limit(@grade) { return false }
      @stored_limit = limit
    }
  }

  true
}

// The office as some orders would leave it. It skips any that it has to refuse.
pub fn Office.after(self, orders: [Order], world: World) -> Office {
  var changed = copy self
  for order in orders { changed.follow(order, world) }

  changed
}

fn Office.spend(edit self, price: Dollars) -> Bool {
  if price > @cash { return false }
  @cash -= price
  @building += price
  true
}

pub fn Office.stop_selling(edit self) {
  claim identical(self, Office { ..old self, stored_limit: @stored_limit, is_selling: false })

  // The season starts with the cover that the desk showed, whose limit the grade allows.
  claim @backing() == old @backing()
  claim if old @is_selling and @backing() is some(backing) {
    backing.limit is some(limit) and limit <= largest_limit(@grade)
  }

  claim if old @is_selling { not @is_on_old_terms() }

  if @is_selling { @store_limit() }
  @is_selling = false
}

// Writes a season in the ledger, and starts selling for the next one if there is one.
pub fn Office.record(edit self, entry: Entry, grade: Grade) {
  require entry.building == @building
  require entry.backup + entry.claims.office <= @cash + entry.premiums
  claim @ledger == old @ledger + [entry] and @seed == old @seed
  claim @is_bankrupt() == (old @is_bankrupt() or entry.claims.unpaid > 0)
  claim @is_selling == (@ledger.size < season_count and @ledger.all(it => it.claims.unpaid == 0))

  // The player's decisions stand from season to season.
  claim identical(@prices, old @prices) and @backup_threshold == old @backup_threshold
  claim @branches == old @branches and @shutters == old @shutters

  // So does the limit, which is cut to fit a lower grade and never rises by itself.
  claim if @is_selling { @grade == grade }
  claim if old @limit() is some(limit) { @limit() == min(limit, largest_limit(@grade)) }

  bought = @limit()
  @last_terms = Terms { grade: @grade, limit: bought, rate: @rate() }
  @cash = @cash + entry.premiums - entry.backup - entry.claims.office
  @building = 0
  @ledger.push(entry)
  @is_selling = not @is_finished()
  if @is_selling { @grade = grade }
  @stored_limit = bought.map(it => min(it, largest_limit(@grade)))
}
