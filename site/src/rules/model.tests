// Whole games in the stormy world, played beside a plain model that shares no code with the rules.
import ../helpers/offices { office_after }
import ./office { Entry }
import ./outcome { close_season, outcome_of }
import ./settlement { Split }
import ./world { stormy_world }

type Neighbor = Int where 0 <= it <= 1

// Each is $50,000, so the last is more than any grade allows.
type LimitSteps = Int where 1 <= it <= 9

// These are on each side of the rival's price, which is $5,000 and later $4,500.
table Price   | dollars: Size {
  free        | 0
  under_late  | 4499
  at_late     | 4500
  under_first | 4999
  at_first    | 5000
}

type Decision =
  | ask(Neighbor, Price)
  | withdraw(Neighbor)
  | shutter(Neighbor)
  | back_above(thousands: u8?)
  | limit_to(LimitSteps)

type Decisions = List<Decision> where it.size <= 4
type Seasons = List<Decisions> where it.size == 15

data Roof { price: Int? = none, has_shutters: Bool = false }

data Model {
  cash: Int = 175_000,
  roofs: List<Roof> = [Roof {}, Roof {}],
  threshold: Int? = none,
  limit: Int = 0,
  most_allowed: Int = 250_000,
  rate: Int = 100,
}

fn Model.sample_years(self, customers: [Int]) -> List<Int> {
  [[0, 0], [90_000, 190_000], [10_000, 30_000], [0, 0]].map(year => {
    customers.sum(id => year[id] / (1 + Int(@roofs[id].has_shutters)))
  })
}

fn Model.fee(self, customers: [Int]) -> Int {
  threshold = @threshold else return 0
  payouts = @sample_years(customers).map(claimed => (claimed - threshold).clamp(0, @limit))
  average = payouts.sum() / 4
  deviation = (payouts.sum(it => (it - average).pow(2)) / 4).isqrt()
  risk = (110 * average + 14 * deviation).ceil_div(100)
  max((risk * @rate + 99) / 100, 1000)
}

// Returns the season's entry, and each claim's house and division.
fn Model.play(edit self, season: Int, building: Int) -> (Entry, List<(Int, Split)>) {
  rival = if season == 0 { 5000 } else { 4500 }
  customers = [0, 1].filter(id => (@roofs[id].price else rival) < rival)
  premiums = customers.sum(id => @roofs[id].price else 0)
  fee = @fee(customers)
  var entry = Entry { policies: customers.size, premiums, backup: 0, building, claims: Split {} }
  var until_backer = 0, backer_left = 0
  if @threshold is some(threshold) and fee <= @cash + premiums {
    entry.backup = fee
    until_backer = threshold
    backer_left = @limit
  }

  @cash += premiums - entry.backup

  // With only four sample years, one bankruptcy among them is grade C, and none is grade A.
  is_risky =
    @sample_years(customers).any(it => it - (it - until_backer).clamp(0, backer_left) > @cash)
  @most_allowed = if is_risky { 100_000 } else { 400_000 }
  @limit = min(@limit, @most_allowed)

  var claims = List<(Int, Split)>()
  for (id, wind) in [(0, 80 + 5 * season), (1, 80 + 5 * season), (1, 110), (0, 110)] {
    amount = 10 * (wind - 60 - 15 * Int(@roofs[id].has_shutters)).pow(2) - 2000
    if amount <= 0 or not customers.has(id) { continue }
    below = min(amount, until_backer)
    owed = amount - min(amount - below, backer_left)
    paid = min(owed, @cash)
    until_backer -= below
    backer_left -= amount - owed
    @cash -= paid
    claims.push((id, Split { office: paid, backer: amount - owed, unpaid: owed - paid }))
    entry.claims.office += paid
    entry.claims.backer += amount - owed
    entry.claims.unpaid += owed - paid
  }

  @rate = (@rate + (if entry.claims.backer > entry.backup { 25 } else { -10 })).clamp(100, 175)
  (entry, claims)
}

test "a whole game agrees with a plain model, claim by claim" (seasons: Seasons) {
  world = stormy_world()
  var office = office_after([]), model = Model {}, building = 25_000
  for season, decisions in seasons {
    for decision in decisions {
      match decision {
        :ask(id, price) => {
          office.follow(:set_price(id, price.dollars), world)
          model.roofs[id].price = Int(price.dollars)
        }
        :withdraw(id) => {
          office.follow(:withdraw(id), world)
          model.roofs[id].price = none
        }
        :shutter(id) => {
          office.follow(:fit_shutters(id), world)
          if model.roofs[id].has_shutters or model.cash < 4000 { continue }
          model.roofs[id].has_shutters = true
          model.cash -= 4000
          building += 4000
        }
        :back_above(thousands) => {
          office.follow(:set_backup(thousands.map(it => Int(it) * 1000)), world)
          if model.threshold is none { model.limit = model.most_allowed }
          model.threshold = thousands.map(it => Int(it) * 1000)
        }
        :limit_to(count) => {
          office.follow(:set_limit(count * 50_000), world)
          if count * 50_000 <= model.most_allowed { model.limit = count * 50_000 }
        }
      }
    }

    expect office.limit().map(it => Int(it)) == model.threshold.map(_ => model.limit)
    expect office.rate() == model.rate
    (entry, claims) = model.play(season, replace(edit building, 0))
    office.stop_selling()
    outcome = outcome_of(world, office) else panic("selling has stopped")
    expect outcome.claims.map(it => (Int(it.loss.house), it.split)) == claims
    close_season(edit office, world)
    expect office.ledger[season..] == [entry] and office.cash == model.cash
    expect office.is_selling == (entry.claims.unpaid == 0 and season < 14)
    if not office.is_selling { break }
  }
}
