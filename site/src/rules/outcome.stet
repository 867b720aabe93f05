// What a season's storms really do.
import ./backer { largest_limit }
import ./door { Door, doors_of }
import ./money { Dollars }
import ./office { Entry, Office }
import ./outlook { Outlook }
import ./settlement { Funds, Split, add_up, are_paid_from, nobody_jumps_the_queue }
import ./storm { Mph, Storm }
import ./world { World }

// A customer's loss to one storm. `moment` is how far along its track the storm was.
pub data Loss { house: Size, storm: Size, moment: F64, wind: Mph, amount: Dollars }

pub type Claim { pub readonly loss: Loss, pub readonly split: Split }
  claim @split.office + @split.backer + @split.unpaid == @loss.amount

pub type Outcome { pub readonly storms: List<Storm>, pub readonly claims: List<Claim> }

fn Outcome.new(world: World, season: Size, doors: [Door], funds: Funds) -> Outcome {
  proved require every id, door in doors { door.house.id == id }

  // The storms are those that the world began with, whatever has been sold.
  claim identical(result.storms, world.seasons[season].storms)

  // Each damaged customer claims once for each storm, and nobody else claims.
  claim are_losses_of(result.claims.map(it => it.loss), result.storms, doors)
  claim are_in_order(result.claims.map(it => it.loss))

  // After each claim, the backer has paid exactly its due, and the office all the rest that it can.
  claim are_paid_in_turn(result.claims, funds)

  // These two only repeat that for the season's totals. The proof of `outcome_of` leans on the
  // first, and that of `close_season` on the second.
  claim are_paid_from(result.claims.map(it => it.split), funds)
  claim if result.claims.sum(it => it.split.unpaid) > 0 {
    result.claims.sum(it => it.split.office) == funds.cash
  }

  storms = world.seasons[season].storms
  Outcome { storms, claims: settled(losses(storms, doors), funds) }
}

spec fn are_paid_in_turn(claims: [Claim], funds: Funds) -> Bool {
  splits = claims.map(it => it.split)
  (every count in 0..=splits.size { are_paid_from(splits[..count], funds) })
    and nobody_jumps_the_queue(splits)
}

spec fn damage_above_deductible(door: Door, storm: Storm) -> Int {
  door.house.damage(storm.worst_wind(door.house.place), door.has_shutters)
    - door.needs.largest_deductible
}

spec fn should_claim(door: Door, storm: Storm) -> Bool {
  door.is_customer() and damage_above_deductible(door, storm) > 0
}

spec fn is_genuine(loss: Loss, storms: [Storm], doors: [Door]) -> Bool {
  door = doors.get(loss.house) else return false
  storm = storms.get(loss.storm) else return false
  should_claim(door, storm)
    and loss.amount == damage_above_deductible(door, storm)
    and loss.wind == storm.worst_wind(door.house.place)
    and identical(loss.moment, storm.worst_moment(door.house.place))
}

spec fn has_claimed_for_each(storms: [Storm], door: Door, found: [Loss]) -> Bool {
  every index, storm in storms {
    found.count(loss => loss.house == door.house.id and loss.storm == index)
      == Int(should_claim(door, storm))
  }
}

// None is made up, none is missing, and none is there twice.
spec fn are_losses_of(found: [Loss], storms: [Storm], doors: [Door]) -> Bool {
  (every loss in found { is_genuine(loss, storms, doors) })
    and (every door in doors { has_claimed_for_each(storms, door, found) })
}

// Claims go storm by storm, and then by when the wind struck. A tie goes to the lower house id.
spec fn comes_before(a: Loss, b: Loss) -> Bool {
  if a.storm != b.storm { return a.storm < b.storm }
  if a.moment != b.moment { a.moment < b.moment } else { a.house < b.house }
}

spec fn are_in_order(found: [Loss]) -> Bool {
  every later in 0..found.size {
    every earlier in 0..later { comes_before(found[earlier], found[later]) }
  }
}

// The customers' losses, in the order that they happen.
fn losses(storms: [Storm], doors: [Door]) -> List<Loss> {
  proved require every id, door in doors { door.house.id == id }
  claim are_losses_of(result, storms, doors)
  claim are_in_order(result)

  var found = List<Loss>()
  for id, door in doors {
    invariant every loss in found { is_genuine(loss, storms, doors) }
    invariant are_by_house(found)
    invariant every earlier in doors[..id] { has_claimed_for_each(storms, earlier, found) }

    // This house hasn't claimed yet, so none of its losses will be there twice.
    invariant every loss in found { loss.house < id }

    policy = door.choice else continue
    if policy.insurer != :office { continue }
    for index, storm in storms {
      invariant every loss in found { is_genuine(loss, storms, doors) }
      invariant every loss in found { loss.house < id or (loss.house == id and loss.storm < index) }
      invariant every earlier in doors[..id] { has_claimed_for_each(storms, earlier, found) }
      invariant has_claimed_for_each(storms[..index], door, found)

      wind = storm.worst_wind(door.house.place)
      amount = door.house.claim_for(wind, door.has_shutters, policy.deductible)
      if amount == 0 { continue }
      moment = storm.worst_moment(door.house.place)
      found.push(Loss { house: door.house.id, storm: index, moment, wind, amount })
    }
  }

  // No moment is NaN, which would have no place in the order.
  prove every loss in found { 0.0 <= loss.moment <= 1.0 }
  found.sort_by(loss => (loss.storm, loss.moment))
  found
}

// Losses are found house by house. The sort is stable, so this is what settles a tie.
spec fn are_by_house(found: [Loss]) -> Bool {
  every later in 0..found.size {
    every earlier in 0..later {
      if found[earlier].storm == found[later].storm { found[earlier].house < found[later].house }
    }
  }
}

fn settled(all_losses: [Loss], funds: Funds) -> List<Claim> {
  claim result.size == all_losses.size
  claim identical(result.map(it => it.loss), all_losses)
  claim are_paid_in_turn(result, funds)

  splits = funds.settle(all_losses.map(loss => loss.amount))
  List.filled_by(all_losses.size, i => Claim { loss: all_losses[i], split: splits[i] })
}

pub fn total_of(claims: [Claim]) -> Split {
  claim result.office == claims.sum(it => it.split.office)
  claim result.backer == claims.sum(it => it.split.backer)
  claim result.unpaid == claims.sum(it => it.split.unpaid)
  claim (result.unpaid > 0) == claims.any(it => it.split.unpaid > 0)

  add_up(claims.map(it => it.split))
}

// The season's storms and claims, from when selling stops until the books are closed. The report
// and the ledger both come from here, and no other file can make an Outcome.
pub fn outcome_of(world: World, office: Office) -> Outcome? {
  claim (result is none) == (office.is_selling or office.is_finished())

  // It's of the first season that the ledger lacks, with this office's customers and funds.
  claim if result is some(outcome) {
    its_doors = doors_of(world, office)
    funds = Outlook(world, office, its_doors).funds
    identical(outcome, Outcome(world, office.ledger.size, its_doors, funds))
  }

  // The backer never pays a dollar in a season for which it was paid less than $1,000.
  claim if result is some(outcome) and outcome.claims.sum(it => it.split.backer) > 0 {
    Outlook(world, office, doors_of(world, office)).backup_paid >= 1000
  }

  // Nor does it pay more than the office's grade allows, unless an old save bought it with no
  // limit.
  claim if result is some(outcome) and not office.is_on_old_terms() {
    outcome.claims.sum(it => it.split.backer) <= largest_limit(office.grade)
  }

  if office.is_selling or office.is_finished() { return none }
  doors = doors_of(world, office)
  Outcome(world, office.season(), doors, Outlook(world, office, doors).funds)
}

// Moves on from a season whose storms have come. At any other time, it does nothing.
pub fn close_season(edit office: Office, world: World) {
  spec reported = outcome_of(world, old office)
  claim if reported is none { identical(office, old office) }

  // The ledger gains one entry, with the figures that the report showed.
  claim if reported is some(shown) {
    plan = Outlook(world, old office, doors_of(world, old office))
    office.ledger
        == old office.ledger + [
          Entry {
            policies: plan.policies,
            premiums: plan.premiums,
            backup: plan.backup_paid,
            building: old office.building,
            claims: total_of(shown.claims),
          },
        ]
      and office.cash == plan.funds.cash - total_of(shown.claims).office
  }

  // An office goes bankrupt just when a claim is left short, and never with money in its safe.
  claim if reported is some(shown) {
    office.is_bankrupt() == shown.claims.any(it => it.split.unpaid > 0)
      and (if office.is_bankrupt() { office.cash == 0 })
  }

  // No new entry has the backer paying for a fee of under $1,000, though an old save's may.
  claim every added in office.ledger[old office.ledger.size..] {
    added.claims.backer == 0 or added.backup >= 1000
  }

  // No season is closed twice, and the next one's storms aren't in sight.
  claim office.is_selling or office.is_finished()
  claim office.seed == old office.seed

  outcome = outcome_of(world, office) else return
  outlook = Outlook(world, office, doors_of(world, office))
  entry = Entry {
    policies: outlook.policies,
    premiums: outlook.premiums,
    backup: outlook.backup_paid,
    building: office.building,
    claims: total_of(outcome.claims),
  }

  office.record(entry, outlook.next_grade())
}
