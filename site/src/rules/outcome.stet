// What a season's storms really do.
import ./door { Door, doors_of }
import ./money { Dollars }
import ./office { Entry, Office }
import ./outlook { Outlook }
import ./settlement { Funds, Split, add_up, are_paid_from, nobody_jumps_the_queue }
import ./storm { Mph, Storm }
import ./world { World }

// A customer's loss to one storm. `moment` is how far along its track the storm was.
pub data Loss { house: Size, storm: Size, moment: F64, wind: Mph, amount: Dollars }

pub type Claim { pub readonly loss: Loss, pub readonly split: Split }
  claim @split.office + @split.backer + @split.unpaid == @loss.amount

pub type Outcome { pub readonly storms: List<Storm>, pub readonly claims: List<Claim> }

pub fn Outcome.new(world: World, season: Size, doors: [Door], funds: Funds) -> Outcome {
  // The storms are those that the world began with, whatever has been sold.
  claim identical(result.storms, world.seasons[season].storms)

  // The office never pays more than it has, and leaves nobody unpaid while it has a dollar.
  claim result.claims.sum(it => it.split.office) <= funds.cash
  claim if result.claims.sum(it => it.split.unpaid) > 0 {
    result.claims.sum(it => it.split.office) == funds.cash
  }

  // The backer pays exactly what's above the threshold, even in a bankruptcy.
  claim if funds.threshold is some(threshold) {
    result.claims.sum(it => it.split.backer)
      == max(result.claims.sum(it => it.loss.amount) - threshold, 0)
  } else {
    result.claims.sum(it => it.split.backer) == 0
  }

  // All of that holds after each claim too, which decides how every one of them is divided.
  claim are_paid_in_turn(result.claims, funds)

  storms = world.seasons[season].storms
  Outcome { storms, claims: settled(losses(storms, doors), funds) }
}

spec fn are_paid_in_turn(claims: [Claim], funds: Funds) -> Bool {
  splits = claims.map(it => it.split)
  (every count in 0..=splits.size { are_paid_from(splits[..count], funds) })
    and nobody_jumps_the_queue(splits)
}

// The customers' losses, in the order that they happen.
fn losses(storms: [Storm], doors: [Door]) -> List<Loss> {
  var found = List<Loss>()
  for door in doors {
    policy = door.choice else continue
    if policy.insurer != :office { continue }
    for index, storm in storms {
      wind = storm.worst_wind(door.house.place)
      amount = door.house.claim_for(wind, door.has_shutters, policy.deductible)
      if amount == 0 { continue }
      moment = storm.worst_moment(door.house.place)
      found.push(Loss { house: door.house.id, storm: index, moment, wind, amount })
    }
  }

  found.sort_by(loss => (loss.storm, loss.moment))
  found
}

fn settled(all_losses: [Loss], funds: Funds) -> List<Claim> {
  claim result.size == all_losses.size
  claim identical(result.map(it => it.loss), all_losses)
  claim are_paid_in_turn(result, funds)

  splits = funds.settle(all_losses.map(loss => loss.amount))
  List.filled_by(all_losses.size, i => Claim { loss: all_losses[i], split: splits[i] })
}

pub fn total_of(claims: [Claim]) -> Split { add_up(claims.map(it => it.split)) }

// Moves on from a season whose storms have come. At any other time, it does nothing.
pub fn close_season(edit office: Office, world: World) {
  if office.is_selling or office.is_finished() { return }
  doors = doors_of(world, office)
  outlook = Outlook(world, office, doors)
  entry = Entry {
    policies: outlook.policies,
    premiums: outlook.premiums,
    backup: outlook.backup_paid,
    building: office.building,
    claims: total_of(Outcome(world, office.season(), doors, outlook.funds).claims),
  }

  office.record(entry, outlook.next_grade())
}
