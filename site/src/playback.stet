// Plays a season's storms across the map. The outcome is settled before the first frame, so
// skipping or reloading changes nothing but what the player sees.
import ./game
import ./rules/outcome { Claim, total_of }
import ./rules/showing { Showing }
import ./rules/storm { Storm }

// A storm lingers while it's this near an island.
const near_land = 210.0

pub data Position { storm: Size, progress: F64 }

// The storm that's crossing the map now.
pub var position: Position? = none

pub live arrived_storms: List<Storm> = storms_until(@position)
pub live claims: List<Claim> = claims_until(@position)
pub live paid = total_of(@claims)

// While the storms are out, the cash has the season's premiums in it and falls with each claim.
pub live cash = if game.outcome is none {
  game.office.cash
} else {
  game.outlook.funds.cash - @paid.office
}

fn storms_until(now: Position?) -> List<Storm> {
  outcome = game.outcome else return []
  if now is some(here) {
    outcome.storms[..min(here.storm + 1, outcome.storms.size)]
  } else {
    outcome.storms
  }
}

fn claims_until(now: Position?) -> List<Claim> {
  outcome = game.outcome else return []
  here = now else return outcome.claims
  outcome.claims.filter(it => (it.loss.storm, it.loss.moment) <= (here.storm, here.progress))
}

pub fn showing_of(storm: Size) -> Showing {
  Showing(claims_until(none).filter(it => it.loss.storm == storm).map(it => it.loss.moment))
}

fn entrance_of(storm: Size) -> Position { Position { storm, progress: showing_of(storm).start } }

pub fn start() {
  if Window.matches_media("(prefers-reduced-motion: reduce)") { return }
  @position = entrance_of(0)
}

pub fn skip() { @position = none }

task play {
  run while @position is not none

  var last_frame = await Window.next_frame()
  loop {
    now = await Window.next_frame()
    @position = position_after((now - last_frame) / 1000.0)
    last_frame = now
  }
}

fn position_after(seconds: F64) -> Position? {
  here = try @position
  storms = (try game.outcome).storms
  center = (try storms.get(here.storm)).center_at(here.progress)
  is_near_land = game.world.islands.any(island => island.center.distance_to(center) < near_land)
  next = showing_of(here.storm).advance(here.progress, seconds, is_near_land)
  if next is some(progress) { return Position { ..here, progress } }
  if here.storm + 1 == storms.size { return none }
  entrance_of(here.storm + 1)
}
