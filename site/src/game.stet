// The game in progress. Only the office is stored, and the rest follows from it.
import storage
import ./rules/door { doors_of }
import ./rules/office { Office, Order }
import ./rules/outcome { Outcome, close_season }
import ./rules/outlook { Outlook }
import ./rules/world { Seed, World }

const first_seed = 2

live saved = storage.slot("office", Office(first_seed))

pub live office = @saved.value

// The seed is a value of its own, so that the world is only made again when that changes.
live seed = @office.seed
pub live world = World(@seed)

pub live doors = doors_of(@world, @office)
pub live outlook = Outlook(@world, @office, @doors)

// The season's storms and claims, from when selling stops until the books are closed.
pub live outcome: Outcome? = if @office.is_selling or @office.is_finished() {
  none
} else {
  Outcome(@world, @office.season(), @doors, @outlook.funds)
}

// Gives the office some orders, of which it skips any that it has to refuse.
pub fn give(orders: [Order]) {
  var changed = copy @office
  for order in orders { changed.follow(order, @world) }
  @saved.set(changed)
}

pub fn stop_selling() { @saved.change(it => it.stop_selling()) }

pub fn close_books() {
  var closed = copy @office
  close_season(edit closed, @world)
  @saved.set(closed)
}

pub fn start_over(new_seed: Seed) { @saved.set(Office(new_seed)) }
