// The game in progress. Only the office is stored, and the rest follows from it.
import storage
import ./rules/door { doors_of }
import ./rules/office { Office, Order }
import ./rules/outlook { Outlook }
import ./rules/world { World }

const first_seed = 2

live saved = storage.slot("office", Office(first_seed))

pub live office = @saved.value

// The seed is a value of its own, so that the world is only made again when that changes.
live seed = @office.seed
pub live world = World(@seed)

pub live doors = doors_of(@world, @office)
pub live outlook = Outlook(@world, @office, @doors)

// Gives the office some orders, of which it skips any that it has to refuse.
pub fn give(orders: [Order]) {
  var changed = copy @office
  for order in orders { changed.follow(order, @world) }
  @saved.set(changed)
}
