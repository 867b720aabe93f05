// Who buys from whom. That's never stored, but follows from the offers at each door.
import ./house { House }
import ./market { Grade, Needs, Offer, is_right_choice, suits }
import ./money { Dollars }
import ./office { Office, Order }
import ./world { World }

// How things stand at one house this season.
pub type Door {
  pub readonly house: House,
  pub readonly needs: Needs,
  pub readonly offers: List<Offer>,
  pub readonly choice: Offer?,
  pub readonly has_branch: Bool,
  pub readonly has_shutters: Bool,
  pub readonly average_claims: Dollars,
  office_grade: Grade,
}
  claim is_right_choice(@needs, @offers, @choice)
  // The office's policy has the largest deductible that the household accepts.
  claim if @choice is some(policy) and policy.insurer == :office {
    policy.deductible == @needs.largest_deductible
  }

// Whether a door shows this house as it stands. Its offers are the rivals' quotes at this season's
// price level, and then the office's own if a price was asked.
pub spec fn is_door_of(door: Door, world: World, office: Office, id: Int) -> Bool {
  household = world.households.get(id) else return false
  season = world.seasons.get(office.season()) else return false
  quotes = household.usual_quotes
  asked = office.prices.get(id)
  identical(door.house, household.house)
    and door.needs == household.needs
    and door.has_shutters == office.shutters.has(id)
    and door.office_grade == office.grade
    and door.offers.size == quotes.size + Int(asked is not none)
    and (every i, quote in quotes { is_at_level(door.offers[i], quote, season.price_level) })
    and (if asked is some(premium) {
      deductible = household.needs.largest_deductible
      door.offers[quotes.size]
        == Offer { insurer: :office, premium, deductible, grade: office.grade }
    })
}

spec fn is_at_level(offer: Offer, usual: Offer, price_level: Int) -> Bool {
  offer.premium == usual.premium * price_level / 100
    and offer == Offer { ..usual, premium: offer.premium }
}

// Whether the household would take the office's offer at this price. A tie goes to the rival.
pub spec fn would_buy(door: Door, price: Int) -> Bool {
  door.office_grade.strength >= door.needs.lowest_grade.strength
    and price <= door.needs.budget
    and (every offer in door.offers {
      if offer.insurer != :office and suits(door.needs, offer) { price < offer.premium }
    })
}

// A household is a customer just when it would buy at the price asked, and it pays that price.
pub spec fn has_answered(door: Door, asked: Dollars?) -> Bool {
  if asked is some(price) and would_buy(door, price) {
    door.is_customer() and door.premium() == price
  } else {
    not door.is_customer() and door.premium() == 0
  }
}

fn Door.new(world: World, office: Office, id: Size) -> Door {
  claim is_door_of(result, world, office, id)
  claim has_answered(result, office.prices.get(id))

  household = world.households[id]
  var offers = household.quotes(world.seasons[office.season()].price_level)

  // The office's offer goes last, so it has to beat a rival's price and not just match it.
  if office.prices.get(id) is some(premium) {
    deductible = household.needs.largest_deductible
    offers.push(Offer { insurer: :office, premium, deductible, grade: office.grade })
  }

  has_shutters = office.shutters.has(id)
  Door {
    house: household.house,
    needs: household.needs,
    choice: household.needs.choose(offers),
    offers,
    has_branch: office.branches.has(household.house.island),
    has_shutters,
    average_claims: household.risk(has_shutters).average,
    office_grade: office.grade,
  }
}

// Every door of the chain, in the order of the houses' ids.
pub fn doors_of(world: World, office: Office) -> List<Door> {
  claim result.size == world.households.size
  claim every id, door in result { is_door_of(door, world, office, id) }
  claim every id, door in result { has_answered(door, office.prices.get(id)) }

  List.filled_by(world.households.size, id => Door(world, office, id))
}

pub fn Door.is_customer(self) -> Bool { @choice?.insurer == :office }

// What the household pays the office.
pub fn Door.premium(self) -> Dollars {
  if @choice is some(offer) and offer.insurer == :office { offer.premium } else { 0 }
}

// What the office asks, whether or not the household takes it.
pub fn Door.asking_price(self) -> Dollars? {
  @offers.first_where(offer => offer.insurer == :office)?.premium
}

pub fn Door.has_refused(self) -> Bool { @asking_price() is not none and not @is_customer() }

// The most that the household would pay the office, or none if no price would win it.
pub fn Door.top_price(self) -> Dollars? {
  claim if result is some(top) {
    would_buy(self, top) and not would_buy(self, top + 1)
  } else {
    not would_buy(self, 0)
  }

  if @office_grade.strength < @needs.lowest_grade.strength { return none }
  Dollars.of(@needs.highest_winning_price(@offers.filter(offer => offer.insurer != :office)))
}

// What the top price would leave after an average year's claims.
pub fn Door.top_margin(self) -> Int? { Int(try @top_price()) - @average_claims }

// Asks the top price if that beats the average claims, and otherwise takes the offer back.
pub fn Door.shrewd_order(self) -> Order {
  if @top_price() is some(price) and price > @average_claims {
    :set_price(@house.id, price)
  } else {
    :withdraw(@house.id)
  }
}

// Whether an order wins this house at its top price, and that beats its average claims.
spec fn wins_at_a_profit(order: Order, door: Door) -> Bool {
  order is :set_price(id, price)
    and id == door.house.id
    and door.top_price() == price
    and price > door.average_claims
}

// Asks the top price of each of these houses that's worth it, and skips the rest.
pub fn orders_to_cover(doors: [Door]) -> List<Order> {
  // Covering never takes an offer back, or loses a customer.
  claim every order in result {
    any door in doors { wins_at_a_profit(order, door) }
  }

  claim every door in doors {
    if door.top_price() is some(top) and top > door.average_claims {
      result.has(:set_price(door.house.id, top))
    }
  }

  doors.map(door => door.shrewd_order()).filter(order => order is :set_price(_, _))
}

// Whether the household would pay the office at least twice what it claims in an average year.
pub fn Door.is_bargain(self) -> Bool { @top_margin() is some(margin) and margin >= @average_claims }

// Asking the top price wins the house, and so does any less, but a dollar more doesn't. The game
// never calls this. It's a function because a claim can't give an order.
pub fn wins_up_to_top_price(world: World, take office: Office, id: Size, price: Dollars) -> Bool {
  claim result

  top_price = doors_of(world, office)[id].top_price()
  if not office.follow(:set_price(id, price), world) { return true }
  door = doors_of(world, office)[id]
  if top_price is some(top) and price <= top {
    door.is_customer() and door.premium() == price
  } else {
    not door.is_customer() and door.premium() == 0
  }
}
