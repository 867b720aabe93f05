// Who buys from whom. That's never stored, but follows from the offers at each door.
import ./house { House }
import ./market { Grade, Needs, Offer, is_right_choice }
import ./money { Dollars }
import ./office { Office, Order }
import ./world { World }

// How things stand at one house this season.
pub type Door {
  pub readonly house: House,
  pub readonly needs: Needs,
  pub readonly offers: List<Offer>,
  pub readonly choice: Offer?,
  pub readonly has_branch: Bool,
  pub readonly has_shutters: Bool,
  pub readonly average_claims: Dollars,
  office_grade: Grade,
}
  claim is_right_choice(@needs, @offers, @choice)

fn Door.new(world: World, office: Office, id: Size) -> Door {
  household = world.households[id]
  var offers = household.quotes(world.seasons[office.season()].price_level)

  // The office's offer goes last, so it has to beat a rival's price and not just match it.
  if office.prices.get(id) is some(premium) {
    deductible = household.needs.largest_deductible
    offers.push(Offer { insurer: :office, premium, deductible, grade: office.grade })
  }

  has_shutters = office.shutters.has(id)
  Door {
    house: household.house,
    needs: household.needs,
    choice: household.needs.choose(offers),
    offers,
    has_branch: office.branches.has(household.house.island),
    has_shutters,
    average_claims: household.risk(has_shutters).average,
    office_grade: office.grade,
  }
}

// Every door of the chain, in the order of the houses' ids.
pub fn doors_of(world: World, office: Office) -> List<Door> {
  List.filled_by(world.households.size, id => Door(world, office, id))
}

pub fn Door.is_customer(self) -> Bool { @choice?.insurer == :office }

// What the household pays the office.
pub fn Door.premium(self) -> Dollars {
  if @choice is some(offer) and offer.insurer == :office { offer.premium } else { 0 }
}

// What the office asks, whether or not the household takes it.
pub fn Door.asking_price(self) -> Dollars? {
  @offers.first_where(offer => offer.insurer == :office)?.premium
}

pub fn Door.has_refused(self) -> Bool { @asking_price() is not none and not @is_customer() }

// The most that the household would pay the office, or none if no price would win it.
pub fn Door.top_price(self) -> Dollars? {
  if @office_grade.strength < @needs.lowest_grade.strength { return none }
  Dollars.of(@needs.highest_winning_price(@offers.filter(offer => offer.insurer != :office)))
}

// What the top price would leave after an average year's claims.
pub fn Door.top_margin(self) -> Int? { Int(try @top_price()) - @average_claims }

// Asks the top price if that beats the average claims, and otherwise takes the offer back.
pub fn Door.shrewd_order(self) -> Order {
  if @top_price() is some(price) and price > @average_claims {
    :set_price(@house.id, price)
  } else {
    :withdraw(@house.id)
  }
}

// Whether the household would pay the office at least twice what it claims in an average year.
pub fn Door.is_bargain(self) -> Bool { @top_margin() is some(margin) and margin >= @average_claims }
