// How a household chooses among the policies that it's offered.
import ./money { Dollars }

// An inspector's opinion of whether an insurer will be able to pay.
pub table Grade | letter: Str | strength: Int {
  a             | "A"         | 3
  b             | "B"         | 2
  c             | "C"         | 1
}

// The claims about a household's needs rely on this order.
claim Grade.a.strength > Grade.b.strength > Grade.c.strength

pub table Insurer | title: Str {
  crown           | "Crown & Anchor"
  harbor          | "Harbor Mutual"
  pelican         | "Pelican Direct"
  office          | "Your office"
}

// A deductible is the part of each storm's damage that the household bears itself.
pub data Offer { insurer: Insurer, premium: Dollars, deductible: Dollars, grade: Grade }

pub data Needs { budget: Dollars, largest_deductible: Dollars, lowest_grade: Grade }

pub table Objection | reason: Str {
  grade             | "Grade too low"
  deductible        | "High deductible"
  price             | "Over budget"
}

pub fn Needs.objection_to(self, offer: Offer) -> Objection? {
  if offer.grade.strength < @lowest_grade.strength { return :grade }
  if offer.deductible > @largest_deductible { return :deductible }
  if offer.premium > @budget { return :price }
  none
}

// Whether the household can afford an offer, and it meets their needs.
pub spec fn suits(needs: Needs, offer: Offer) -> Bool {
  offer.premium <= needs.budget
    and offer.deductible <= needs.largest_deductible
    and offer.grade.strength >= needs.lowest_grade.strength
}

// The household takes the cheapest offer that suits it, and goes without only if none does.
pub spec fn is_right_choice(needs: Needs, offers: [Offer], choice: Offer?) -> Bool {
  if choice is some(taken) {
    offers.has(taken)
      and suits(needs, taken)
      and (every offer in offers {
        if suits(needs, offer) { taken.premium <= offer.premium }
      })
  } else {
    every offer in offers { not suits(needs, offer) }
  }
}

// Of two offers at the same price, the earlier is taken.
pub fn Needs.choose(self, offers: [Offer]) -> Offer? {
  claim is_right_choice(self, offers, result)
  claim if result is some(taken) {
    any i in 0..offers.size {
      offers[i] == taken
        and (every earlier in offers[..i] {
          not suits(self, earlier) or taken.premium < earlier.premium
        })
    }
  }

  offers.filter(offer => @objection_to(offer) is none).min_by(offer => offer.premium)
}

// Whether the household can afford a price, and it's below that of each rival that suits them.
pub spec fn undercuts(needs: Needs, rivals: [Offer], price: Int) -> Bool {
  price <= needs.budget
    and (every rival in rivals {
      if suits(needs, rival) { price < rival.premium }
    })
}

// The most that one more insurer could charge, and still be chosen over these rivals.
pub fn Needs.highest_winning_price(self, rivals: [Offer]) -> Int {
  claim every price: Dollars { (price <= result) == undercuts(self, rivals, price) }

  if @choose(rivals) is some(best) { best.premium - 1 } else { @budget }
}
