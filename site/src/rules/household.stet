// The people in a house: what they need from a policy, what rivals ask of them, and how much they'd
// claim in each sample year.
import random { Rng }
import ./house { House }
import ./market { Grade, Insurer, Needs, Offer }
import ./money { Dollars }
import ./storm { Mph, Storm }

// `markup` is the rival's usual price, as a percentage of the claims that it expects.
data Rival { insurer: Insurer, grade: Grade, deductible_percent: Size, markup: Size }
  where insurer != :office

// A rival's offer.
pub type Quote = Offer where it.insurer != :office

const rivals: List<Rival> = [
  Rival { insurer: :crown, grade: :a, deductible_percent: 2, markup: 240 },
  Rival { insurer: :harbor, grade: :b, deductible_percent: 5, markup: 190 },
  Rival { insurer: :pelican, grade: :c, deductible_percent: 10, markup: 140 },
]

pub data Risk { claims_by_year: List<Dollars>, average: Dollars }

pub fn Risk.new(take claims_by_year: List<Dollars>) -> Risk {
  require not claims_by_year.is_empty()

  Risk { average: claims_by_year.sum() / claims_by_year.size, claims_by_year }
}

pub data Household {
  house: House,
  needs: Needs,
  usual_quotes: List<Quote>,
  bare: Risk,
  shuttered: Risk,
}

pub fn Household.risk(self, has_shutters: Bool) -> read Risk {
  if has_shutters { @shuttered } else { @bare }
}

// The rivals' offers, in a season whose prices are at this percentage of the usual ones.
pub fn Household.quotes(self, price_level: Size) -> List<Offer> {
  @usual_quotes.map(quote => Offer { ..quote, premium: quote.premium * price_level / 100 })
}

pub fn move_in(houses: [House], sample_years: [List<Storm>], edit rng: Rng) -> List<Household> {
  claim result.size == houses.size
  claim every i, household in result { identical(household.house, houses[i]) }

  var households = houses.map(house => unpriced_household(house, sample_years, edit rng))
  chain_claims = households.sum(it => it.bare.average)
  chain_value = houses.sum(house => house.value)
  for edit household in households {
    // Rivals go half by the house and half by the chain's average. So they overcharge safe houses
    // and undercharge exposed ones, which is the player's opening.
    guess = (household.bare.average + household.house.value * chain_claims / chain_value) / 2
    household.usual_quotes = rivals.map(rival => rival.quote(household.house, guess, edit rng))
    household.needs.budget = to_tens(guess * rng.between(120, 300) / 100)
  }

  households
}

fn unpriced_household(house: House, sample_years: [List<Storm>], edit rng: Rng) -> Household {
  deductible = house.value * [2, 5, 5, 10, 10][rng.below(5)] / 100
  lowest_grade = [Grade.a, :b, :b, :c, :c][rng.below(5)]
  winds = sample_years.map(storms => storms.map(storm => storm.worst_wind(house.place)))
  Household {
    house,
    needs: Needs { budget: 0, largest_deductible: deductible, lowest_grade },
    usual_quotes: [],
    bare: risk_of(house, winds, false, deductible),
    shuttered: risk_of(house, winds, true, deductible),
  }
}

fn risk_of(house: House, winds: [List<Mph>], has_shutters: Bool, deductible: Dollars) -> Risk {
  Risk(
    winds.map(year => Dollars(year.sum(wind => house.claim_for(wind, has_shutters, deductible))))
  )
}

fn Rival.quote(self, house: House, expected_claims: Dollars, edit rng: Rng) -> Quote {
  Offer {
    insurer: @insurer,
    premium: to_tens(expected_claims * @markup * rng.between(85, 115) / 10_000),
    deductible: house.value * @deductible_percent / 100,
    grade: @grade,
  }
}

fn to_tens(amount: Dollars) -> Dollars { amount / 10 * 10 }
