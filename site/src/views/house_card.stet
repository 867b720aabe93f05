// A house's card, where the player names a price and sees which offer the household takes.
import icons { Icon }
import ../game
import ../rules/door { Door }
import ../rules/market { Grade, Offer }
import ../rules/money { Dollars, dollars }
import ../rules/price_draft { PriceDraft }
import ../selection
import ./parts { Card, Figure, GameSlider }
import ./price_field { PriceField, PriceProblem }

table wanted_grades(lowest: Grade) -> Str {
  :a => "A only"
  :b => "A or B"
  :c => "Any"
}

pub view HouseCard(door: Door) {
  live house = door.house
  live can_sell = door.has_branch and game.office.is_selling
  live island = game.world.islands[@house.island].name

  <Card
    title={@house.address()}
    subtitle="The {@house.family} family · {@house.walls.title}, {@house.site.title}"
  >
    <dl class="figures">
      <Figure label="Cost to rebuild" value={dollars(@house.value)}/>
      <Figure label="Their budget" value={dollars(door.needs.budget)}/>
      <Figure
        label="Largest deductible"
        value={dollars(door.needs.largest_deductible)}
        tabindex="0"
        data-tip="The part of each storm's damage that they can bear themselves. Your offer uses it."
      />
      <Figure label="Insurer's grade" value={wanted_grades(door.needs.lowest_grade)}/>
      <Figure class="total" label="Claims in an average year" value={dollars(door.average_claims)}/>
      <Figure
        label="Adds to a 1-in-100 year"
        value={dollars(game.outlook.added_by(game.world, door))}
        tabindex="0"
        data-tip="The claims of your 1-in-100 year with this household as a customer, less those without it"
      />
    </dl>
    if @can_sell { <Pricing door={door}/> }
    <ul class="offers" aria-label="Offers">
      for offer in door.offers key offer.insurer { <OfferLine door={door} offer={offer}/> }
    </ul>
    if @can_sell { <Shutters door={door}/> }
    <button class="link back" on.click={selection.choose(:island(@house.island))}>
      <Icon name={icons.arrow_left}/>
      if door.has_branch { "All of {@island}" } else { "To sell here, open on {@island}" }
    </button>
  </Card>
}

view OfferLine(door: Door, offer: Offer) {
  live is_taken = door.choice == offer

  <li class.taken={@is_taken} class.yours={offer.insurer == :office}>
    <span>{offer.insurer.title}</span>
    <small>
      if @is_taken {
        "Their choice"
      } else if door.needs.objection_to(offer) is some(objection) {
        {objection.reason}
      } else {
        "No cheaper"
      }
    </small>
    <b>{dollars(offer.premium)}</b>
  </li>
}

view Pricing(door: Door) {
  live asking = door.asking_price()
  var draft = PriceDraft(door.asking_price())

  fn ask(price: Dollars?) {
    id = door.house.id
    game.give([if price is some(premium) { :set_price(id, premium) } else { :withdraw(id) }])

    // The field follows a new offer by itself, but this may be the one that was standing.
    @draft.show(game.doors.get(id)?.asking_price())
  }

  <div id="pricing" class="pricing">
    <PriceField door={door} draft={edit @draft} on.ask={ask(value)}/>
    <GameSlider
      aria-label="Slide your price"
      min="0"
      max={door.needs.budget + door.needs.budget / 10}
      value={@asking else 0}
      on.input={game.give([:set_price(door.house.id, value)], slider: :price(door.house.id))}
    />
    <PriceProblem draft={@draft}/>
    <button disabled={@asking is none} on.click={ask(none)}>"Withdraw"</button>
    if door.top_price() is some(top) {
      <button class.primary={top > door.average_claims and @asking != top} on.click={ask(top)}>
        "Ask top price, {dollars(top)}"
      </button>
    } else {
      <p class="hint">"Your grade is too low for them, at any price."</p>
    }
  </div>
}

view Shutters(door: Door) {
  live household = game.world.households[door.house.id]
  live saving = dollars(@household.bare.average - @household.shuttered.average)
  live price = door.house.shutter_price()

  <div class="shutters">
    if door.has_shutters {
      <p class="hint">"Its shutters save {@saving} of claims in an average year."</p>
    } else {
      <p class="hint">"Saves {@saving} of claims in an average year."</p>
      <button
        disabled={@price > game.office.cash}
        on.click={game.give([:fit_shutters(door.house.id)])}
      >
        "Fit shutters, {dollars(@price)}"
      </button>
    }
  </div>
}
