// A house's card, where the player names a price and sees which offer the household takes.
import browser
import icons { Icon }
import page
import widgets/shortcuts
import ../game
import ../rules/door { Door }
import ../rules/market { Grade, Offer }
import ../rules/money { Dollars, dollars }
import ../rules/price_text { read_price }
import ../selection
import ./parts { Card, Figure, GameSlider }
import ./undo { take_back, undo_keys }

table wanted_grades(lowest: Grade) -> Str {
  :a => "A only"
  :b => "A or B"
  :c => "Any"
}

pub view HouseCard(door: Door) {
  live house = door.house
  live can_sell = door.has_branch and game.office.is_selling
  live island = game.world.islands[@house.island].name

  <Card
    title={@house.address()}
    subtitle="The {@house.family} family · {@house.walls.title}, {@house.site.title}"
  >
    <dl class="figures">
      <Figure label="Cost to rebuild" value={dollars(@house.value)}/>
      <Figure label="Their budget" value={dollars(door.needs.budget)}/>
      <Figure
        label="Largest deductible"
        value={dollars(door.needs.largest_deductible)}
        tabindex="0"
        data-tip="The part of each storm's damage that they can bear themselves. Your offer uses it."
      />
      <Figure label="Insurer's grade" value={wanted_grades(door.needs.lowest_grade)}/>
      <Figure class="total" label="Claims in an average year" value={dollars(door.average_claims)}/>
      <Figure
        label="Adds to a 1-in-100 year"
        value={dollars(game.outlook.added_by(game.world, door))}
        tabindex="0"
        data-tip="The claims of your 1-in-100 year with this household as a customer, less those without it"
      />
    </dl>
    if @can_sell { <Pricing door={door}/> }
    <ul class="offers" aria-label="Offers">
      for offer in door.offers key offer.insurer { <OfferLine door={door} offer={offer}/> }
    </ul>
    if @can_sell { <Shutters door={door}/> }
    <button class="link back" on.click={selection.choose(:island(@house.island))}>
      <Icon name={icons.arrow_left}/>
      if door.has_branch { "All of {@island}" } else { "To sell here, open on {@island}" }
    </button>
  </Card>
}

view OfferLine(door: Door, offer: Offer) {
  live is_taken = door.choice == offer

  <li class.taken={@is_taken} class.yours={offer.insurer == :office}>
    <span>{offer.insurer.title}</span>
    <small>
      if @is_taken {
        "Their choice"
      } else if door.needs.objection_to(offer) is some(objection) {
        {objection.reason}
      } else {
        "No cheaper"
      }
    </small>
    <b>{dollars(offer.premium)}</b>
  </li>
}

// This asks the field itself, so text that has gone with its card can't hold up a season.
pub fn is_price_mistyped() -> Bool {
  page.exists("input#price") and read_price(document.element("input#price").value) == :mistyped
}

pub fn go_to_price() {
  Window.focus("price")

  // If the text were selected, a second press of Space would replace it.
  Window.place_caret("price", document.element("input#price").value)
  Window.scroll_into_view("pricing")
}

fn field_text(price: Dollars?) -> Text { price.map(it => "{it}") else "" }

view Pricing(door: Door) {
  live asking = door.asking_price()
  var typed = field_text(door.asking_price())
  var entered = field_text(door.asking_price())  // The office's price, as the field last showed it.
  var listener = shortcuts.Listener()
  live is_mistyped = read_price(@typed) == :mistyped

  task follow_price {
    restart on @asking

    show_price()
  }

  // Text that already means the office's price stays as the player spelled it.
  fn show_price() {
    text = field_text(game.doors.get(door.house.id)?.asking_price())
    if read_price(@typed) != read_price(text) { @typed = text }
    @entered = @typed
  }

  // The page's shortcuts leave Undo's key to a text field, where it would only change the text.
  fn undo_on(key: KeyEvent) {
    command = shortcuts.Command { id: true, label: "Undo", keys: undo_keys }
    if @listener.press(KeyEvent { ..key, in_text_field: false }, [command]) is none { return }
    if @typed == @entered {
      take_back()
    } else {
      @typed = field_text(@asking)
      @entered = @typed
    }
  }

  fn ask(price: Dollars?) {
    id = door.house.id
    game.give([if price is some(premium) { :set_price(id, premium) } else { :withdraw(id) }])
    show_price()  // The task won't if the price hasn't changed.
  }

  <div id="pricing" class="pricing">
    <input
      id="price"
      aria-label="Your price"
      aria-invalid={@is_mistyped}
      aria-describedby="price-problem"
      placeholder="Your price"
      inputmode="numeric"
      value={edit @typed}
      // Catching up later would drop the price, in the very press that may start the season.
      on.focus={game.catch_up()}
      on.keydown={undo_on(event)}
      on.change={match read_price(@typed) {
        :price(price) => ask(price)
        :blank => ask(none)
        :mistyped => return
      }}
    />
    <GameSlider
      aria-label="Slide your price"
      min="0"
      max={door.needs.budget + door.needs.budget / 10}
      value={@asking else 0}
      on.input={game.give([:set_price(door.house.id, value)], slider: :price(door.house.id))}
    />
    <p id="price-problem" class="problem danger" aria-live="polite">
      if @is_mistyped { "Give a whole number of dollars, such as $4,000." }
    </p>
    <button disabled={@asking is none} on.click={ask(none)}>"Withdraw"</button>
    if door.top_price() is some(top) {
      <button class.primary={top > door.average_claims and @asking != top} on.click={ask(top)}>
        "Ask top price, {dollars(top)}"
      </button>
    } else {
      <p class="hint">"Your grade is too low for them, at any price."</p>
    }
  </div>
}

view Shutters(door: Door) {
  live household = game.world.households[door.house.id]
  live saving = dollars(@household.bare.average - @household.shuttered.average)
  live price = door.house.shutter_price()

  <div class="shutters">
    if door.has_shutters {
      <p class="hint">"Its shutters save {@saving} of claims in an average year."</p>
    } else {
      <p class="hint">"Saves {@saving} of claims in an average year."</p>
      <button
        disabled={@price > game.office.cash}
        on.click={game.give([:fit_shutters(door.house.id)])}
      >
        "Fit shutters, {dollars(@price)}"
      </button>
    }
  </div>
}
