// An island's card, where the player opens a branch and then works its streets.
import ../game
import ../rules/door { Door, orders_to_cover }
import ../rules/money { dollars }
import ../rules/office { Order }
import ../rules/outlook { foretell }
import ../selection
import ./parts { Card, Figure }

pub view IslandCard(index: Size) {
  live doors = game.doors.filter(door => door.house.island == index)
  live has_branch = game.office.branches.has(index)

  <Card
    title={game.world.islands[index].name}
    subtitle="{selection.past_hurricanes.size.with_noun("hurricane", "hurricanes")} in the past century"
  >
    if not @has_branch { <Prospects index={index} doors={@doors}/> }
    for first in @doors.filter(door => door.house.number == 1) key first.house.id {
      <Street doors={@doors.filter(door => door.house.street == first.house.street)}/>
    }
    if @has_branch {
      <p class="hint">
        "Choose a house to set its price. Cover asks the top price all along a street, and skips any house that would pay less than it claims. Each button says how many bankrupt years it would leave."
      </p>
    }
  </Card>
}

view Prospects(index: Size, doors: [Door]) {
  live worthwhile = doors.filter(door => door.shrewd_order() is :set_price(_, _))
  live price = game.office.branch_price()

  <dl class="figures">
    <Figure label="Roofs worth covering" value="{@worthwhile.size} of {doors.size}"/>
    <Figure
      label="They'd pay up to"
      value={dollars(@worthwhile.sum(door => door.top_price() else 0))}
    />
    <Figure
      label="Claims in an average year"
      value={dollars(@worthwhile.sum(door => door.average_claims))}
    />
  </dl>
  <button
    class="primary"
    disabled={not game.office.is_selling or @price > game.office.cash}
    on.click={game.give([:open_branch(index)])}
  >
    if @price == 0 { "Open your office here" } else { "Open a branch for {dollars(@price)}" }
  </button>
  if @price > game.office.cash { <p class="hint">"You don't have the cash for that yet."</p> }
}

view Street(doors: [Door]) {
  live name = doors[0].house.street

  <div class="street">
    <h3>"{@name} " <small class="muted">{doors[0].house.site.title}</small></h3>
    <div class="lots">
      for door in doors key door.house.id {
        <button
          class="lot plain"
          class.customer={door.is_customer()}
          class.refused={door.has_refused()}
          aria-label={door.house.address()}
          on.click={selection.choose(:house(door.house.id))}
        >
          "{door.house.number}"
        </button>
      }
    </div>
    if doors[0].has_branch {
      <div class="street-buttons">
        <StreetButton verb="Cover" street={@name} orders={orders_to_cover(doors)}/>
        <StreetButton
          verb="Drop"
          street={@name}
          orders={doors.map(door => Order.withdraw(door.house.id))}
          is_idle={doors.all(door => door.asking_price() is none)}
        />
      </div>
    }
  </div>
}

// It foretells the very orders that it gives.
view StreetButton(verb: Str, street: Str, orders: [Order], is_idle: Bool = false) {
  live id: HtmlName = "foretold-{verb}-{street.replace(" ", "-")}"
  live odds = foretell(game.world, game.office, orders)

  <button
    class="small"
    aria-label="{verb} {street}"
    aria-describedby={@id}
    disabled={not game.office.is_selling or is_idle}
    on.click={game.give(orders)}
  >
    {verb}
    <small id={@id} class="foretold" class.danger={@odds == :fee_too_high}>
      match @odds {
        some(:bankrupt_in(years)) => "{years.with_noun("bankrupt year", "bankrupt years")}"
        some(:fee_too_high) => "Can't afford the fee"
        none => ""
      }
    </small>
  </button>
}
