// An island's card, where the player opens a branch and then works its streets.
import ../game
import ../rules/door { Door, orders_to_cover }
import ../rules/money { dollars }
import ../rules/office { Order }
import ../selection
import ./parts { Card, Figure }

pub view IslandCard(index: Size) {
  live doors = game.doors.filter(door => door.house.island == index)
  live has_branch = game.office.branches.has(index)

  <Card
    title={game.world.islands[index].name}
    subtitle="{selection.past_hurricanes.size.with_noun("hurricane", "hurricanes")} in the past century"
  >
    if not @has_branch { <Prospects index={index} doors={@doors}/> }
    for first in @doors.filter(door => door.house.number == 1) key first.house.id {
      <Street doors={@doors.filter(door => door.house.street == first.house.street)}/>
    }
    if @has_branch {
      <p class="hint">
        "Choose a house to set its price. Cover asks the top price all along a street, and skips any house that would pay less than it claims."
      </p>
    }
  </Card>
}

view Prospects(index: Size, doors: [Door]) {
  live worthwhile = doors.filter(door => door.shrewd_order() is :set_price(_, _))
  live price = game.office.branch_price()

  <dl class="figures">
    <Figure label="Roofs worth covering" value="{@worthwhile.size} of {doors.size}"/>
    <Figure
      label="They'd pay up to"
      value={dollars(@worthwhile.sum(door => door.top_price() else 0))}
    />
    <Figure
      label="Claims in an average year"
      value={dollars(@worthwhile.sum(door => door.average_claims))}
    />
  </dl>
  <button
    class="primary"
    disabled={not game.office.is_selling or @price > game.office.cash}
    on.click={game.give([:open_branch(index)])}
  >
    if @price == 0 { "Open your office here" } else { "Open a branch for {dollars(@price)}" }
  </button>
  if @price > game.office.cash { <p class="hint">"You don't have the cash for that yet."</p> }
}

view Street(doors: [Door]) {
  live name = doors[0].house.street

  <div class="street">
    <h3>"{@name} " <small class="muted">{doors[0].house.site.title}</small></h3>
    <div class="lots">
      for door in doors key door.house.id {
        <button
          class="lot plain"
          class.customer={door.is_customer()}
          class.refused={door.has_refused()}
          aria-label={door.house.address()}
          on.click={selection.choose(:house(door.house.id))}
        >
          "{door.house.number}"
        </button>
      }
      if doors[0].has_branch {
        <button
          class="small cover"
          aria-label="Cover {@name}"
          disabled={not game.office.is_selling}
          on.click={game.give(orders_to_cover(doors))}
        >
          "Cover"
        </button>
        <button
          class="small ghost"
          aria-label="Drop {@name}"
          disabled={not game.office.is_selling or doors.all(door => door.asking_price() is none)}
          on.click={game.give(doors.map(door => Order.withdraw(door.house.id)))}
        >
          "Drop"
        </button>
      }
    </div>
  </div>
}
