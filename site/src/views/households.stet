// Every household that the office can reach, in a table to sort and to act on.
import fields
import extra/data_table { DataTable, column }
import ../game
import ../rules/door { Door, orders_to_cover }
import ../rules/money { dollars, signed_dollars }
import ../rules/office { Order }
import ../selection

pub data HouseholdRow {
  id: Size,
  address: Text,
  island: Text,
  insurer: Text,
  has_shutters: Bool,
  claims: Int,
  adds: Int,
  top_price: Int?,
  margin: Int?,
}

pub HouseholdRow is fields.Fields

fn row_for(door: Door) -> HouseholdRow {
  HouseholdRow {
    id: door.house.id,
    address: door.house.address(),
    island: game.world.islands[door.house.island].name,
    insurer: if door.choice is some(offer) { offer.insurer.title } else { "Nobody" },
    has_shutters: door.has_shutters,
    claims: door.average_claims,
    adds: game.outlook.added_by(game.world, door),
    top_price: door.top_price().map(price => Int(price)),
    margin: door.top_margin(),
  }
}

pub view Households() {
  live columns = [
    column("address", "House"),
    column("island", "Island", filter: true),
    column("insurer", "Insured by", filter: true),
    column("has_shutters", "Shutters"),
    column("claims", "Average claims"),
    column("adds", "Adds to a 1-in-100 year"),
    column("top_price", "Top price"),
    column("margin", "Margin"),
  ]
  live rows = game.doors.filter(door => door.has_branch).map(door => row_for(door))
  live table =
    data_table.table(@rows, row => "{row.id}", @columns, default_sort: "-margin", selectable: true)

  <div class="sheet-of-figures households">
    <DataTable
      table={@table}
      label="Households"
      empty="Open an office on the map, and its households will be here."
    >
      view cell(row, field) {
        match field {
          "address" => <button class="link" on.click={selection.choose(:house(row.id))}>
            {row.address}
          </button>
          "has_shutters" => if row.has_shutters { "Fitted" } else { "–" }
          "claims" => "{dollars(row.claims)}"
          "adds" => "{dollars(row.adds)}"
          "top_price" => if row.top_price is some(price) {
            {dollars(price)}
          } else {
            "Grade too low"
          }
          "margin" => if row.margin is some(margin) { {signed_dollars(margin)} } else { "–" }
          else => "{@table.cell_text(row, field)}"
        }
      }
    </DataTable>
    if game.office.is_selling and not @table.selected.is_empty() {
      <Actions
        doors={@table.selected_rows().map(row => game.doors[row.id])}
        on.done={@table.clear_selection()}
      />
    }
  </div>
}

view Actions(doors: [Door], on.done) {
  live bare = doors.filter(door => not door.has_shutters)
  live shutter_bill = @bare.sum(door => door.house.shutter_price())

  fn give(orders: [Order]) {
    game.give(orders)
    on.done()
  }

  <div class="row bulk-actions">
    <button
      class="primary"
      data-tip="Skips any house that would pay less than it claims"
      on.click={give(orders_to_cover(doors))}
    >
      "Cover at top prices"
    </button>
    <button on.click={give(doors.map(door => Order.withdraw(door.house.id)))}>
      "Withdraw offers"
    </button>
    <button
      disabled={@bare.is_empty() or @shutter_bill > game.office.cash}
      on.click={give(@bare.map(door => Order.fit_shutters(door.house.id)))}
    >
      "Fit shutters, {dollars(@shutter_bill)}"
    </button>
  </div>
}
