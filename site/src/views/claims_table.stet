// A season's claims in the order that they came in, and how each one was divided.
import fields
import extra/data_table { column }
import ../game
import ../rules/money { dollars }
import ../rules/outcome { Claim }

pub data ClaimRow { id: Text, address: Text, office: Text, backer: Text, unpaid: Text }
pub ClaimRow is fields.Fields

fn row_for(filed: Claim) -> ClaimRow {
  ClaimRow {
    id: "{filed.loss.storm}-{filed.loss.house}",
    address: game.doors[filed.loss.house].house.address(),
    office: dollars(filed.split.office),
    backer: dollars(filed.split.backer),
    unpaid: dollars(filed.split.unpaid),
  }
}

pub view ClaimsTable(claims: [Claim]) {
  live columns = [
    column("address", "House", sortable: false),
    column("office", "You", sortable: false, width: 68, numeric: true),
    column("backer", "Backer", sortable: false, width: 68, numeric: true),
    column("unpaid", "Unpaid", sortable: false, width: 68, numeric: true),
  ]
  live table =
    data_table.table(claims.map(it => row_for(it)), row => row.id, @columns, is_paged: false)

  <data_table.Table table={@table} label="Claims" class="claims-table" cards={false}/>
}
