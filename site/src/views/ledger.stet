// The office's accounts, with a row for each finished season.
import fields
import extra/data_table { column }
import ../game
import ../rules/career { cash_history }
import ../rules/money { dollars }
import ../rules/office { Entry }
import ../rules/world { first_year }

pub data LedgerRow {
  year: Text,
  roofs: Int,
  premiums: Int,
  backup: Int,
  building: Int,
  office: Int,
  backer: Int,
  unpaid: Int,
  cash: Int,
}

pub LedgerRow is fields.Fields

fn rows_for(ledger: [Entry]) -> List<LedgerRow> {
  cash = cash_history(ledger)
  List.filled_by(ledger.size, season => {
    entry = ledger[season]
    LedgerRow {
      year: "{first_year + season}",
      roofs: entry.policies,
      premiums: entry.premiums,
      backup: entry.backup,
      building: entry.building,
      office: entry.claims.office,
      backer: entry.claims.backer,
      unpaid: entry.claims.unpaid,
      cash: cash[season],
    }
  })
}

fn cell_text(row: LedgerRow, field: Str) -> Text {
  match field {
    "year" => row.year
    "roofs" => "{row.roofs}"
    "premiums" => dollars(row.premiums)
    "backup" => dollars(row.backup)
    "building" => dollars(row.building)
    "office" => dollars(row.office)
    "backer" => dollars(row.backer)
    "unpaid" => dollars(row.unpaid)
    else => dollars(row.cash)
  }
}

pub view Ledger() {
  live columns = [
    column("year", "Year"),
    column("roofs", "Roofs", sortable: false),
    column("premiums", "Premiums", sortable: false),
    column("backup", "Backer's fee", sortable: false),
    column("building", "Building", sortable: false),
    column("office", "You paid"),
    column("backer", "Backer paid"),
    column("unpaid", "Unpaid", sortable: false),
    column("cash", "Cash", sortable: false),
  ]
  live table = data_table.table(rows_for(game.office.ledger), row => row.year, @columns)

  <div class="sheet-of-figures">
    <data_table.Table
      table={@table}
      label="Ledger"
      empty="Each season that you finish will be written here."
    >
      view cell(row, field) { {cell_text(row, field)} }
    </data_table.Table>
    <p class="hint">"Building is what went on branches and shutters."</p>
  </div>
}
