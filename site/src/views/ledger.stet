import fields
import extra/data_table
import ../rules/calendar { season_of, year_of }
import ../state/game

pub data Line { day: Size, takings: Int, costs: Int, profit: Int }

pub Line is fields.Fields

pub view Ledger() {
  live lines = game.bakery.ledger.map(it => Line {
    day: it.day,
    takings: it.takings,
    costs: it.costs,
    profit: it.takings - it.costs,
  })

  live columns = [
    data_table.column("day", "Market day"),
    data_table.column("takings", "Takings"),
    data_table.column("costs", "Fuel and groceries"),
    data_table.column("profit", "Profit"),
  ]
  live table =
    data_table.table(@lines, line => "{line.day}", @columns, default_sort: "-day", is_paged: false)

  <div class="sheet ledger">
    <data_table.Table
      table={@table}
      label="Ledger"
      empty="Nothing has been baked yet."
      style.max-height="420px"
    >
      view cell(line, field) {
        match field {
          "day" => "{season_of(line.day).label}, year {year_of(line.day)}"
          else => "{@table.cell_text(line, field)}"
        }
      }
    </data_table.Table>
  </div>
}
