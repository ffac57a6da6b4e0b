// A table with a row for each witness, which ends with their window and its status.
import fields
import extra/data_table { Column }
import ../../share/hearing
import ../../share/timetable { Appearance }
import ./witness_parts { CallTime, StatusBadge, WitnessName }

data Row { id: Text, name: Text }

Row is fields.Fields

// A column whose cells the screen draws.
pub fn drawn_column(field: Str, label: Str) -> Column {
  data_table.column(field, label, has_data: false)
}

// `cell` draws the screen's own `columns`, which go before the window, and `later_columns`. There's
// no sorting, since the order is the timetable's.
pub view WitnessTable(
  appearances: List<Appearance>,
  columns: List<Column>,
  later_columns: List<Column> = [],
  label: Str,
  cell: view(Appearance, Text),
) {
  live rows = appearances.map(it => Row { id: it.witness.id, name: it.witness.profile.name })
  live all_columns = [data_table.column("name", "Witness", sortable: false, cell_class: "wrap")]
    + columns
    + [drawn_column("earliest", "Earliest call"), drawn_column("latest", "Latest call")]
    + later_columns
    + [drawn_column("status", "Status")]
  live table = data_table.table(@rows, row => row.id, @all_columns, data_table.Query {
    page_size: hearing.max_witnesses,
  })

  <data_table.Table
    table={@table}
    label={label}
    empty="The secretary hasn't listed any witnesses yet."
  >
    view cell(row, field) {
      appearance = appearances.first_where(it => it.witness.id == row.id) else return
      match field {
        "name" => <div class="order-row">
          <span class="ordinal">"{appearance.number}"</span>
          <WitnessName witness={appearance.witness}/>
        </div>
        "earliest" => <CallTime at={appearance.earliest} class="earliest"/>
        "latest" => <CallTime at={appearance.latest} class="latest"/>
        "status" => <StatusBadge status={appearance.status()}/>
        else => cell(appearance, field)
      }
    }
  </data_table.Table>
}
