// The table of every signal, to search and sort.
import fields
import extra/data_table { DataTable }
import ../../share/reach { Use }
import ../../share/streets { Signal }
import ../../src/catalog
import ../../src/permits
import ./empty_catalog { EmptyCatalog }
import ./layout { Shell }
import ./loan_list { shares_label }
import ./usage

data Row { number: Text, name: Text, group: Text, cycle: Int, shares: Text, today: Use }

Row is fields.Fields

fn Row.new(signal: Signal, today: Use) -> Row {
  Row {
    number: "{signal.number}",
    name: signal.name(),
    group: signal.group,
    cycle: signal.timing.cycle,
    shares: shares_label(signal.timing.shares),
    today,
  }
}

const uses = Use.all.map(use => data_table.FilterOption { value: use.name, label: use.label })

const columns = [
  data_table.column("number", "Signal"),
  data_table.column("name", "Intersection", cell_class: "card-top"),
  data_table.column("group", "Group", filter: true),
  data_table.column("cycle", "Cycle (s)"),
  data_table.column("shares", "Green shares (%)", sortable: false, numeric: true),
  data_table.column("today", "Today", options: uses),
]

view CatalogScreen() at "/signals" in Shell {
  live signals = await Server.catalog.signals()
  live open = await Server.permits.open()
  live reach = usage.reach_today(@open)
  live rows = @signals.map(signal => Row(signal, @reach.use_of(signal.number)))
  live table = data_table.table(@rows, row => row.number, columns, default_sort: "number")

  <title>"Signals"</title>
  <hgroup>
    <h1>"Signals"</h1>
    <p>
      "Green shares are in running order: any left turn, the main street, then the cross street."
    </p>
  </hgroup>
  if @signals.is_empty() {
    <EmptyCatalog/>
  } else {
    <DataTable table={@table} label="Signals">
      view cell(row, field) {
        match field {
          "name" => <a class="row-link" href="/signals/{row.number}">{row.name}</a>
          "today" => <span><i class="swatch {row.today.name}"></i>{row.today.label}</span>
          else => "{@table.cell_text(row, field)}"
        }
      }
    </DataTable>
  }
}
