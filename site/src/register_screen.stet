// Every permit that the desk has issued.
import fields
import time { Date }
import extra/data_table { DataTable }
import ../../share/stages { Stage }
import ../../src/permits { Entry }
import ./layout { Shell }
import ./loan_list { StageBadge, change_label }

data Row {
  number: Int,
  place: Text,
  trial: Text,
  borrower: Text,
  first_day: Date,
  dates: Text,
  stage: Stage,
}

Row is fields.Fields

fn Row.new(loan: Entry) -> Row {
  Row {
    number: loan.number,
    place: loan.place,
    trial: change_label(loan.change),
    borrower: loan.borrower,
    first_day: loan.dates.first,
    dates: loan.dates.label(),
    stage: loan.stage,
  }
}

const stage_options =
  Stage.all.map(stage => data_table.FilterOption { value: stage.name, label: stage.label })

const columns = [
  data_table.column("number", "No.", width: 72),
  data_table.column("place", "Location", cell_class: "card-top"),
  data_table.column("trial", "Trial"),
  data_table.column("borrower", "Borrower", filter: true),
  data_table.column("first_day", "Dates", also_shows: ["dates"]),
  data_table.column("stage", "Status", options: stage_options),
]

view RegisterScreen() at "/permits" in Shell {
  live open = await Server.permits.open()
  live ended = await Server.permits.ended()
  live rows = (@open.loans + @ended).map(loan => Row(loan))
  live table = data_table.table(@rows, row => "{row.number}", columns, default_sort: "-number")

  <title>"Permits"</title>
  <hgroup>
    <h1>"Permits"</h1>
    <p>"Every loan that the desk has issued, and how it ended."</p>
  </hgroup>
  <DataTable
    table={@table}
    label="Permits"
    empty="No permit has been issued yet. To ask for one, open a signal's sheet."
  >
    view cell(row, field) {
      match field {
        "place" => <a class="row-link" href="/permits/{row.number}">{row.place}</a>
        "first_day" => "{row.dates}"
        "stage" => <StageBadge stage={row.stage}/>
        else => "{@table.cell_text(row, field)}"
      }
    }
  </DataTable>
}
