// Every permit that the desk has issued.
import fields
import time { Date }
import extra/data_table { DataTable, Query }
import ../../share/stages { Stage }
import ../../share/streets { Signal }
import ../../src/catalog
import ../../src/permits { Entry }
import ./layout { Shell }
import ./loan_list { StageBadge, change_label }
import ./permit_paper { printed_number }

data Row {
  number: Int,
  place: Text,
  trial: Text,
  borrower: Text,
  first_day: Date,
  dates: Text,
  stage: Stage,
  found_as: Text,  // Words that it doesn't show, but that the current search should find it by.
}

Row is fields.Fields

fn Row.new(loan: Entry, found_as: Str = "") -> Row {
  Row {
    number: loan.number,
    place: loan.place,
    trial: change_label(loan.change),
    borrower: loan.borrower,
    first_day: loan.dates.first,
    dates: loan.dates.label(),
    stage: loan.stage,
    found_as,
  }
}

// The table finds a word in any part of a row's text, so it would find 202 in the year 2027. Here a
// signal's number or a permit's printed one only counts if it's whole.
type Lookup = signal(Int) | printed(List<Text>)

fn Lookup.new(words: [Text], signals: [Signal]) -> Lookup {
  if signals.first_where(it => words == ["{it.number}"]) is some(signal) {
    return :signal(signal.number)
  }

  Lookup.printed(
    words.filter(word => word.to_int() is some(number) and printed_number(number) == word)
  )
}

// Returns none if the loan is left out, whatever its text.
fn Lookup.row_for(self, loan: Entry) -> Row? {
  match self {
    :signal(number) if loan.reach.borrowed.has(number) or loan.number == number =>
      Row(loan, found_as: "{number}")
    :signal(_) => none
    :printed(numbers) => {
      own = printed_number(loan.number)
      if numbers.has(own) { Row(loan, found_as: "No. {own}") } else { Row(loan) }
    }
  }
}

const stage_options =
  Stage.all.map(stage => data_table.FilterOption { value: stage.name, label: stage.label })

const columns = [
  data_table.column("number", "No.", width: 72, also_shows: ["found_as"]),
  data_table.column("place", "Location", cell_class: "card-top"),
  data_table.column("trial", "Trial"),
  data_table.column("borrower", "Borrower", filter: true),
  data_table.column("first_day", "Dates", also_shows: ["dates"]),
  data_table.column("stage", "Status", options: stage_options),
]

view RegisterScreen() at "/permits" in Shell {
  live open = await Server.permits.open()
  live ended = await Server.permits.ended()
  live signals = await Server.catalog.signals()
  var query = Query {}
  live lookup = Lookup(@query.search_words(), @signals)
  live rows = (@open.loans + @ended).filter_map(loan => @lookup.row_for(loan))
  live table = data_table.table(
    @rows,
    row => "{row.number}",
    columns,
    @query,
    default_sort: "-number",
    on.query: @query = value,
  )

  <title>"Permits"</title>
  <hgroup>
    <h1>"Permits"</h1>
    <p>"Every loan that the desk has issued, and how it ended."</p>
  </hgroup>
  <DataTable
    table={@table}
    label="Permits"
    empty="No permit has been issued yet. To ask for one, open a signal's sheet."
  >
    view cell(row, field) {
      match field {
        "place" => <a class="row-link" href="/permits/{row.number}">{row.place}</a>
        "first_day" => "{row.dates}"
        "stage" => <StageBadge stage={row.stage}/>
        else => "{@table.cell_text(row, field)}"
      }
    }
  </DataTable>
}
