// Every permit that the desk has issued.
import fields
import time { Date }
import extra/data_table { DataTable, Query }
import ../../share/stages { Stage }
import ../../share/streets { Signal }
import ../../src/catalog
import ../../src/permits { Entry }
import ./layout { Shell }
import ./loan_list { StageBadge, change_label }
import ./permit_paper { printed_number }

data Row {
  number: Int,
  place: Text,
  trial: Text,
  borrower: Text,
  first_day: Date,
  dates: Text,
  stage: Stage,
  unseen_words: Text,  // The table searches these too, but doesn't show them.
}

Row is fields.Fields

fn Row.new(loan: Entry, unseen_words: Str = "") -> Row {
  Row {
    number: loan.number,
    place: loan.place,
    trial: change_label(loan.change),
    borrower: loan.borrower,
    first_day: loan.dates.first,
    dates: loan.dates.label(),
    stage: loan.stage,
    unseen_words,
  }
}

// The table lists a row if each of the search's words is in some part of its text, so it would find
// 202 in the year 2027. Here a signal's number or a permit's printed one only counts if it's whole.
type Search =
  | for_signal(Int)                        // It's just a signal's number.
  | for_words(permit_numbers: List<Text>)  // It's any other, which may have words such as "0002".

fn Search.new(words: [Text], signals: [Signal]) -> Search {
  if signals.first_where(it => words == ["{it.number}"]) is some(signal) {
    return :for_signal(signal.number)
  }

  Search.for_words(permit_numbers: words.filter(word => is_printed_number(word)))
}

fn is_printed_number(word: Str) -> Bool {
  word.to_int() is some(number) and printed_number(number) == word
}

// Returns none if the loan is left out, whatever its text. The table goes on to search the rest by
// itself. So a row that matches by a number that it doesn't show is given the search's own words as
// `unseen_words`, where the table will find them.
fn Search.row_for(self, loan: Entry) -> Row? {
  match self {
    :for_signal(number) if loan.reach.borrowed.has(number) or loan.number == number =>
      Row(loan, unseen_words: "{number}")
    :for_signal(_) => none
    :for_words(permit_numbers) => {
      own = printed_number(loan.number)
      if permit_numbers.has(own) { Row(loan, unseen_words: "No. {own}") } else { Row(loan) }
    }
  }
}

const stage_options =
  Stage.all.map(stage => data_table.FilterOption { value: stage.name, label: stage.label })

const columns = [
  data_table.column("number", "No.", width: 72, also_shows: ["unseen_words"]),
  data_table.column("place", "Location", cell_class: "card-top"),
  data_table.column("trial", "Trial"),
  data_table.column("borrower", "Borrower", filter: true),
  data_table.column("first_day", "Dates", also_shows: ["dates"]),
  data_table.column("stage", "Status", options: stage_options),
]

view RegisterScreen() at "/permits" in Shell {
  live open = await Server.permits.open()
  live ended = await Server.permits.ended()
  live signals = await Server.catalog.signals()
  var query = Query {}
  live search = Search(@query.search_words(), @signals)
  live rows = (@open.loans + @ended).filter_map(loan => @search.row_for(loan))
  live table = data_table.table(
    @rows,
    row => "{row.number}",
    columns,
    @query,
    default_sort: "-number",
    on.query: @query = value,
  )

  <title>"Permits"</title>
  <hgroup>
    <h1>"Permits"</h1>
    <p>"Every loan that the desk has issued, and how it ended."</p>
  </hgroup>
  <DataTable
    table={@table}
    label="Permits"
    empty="No permit has been issued yet. To ask for one, open a signal's sheet."
  >
    view cell(row, field) {
      match field {
        "place" => <a class="row-link" href="/permits/{row.number}">{row.place}</a>
        "first_day" => "{row.dates}"
        "stage" => <StageBadge stage={row.stage}/>
        else => "{@table.cell_text(row, field)}"
      }
    }
  </DataTable>
}
