// What a permit's runs add up to, as it's shown on the permit and to whoever returns it.
import fields
import extra/data_table
import ../../src/results { Effect, Study }

pub view Results(studies: [Study]) {
  if studies.is_empty() { <p class="muted">"There are no runs to compare."</p> }
  for study in studies key (study.period, study.direction) { <StudyTable study={study}/> }
}

data Row { timing: Text, runs: Int, mean: Text, change: Text = "" }

Row is fields.Fields

fn rows_of(study: Study) -> List<Row> {
  sheet = Row {
    timing: "Sheet",
    runs: study.sheet_runs,
    mean: study.sheet_mean.map(it => "{it} s") else "–",
  }

  [sheet] + study.plans.map(plan => Row {
    timing: plan.letter.label,
    runs: plan.runs,
    mean: "{plan.mean} s",
    change: effect_label(plan.effect),
  })
}

fn effect_label(effect: Effect) -> Text {
  match effect {
    :too_few_runs => "Too few runs"
    :no_change => "No change"
    :faster(gap) => "{gap.seconds} s and {gap.percent}% faster"
    :slower(gap) => "{gap.seconds} s and {gap.percent}% slower"
  }
}

table tone(effect: Effect?) -> Literal {
  some(:faster(_)) => "success"
  some(:slower(_)) => "danger"
  else             => "muted"
}

const columns = [
  data_table.column("timing", "Timing", sortable: false),
  data_table.column("runs", "Runs", sortable: false),
  data_table.column("mean", "Mean", sortable: false, numeric: true),
  data_table.column("change", "Change", sortable: false, numeric: true, cell_class: "wrap"),
]

view StudyTable(study: Study) {
  live title = "{study.period.label}, {study.direction.name}"
  live table = data_table.table(rows_of(study), row => row.timing, columns)

  <div class="study">
    <h3 class="caption">{@title}</h3>
    <data_table.Table table={@table} label={@title} cards={false}>
      view cell(row, field) {
        if field == "change" {
          plan = study.plans.first_where(it => it.letter.label == row.timing)
          <span class={tone(plan?.effect)}>{row.change}</span>
        } else {
          "{@table.cell_text(row, field)}"
        }
      }
    </data_table.Table>
  </div>
}
