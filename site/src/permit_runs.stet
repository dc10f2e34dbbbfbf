// The parts of a permit that list its travel time runs, and take the next one.
import fields
import extra/data_table
import widgets/dialog
import widgets/toasts
import ../../share/dates { day_label }
import ../../share/measurements { Direction, Period, max_runs }
import ../../src/field_log
import ../../src/permits { Permit, RunLine }
import ./form_boxes { Blank }
import ./permit_paper { Part }

pub view Runs(permit: Permit) {
  <Part title="Field log">
    <div id="runs" class="box whole-line ruled">
      if permit.runs.size == max_runs {
        <p class="muted">"This log is full, with {max_runs} runs."</p>
      }
      if permit.runs.is_empty() {
        <p class="muted">"No runs have been logged."</p>
      } else {
        <RunTable permit={permit}/>
      }
    </div>
  </Part>
}

// Runs come in batches, so a save clears nothing but the time. After a save a field follows its
// default again, so once Day has been set, its default is `chosen_day` and no longer today.
pub view RunForm(permit: Permit, edit chosen_day: Text?) {
  var seconds = ""

  // allow(unchecked-edit): This only adds a run, and the day is just a suggestion.
  <form
    class="boxes entry-form"
    key={permit.entry.number}
    on.submit={
      number = await Server.field_log.log_run(permit.entry.number, form)
      toasts.show("Run {number} has been logged.", kind: :success)
      @seconds = ""
    }
  >
    <Blank
      label="Day"
      name="day"
      type="date"
      value={@chosen_day else "{permit.today}"}
      on.input={@chosen_day = value}
      required
    />
    <Pick label="On the street" name="plan">
      <option value="">"Sheet"</option>
      for plan in permit.plans {
        <option value={plan.letter.name}>{plan.letter.label}</option>
      }
    </Pick>
    <Pick label="Period" name="period">
      for period in Period.all { <option value={period.name}>{period.label}</option> }
    </Pick>
    <Pick label="Direction" name="direction">
      for direction in Direction.all {
        <option value={direction.name}>{direction.label}</option>
      }
    </Pick>
    <Blank
      label="Travel time (s)"
      name="seconds"
      value={edit @seconds}
      inputmode="numeric"
      autocomplete="off"
      required
    />
    <div class="box buttons"><button>"Log the run"</button></div>
  </form>
}

view Pick(label: Str, children: view(), ...select) {
  <div class="box blank">
    <label><span class="caption">{label}</span><select ...>children()</select></label>
  </div>
}

data Row { number: Int, what: Text, seconds: Int, logged: Text, struck: Text? }

Row is fields.Fields

fn Row.new(run: RunLine) -> Row {
  measured = run.measured
  timing = measured.plan?.label else "Sheet"
  Row {
    number: run.number,
    what: "{timing}, {measured.period.label}, {measured.direction.name}, {day_label(measured.day)}",
    seconds: measured.seconds,
    logged: run.logged.label(),
    struck: run.struck.map(it => it.label()),
  }
}

const columns = [
  data_table.column("number", "Run", sortable: false),
  data_table.column("what", "Measured", sortable: false, cell_class: "wrap"),
  data_table.column("seconds", "Time", sortable: false),
  data_table.actions_column("Strike", width: 72),
]

// The newest run comes first, just under the form.
view RunTable(permit: Permit) {
  live rows = permit.runs.reversed().map(run => Row(run))
  live table = data_table.table(@rows, row => "{row.number}", columns)

  fn strike(row: Row) {
    is_sure = await dialog.confirm(
      "Strike run {row.number}, of {row.seconds} s?",
      detail: "It stays on the permit, crossed out, and counts in no result. This can't be undone.",
      accept: "Strike it",
      decline: "Keep it",
      is_destructive: true,
    )
    if is_sure {
      await Server.field_log.strike(permit.entry.number, row.number)
    }
  }

  <data_table.Table table={@table} label="Runs" cards={false}>
    view cell(row, field) {
      match field {
        "what" => {
          <Written text={row.what} is_struck={row.struck is not none}/>
          <small>"Logged {row.logged}"</small>
          if row.struck is some(struck) { <small><b>"Struck {struck}"</b></small> }
        }
        "seconds" => <Written text="{row.seconds} s" is_struck={row.struck is not none}/>
        "actions" => if permit.may_strike and row.struck is none {
          <button
            class="ghost small"
            aria-label="Strike run {row.number}"
            on.click={await strike(row)}
          >
            "Strike"
          </button>
        }
        else => "{row.number}"
      }
    }
  </data_table.Table>
  if @table.page_count > 1 { <data_table.Footer table={@table}/> }
}

view Written(text: Str, is_struck: Bool) {
  if is_struck { <del>{text}</del> } else { <span class="written">{text}</span> }
}
