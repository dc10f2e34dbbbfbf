// A permit that has been issued.
import ../../share/dates { day_label }
import ../../src/catalog
import ../../src/permits { Permit }
import ./layout { Shell }
import ./loan_list { LoanList }
import ./permit_actions { PermitActions }
import ./permit_paper { Applicant, Filled, Paper, Part }
import ./permit_plans { Plans }
import ./permit_results { Results }
import ./permit_runs { RunForm, Runs }
import ./street_diagram { StreetDiagram }

view PermitScreen(number: Int) at "/permits/{number}" in Shell {
  live permit = await Server.permits.one(number)
  live signals = await Server.catalog.signals()
  live loan = @permit.entry
  var run_day: Text? = none  // It's here to outlast the run form, which a transfer can hide.

  <title>"Permit {number}"</title>
  if @permit.may_log_run {
    <a class="button narrow-only to-log" href="#field-log">"Go to the field log"</a>
  }
  <div class="with-side wide-side">
    if @signals.first_where(it => it.number == @loan.signal) is some(signal) {
      <Paper title="Signal Timing Trial Permit" number={number}>
        <Applicant name={@loan.borrower} signal={signal}/>
        <Plans permit={@permit} signal={signal}/>
        <Part title="Dates and purpose">
          <Filled label="Dates">{@loan.dates.label()}</Filled>
          <Filled label="Length">{@loan.dates.day_count().with_noun("day", "days")}</Filled>
          <Filled label="Purpose" is_wide={true}>{@permit.purpose}</Filled>
        </Part>
        <DeskRecord permit={@permit}/>
      </Paper>
    }
    <aside class="stack">
      <h2>"Reach of this permit"</h2>
      <StreetDiagram signals={@signals} reach={@loan.reach} rest_label="Not affected"/>
      if @loan.stage is :overdue {
        <p class="alert danger">
          "This loan is past its last day. It keeps its signals until it's returned."
        </p>
      }
      if @loan.stage is :waiting {
        <p class="alert warning">
          "This trial can't start yet. An earlier loan still has some of its signals."
        </p>
        <LoanList id="ahead" title="Waiting for" loans={@permit.waits_for} empty=""/>
      }
      if @loan.stage is :lapsed {
        <p class="alert warning">
          "This loan's days went by while it waited, so it has no signals. It can be extended or canceled."
        </p>
      }
      <PermitActions permit={@permit}/>
    </aside>

    // The log is on a second page, so that on a phone it doesn't bury the buttons.
    <div id="field-log" class="paper continued">
      if @permit.may_log_run {
        <Part title="New run"><RunForm permit={@permit} chosen_day={edit @run_day}/></Part>
      }
      <Part title="Results">
        <div id="results" class="box whole-line ruled"><Results studies={@permit.results}/></div>
      </Part>
      <Runs permit={@permit}/>
    </div>
  </div>
}

view DeskRecord(permit: Permit) {
  live stage = permit.entry.stage

  <Part title="Desk record">
    <Filled label="Issued">{day_label(permit.issued)}</Filled>
    <Filled label="Booked by">{permit.booked_by}</Filled>
    if permit.sign_off is some(sign_off) {
      <Filled label={if @stage is :canceled { "Canceled" } else { "Returned" }}>
        {sign_off.signed().label()}
      </Filled>
    }
    if permit.kept_plan is some(letter) { <Filled label="Timing kept">{letter.label}</Filled> }
    <div class="box"><strong class="stamp {@stage.name}">{@stage.label}</strong></div>
    if not permit.transfers.is_empty() {
      <Filled label="Transfers" is_wide={true}>
        <ol id="transfers">
          for at, transfer in permit.transfers key at {
            <li>"From {transfer.from} to {transfer.to}, on {transfer.made.label()}"</li>
          }
        </ol>
      </Filled>
    }
    if permit.sign_off?.findings is some(findings) and not findings.is_blank() {
      <Filled label="Findings" is_wide={true}>{findings}</Filled>
    }
  </Part>
}
