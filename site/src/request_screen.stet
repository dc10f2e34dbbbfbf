// The application for a loan. Its reach and its clashes are shown as it's filled in.
import drafts
import editing { Draft }
import router
import time { Date }
import widgets/toasts
import ../../share/dates { Dates }
import ../../share/reach { Reach }
import ../../share/streets { Signal }
import ../../share/timing { ChangeKind }
import ../../src/account
import ../../src/catalog
import ../../src/permits
import ../../src/requests { Request }
import ./availability { Verdict }
import ./form_boxes { ChangeFields, DateFields }
import ./layout { Shell }
import ./permit_paper { Applicant, Comparison, Paper, Part, ReachBoxes }
import ./street_diagram { StreetDiagram }

view RequestScreen(number: Int) at "/signals/{number}/request" in Shell {
  live signal = await Server.catalog.signal(number)
  live signals = await Server.catalog.signals()
  live open = await Server.permits.open()
  live name = await Server.account.my_name()

  <title>"Borrow signal {number}"</title>
  <Application name={@name} signal={@signal} signals={@signals} today={@open.today}/>
}

view Application(name: Str, signal: Signal, signals: [Signal], today: Date) {
  var draft = Draft<Request>.blank().preset((edit new) => {
    new.change.set(:shares(signal.timing.shares))
    new.change.cycle.set(signal.timing.cycle)
    new.dates.set(next_work_week(today))
  })

  live kind: ChangeKind = if @draft.change.cycle.is_on() { :cycle } else { :shares }
  live reach = Reach(signals, signal, @kind)
  live dates = @draft.dates.value()
  live found = Server.requests.availability(signal.number, @kind, @dates else next_work_week(today))
  live clashing: List<Int> = if @dates is none {
    []
  } else {
    (@found?.clashes else []).flat_map(clash => clash.signals)
  }

  <form
    class="with-side wide-side"
    edits={edit @draft}
    key={signal.number}
    on.submit={
      permit = await Server.requests.book(signal.number, form)
      toasts.show("Permit {permit} has been issued.", kind: :success)
      router.push("/permits/{permit}")
    }
  >
    <div class="application stack">
      <drafts.Autosave name="application"/>
      <Paper title="Application to Borrow a Signal" number={none}>
        <Applicant name={name} signal={signal}/>
        <Part title="What will change?">
          <ChangeFields signal={signal} change={edit @draft.change}/>
          <Comparison
            signal={signal}
            sheet={signal.timing}
            trials={if @draft.change.value() is some(change) { [("Trial", change)] } else { [] }}
          />
          <ReachBoxes reach={@reach}/>
        </Part>
        <Part title="Dates and purpose">
          <DateFields today={today} dates={edit @draft.dates}/>
          <div class="box whole-line">
            <label>
              <span class="caption">"Purpose"</span>
              <textarea value={edit @draft.purpose} required></textarea>
            </label>
          </div>
        </Part>
        <p class="conditions">
          "The borrower shall retime only the signals borrowed, and shall return them by the last day, stating whether the trial timing was kept."
        </p>
      </Paper>
    </div>
    <aside class="stack">
      <h2>"Reach of this request"</h2>
      <StreetDiagram
        signals={signals}
        reach={@reach}
        clashing={@clashing}
        rest_label="Not affected"
      />
      <div id="verdict" role="status">
        if @dates is none {
          <p class="alert">"Enter a first day, and a last day that isn't before it."</p>
        } else if @found.failure is some(refusal) {
          <p class="alert warning">{refusal.message}</p>
        } else if @found is some(found) {
          <Verdict found={found} on.pick={@draft.dates.set(value)}/>
        }
      </div>
      <button class="primary" disabled={not @clashing.is_empty()}>"Issue the permit"</button>
    </aside>
  </form>
}

fn next_work_week(today: Date) -> Dates { Dates.from_monday(today, weeks: 1, day_count: 5) }
