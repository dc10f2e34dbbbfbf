// One signal's timing sheet, with the loans that touch it.
import ../../share/streets { Signal }
import ../../src/catalog
import ../../src/permits
import ./layout { Shell }
import ./loan_list { LoanList }
import ./street_diagram { StreetDiagram }
import ./timing_views { CycleBar, PhaseTable }
import ./usage

view SheetScreen(number: Int) at "/signals/{number}" in Shell {
  live signal = await Server.catalog.signal(number)
  live signals = await Server.catalog.signals()
  live open = await Server.permits.open()
  live past_trials = await Server.permits.past_trials(number)

  <title>"Signal {number}"</title>
  <header>
    <hgroup>
      <h1>{@signal.name()}</h1>
      <p>"Timing sheet for signal {number}, in the {@signal.group} group"</p>
    </hgroup>
    <a class="button primary" href="/signals/{number}/request">"Borrow this signal"</a>
  </header>
  <div class="with-side wide-side">
    <div class="stack">
      <Figures signal={@signal}/>
      <CycleBar signal={@signal} timing={@signal.timing} full_width={@signal.timing.cycle}/>
      <PhaseTable signal={@signal}/>
      <LoanList
        id="past"
        title="Latest trials here"
        loans={@past_trials}
        empty="No trial has been returned yet."
      />
    </div>
    <aside class="stack">
      <h2>"Today"</h2>
      <StreetDiagram signals={@signals} reach={usage.reach_today(@open)} origin={number}/>
      <LoanList
        id="borrowing"
        title="Loans that borrow it"
        loans={@open.loans.filter(loan => loan.reach.borrowed.has(number))}
        empty="None is booked."
      />
      <LoanList
        id="holding"
        title="Loans that hold it steady"
        loans={@open.loans.filter(loan => loan.reach.held.has(number))}
        empty="None is booked."
      />
    </aside>
  </div>
}

view Figures(signal: Signal) {
  <dl class="stats">
    <div><dt>"Cycle length"</dt><dd>"{signal.timing.cycle} s"</dd></div>
    <div><dt>"Offset"</dt><dd>"{signal.timing.cycle * signal.offset / 100} s"</dd></div>
    <div>
      <dt>"Last revised"</dt>
      <dd>
        if signal.revised_under is some(permit) {
          <a href="/permits/{permit}">"Permit {permit}"</a>
        } else {
          "Never"
        }
      </dd>
    </div>
  </dl>
}
