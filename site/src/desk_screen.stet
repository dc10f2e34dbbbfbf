// The first screen shows the city as it is today, and who has what.
import locale
import ../../share/reach { Use }
import ../../src/catalog
import ../../src/permits
import ./empty_catalog { EmptyCatalog }
import ./layout { Shell }
import ./loan_list { LoanList }
import ./street_diagram { StreetDiagram }
import ./usage

view DeskScreen() at "/" in Shell {
  live signals = await Server.catalog.signals()
  live open = await Server.permits.open()
  live reach = usage.reach_today(@open)

  <header>
    <hgroup>
      <h1>"On the street today"</h1>
      <p>"{locale.date(@open.today, :full)}. Pick a signal to read its sheet, or to borrow it."</p>
    </hgroup>
  </header>
  if @signals.is_empty() {
    <EmptyCatalog/>
  } else {
    <div class="with-side">
      <div class="stack">
        <dl class="stats">
          for use in Use.all {
            <div>
              <dt>{use.label}</dt>
              <dd>"{@signals.count(signal => @reach.use_of(signal.number) == use)}"</dd>
            </div>
          }
        </dl>
        <StreetDiagram signals={@signals} reach={@reach}/>
      </div>
      <aside class="stack">
        <LoanList
          id="mine"
          title="Your loans"
          loans={@open.loans.filter(loan => loan.is_mine)}
          empty="You have nothing booked."
        />
        <LoanList
          id="others"
          title="Colleagues' loans today"
          loans={usage.out_or_waiting(@open).filter(loan => not loan.is_mine)}
          empty="Nobody else has a signal today."
        />
      </aside>
    </div>
  }
}
