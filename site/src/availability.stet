// Whether an application's dates are clear, and if not, who is in the way.
import ../../share/dates { Dates }
import ../../src/clashes { Clash }
import ../../src/requests { Availability }
import ./permit_paper { signal_list }

pub view Verdict(found: Availability, on.pick: Dates) {
  if found.clashes.is_empty() and found.overdue.is_empty() {
    <p class="alert success">"These dates are clear. Nobody is in the way."</p>
  } else if found.clashes.is_empty() {
    late = found.overdue.map(loan => "permit {loan.permit} ({loan.borrower})").join(" and ")
    <p class="alert warning">
      "You can book these dates, but you can't start before the desk gets back {late}."
    </p>
  } else {
    <div class="clashes stack">
      <h3>"{found.clashes.size.with_noun("loan is", "loans are")} in the way"</h3>
      for clash in found.clashes { <InTheWay clash={clash}/> }
      if found.first_clear is some(dates) {
        <div class="row">
          <p>"First clear dates: " <b>{dates.label()}</b></p>
          <button type="button" class="small end" on.click={on.pick(dates)}>"Use them"</button>
        </div>
      } else {
        <p>"No later dates are clear within a year."</p>
      }
    </div>
  }
}

view InTheWay(clash: Clash) {
  <p>
    <span class="who"><b>{clash.borrower}</b> " has {signal_list(clash.signals)}"</span>
    <small>
      <a href="/permits/{clash.permit}">"Permit {clash.permit}"</a>
      " · {clash.dates.label()}"
      if clash.is_overdue { " · not yet returned" }
    </small>
  </p>
}
