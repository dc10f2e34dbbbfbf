// How a loan is summed up, wherever it's listed.
import ../../share/stages { Stage }
import ../../share/timing { Change, Shares }
import ../../src/permits { Entry }

pub view LoanList(title: Str, loans: [Entry], empty: Str, ...div) {
  <div class="loan-list" ...>
    <h2>{title}</h2>
    <ul class="list">
      if loans.is_empty() { <li class="muted">{empty}</li> }
      for loan in loans {
        <li>
          <div>
            <a href="/permits/{loan.number}">{loan.place}</a>
            <small>{change_label(loan.change)}</small>
            <small>"{loan.borrower} · {loan.dates.label()}"</small>
          </div>
          <StageBadge stage={loan.stage}/>
        </li>
      }
    </ul>
  </div>
}

pub view StageBadge(stage: Stage) { <span class="badge {tone(stage)}">{stage.label}</span> }

table tone(stage: Stage) -> Literal {
  :running or :kept   => "success"
  :waiting or :lapsed => "warning"
  :overdue            => "danger"
  else                => ""
}

pub fn change_label(change: Change) -> Text {
  match change {
    :shares(shares) => "Green shares to {shares_label(shares)}"
    :cycle(cycle) => "Cycle to {cycle} s"
  }
}

// The shares are in the order that their phases run.
pub fn shares_label(shares: Shares) -> Text {
  turn: Text = if shares.turn is some(share) { "{share} / " } else { "" }
  "{turn}{shares.main} / {shares.cross}"
}
