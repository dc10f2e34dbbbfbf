// What a borrower or a supervisor can do with an open permit.
import calls
import drafts
import editing { Draft }
import text_search
import time { Date }
import widgets/combobox
import widgets/dialog
import widgets/toasts
import ../../share/dates { day_label }
import ../../share/plans { Letter }
import ../../share/terms { Review, Terms }
import ../../src/counter { Findings }
import ../../src/permits { Entry, Permit, PlanLine }
import ../../src/results { Study }
import ./layout { Field }
import ./loan_list { change_label }
import ./permit_paper { signal_list }
import ./permit_results { Results }

type Question = how_it_went | until_when | to_whom

data Report { kept: Letter?, findings: Findings }

pub view PermitActions(permit: Permit) {
  live loan = permit.entry
  live terms = Terms(@loan.number, @loan.dates, permit.transfers)
  live decision = calls.deciding_on(@terms)
  live review = calls.deciding_on(Review(@terms, permit.log_entries))
  var asking: Question? = none

  fn finish(news: Str) {
    @asking = none
    toasts.show(news, kind: :success)
  }

  fn cancel() {
    is_sure = await dialog.confirm(
      "Cancel permit {@loan.number}?",
      detail: "Its signals are freed at once, so they have to be running as their sheets say.",
      accept: "Cancel it",
      decline: "Keep it",
      is_destructive: true,
    )
    if not is_sure { return }
    await Server.counter.cancel(@decision.seen)
    finish("The loan has been canceled.")
  }

  <div id="actions" class="row">
    if permit.may_return {
      <button class="primary" on.click={@asking = :how_it_went}>"Return the loan"</button>
    }
    if permit.may_extend { <button on.click={@asking = :until_when}>"Extend"</button> }
    if permit.may_transfer { <button on.click={@asking = :to_whom}>"Transfer"</button> }
    if permit.may_cancel {
      <button on.click={await cancel()}>"Cancel the loan"</button>
    }
  </div>
  if @asking is some(:how_it_went) {
    <ReturnDialog
      loan={@loan}
      plans={permit.plans}
      results={permit.results}
      on.close={@asking = none}
      on.report={await Server.counter.give_back(@review.seen, value.kept, value.findings)}
      on.saved={finish("The loan has been returned.")}
    />
  } else if @asking is some(:until_when) {
    <ExtendDialog
      loan={@loan}
      on.close={@asking = none}
      on.extend={
        await Server.counter.extend(@decision.seen, value.last)
        finish("The loan has been extended.")
      }
    />
  } else if @asking is some(:to_whom) {
    <TransferDialog
      loan={@loan}
      on.close={@asking = none}
      on.transfer={
        await Server.counter.transfer(@decision.seen, value.to_id)
        finish("The loan has been transferred.")
      }
    />
  }
}

view ReturnDialog(
  loan: Entry,
  plans: [PlanLine],
  results: [Study],
  on.report: Report,
  on.saved,
  on.close,
) {
  var draft = Draft<Findings>.blank()

  fn report(kept: Letter?, findings: Findings) { await on.report(Report { kept, findings }) }

  <dialog.Dialog aria-label="Return permit {loan.number}" on.close={on.close()}>
    <form
      edits={edit @draft}
      key={loan.number}
      on.submit={
        await report(form)
        form.reset()
        await on.saved()
      }
    >
      <h2>"Return permit {loan.number}"</h2>
      <Results studies={results}/>
      <fieldset name="kept">
        <legend>"Which plan was kept?"</legend>
        <small class="muted">
          "It becomes the timing on file for {signal_list(loan.reach.borrowed)}."
        </small>
        for plan in plans {
          <label>
            <input type="radio" name="kept" value={plan.letter.name} required/>
            "{plan.letter.label}: {change_label(plan.change)}"
          </label>
        }
        <label>
          <input type="radio" name="kept" value="" required/>
          "Not kept. The old timing has been restored."
        </label>
      </fieldset>
      <label>"Findings (optional)" <textarea value={edit @draft}></textarea></label>
      <drafts.Autosave name="findings"/>
      <footer>
        <button type="button" on.click={on.close()}>"Close"</button>
        <button class="primary">"Record the return"</button>
      </footer>
    </form>
  </dialog.Dialog>
}

data Extension { last: Date }

view ExtendDialog(loan: Entry, on.extend: Extension, on.close) {
  <dialog.Dialog aria-label="Extend permit {loan.number}" on.close={on.close()}>
    <form on.submit={await on.extend(form)}>
      <h2>"Extend permit {loan.number}"</h2>
      <p class="muted">"Its last day is now {day_label(loan.dates.last)}."</p>
      <Field label="New last day" name="last" type="date" required/>
      <footer>
        <button type="button" on.click={on.close()}>"Close"</button>
        <button class="primary">"Extend the loan"</button>
      </footer>
    </form>
  </dialog.Dialog>
}

data Handover { to_id: Text }

view TransferDialog(loan: Entry, on.transfer: Handover, on.close) {
  var typed = ""
  live colleagues = Server.permits.colleagues(loan.number)
  live options = @colleagues.map(everyone => {
    everyone
      .filter(it => text_search.contains(it.name, @typed))
      .map(it => combobox.Option { value: it.id, label: it.name })
  })

  <dialog.Dialog aria-label="Transfer permit {loan.number}" on.close={on.close()}>
    // allow(unchecked-edit): the field starts blank, and the call takes a Seen of the loan.
    <form on.submit={await on.transfer(form)}>
      <h2>"Transfer permit {loan.number}"</h2>
      <p class="muted">
        "Its borrower is now {loan.borrower}. Whoever you choose takes it over at once."
      </p>
      <div>
        <label>
          "New borrower"
          <combobox.SearchableSelect
            name="to_id"
            options={@options}
            no_options="No colleague to choose."
            not_an_option="Choose a colleague from the list."
            on.search={@typed = value}
            required
          />
        </label>
      </div>
      <footer>
        <button type="button" on.click={on.close()}>"Close"</button>
        <button class="primary">"Transfer the loan"</button>
      </footer>
    </form>
  </dialog.Dialog>
}
