// The part of a permit that draws its plans, and takes the next one.
import editing { Draft }
import widgets/toasts
import ../../share/streets { Signal }
import ../../share/timing { Change, Timing }
import ../../src/field_log
import ../../src/permits { Entry, Permit, PlanLine }
import ./form_boxes { CycleFields, ShareFields }
import ./loan_list { shares_label }
import ./permit_paper { Comparison, Filled, Part, ReachBoxes }

pub view Plans(permit: Permit, signal: Signal) {
  live loan = permit.entry
  var is_adding = false

  <Part title="What changes">
    for plan in permit.plans { <PlanBoxes plan={plan} sheet={@loan.sheet}/> }
    <ReachBoxes reach={@loan.reach}/>
    <Comparison
      signal={signal}
      sheet={@loan.sheet}
      trials={permit.plans.map(plan => ("{plan.letter.label}", plan.change))}
    />
    if @is_adding {
      <PlanForm loan={@loan} signal={signal} on.close={@is_adding = false}/>
    } else if permit.may_add_plan {
      <div class="entry-form">
        <div class="box buttons"><button on.click={@is_adding = true}>"Add a plan"</button></div>
      </div>
    }
  </Part>
}

view PlanBoxes(plan: PlanLine, sheet: Timing) {
  <div class="boxes whole-line plan">
    match plan.change {
      :shares(shares) => <Filled label="{plan.letter.label}: green shares (%)">
        "{shares_label(sheet.shares)} → {shares_label(shares)}"
      </Filled>
      :cycle(cycle) => <Filled label="{plan.letter.label}: cycle length">
        "{sheet.cycle} s → {cycle} s"
      </Filled>
    }
    <Filled label={if plan.letter is :a { "Booked" } else { "Added" }}>
      {plan.added.label()}
    </Filled>
  </div>
}

// It starts from the newest plan, since the next is usually a small step from that.
view PlanForm(loan: Entry, signal: Signal, on.close) {
  var draft = Draft<Change>.blank().preset((edit new) => new.set(loan.change))

  <form
    class="boxes entry-form"
    edits={edit @draft}
    key={loan.number}
    on.submit={
      letter = await Server.field_log.add_plan(loan.number, form)
      toasts.show("{letter.label} has been added.", kind: :success)
      await on.close()
    }
  >
    match loan.change.kind() {
      :shares => <ShareFields signal={signal} shares={edit @draft.shares}/>
      :cycle => <CycleFields signal={signal} cycle={edit @draft.cycle}/>
    }
    <div class="box buttons">
      <button type="button" on.click={on.close()}>"Close"</button>
      <button>"Add the plan"</button>
    </div>
  </form>
}
