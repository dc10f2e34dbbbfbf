// The boxes that are filled in on the ruled paper: on an application, a new plan or a run.
import editing { Draft }
import time { Date }
import ../../share/dates { Dates }
import ../../share/streets { Signal }
import ../../share/timing { Change, ChangeKind, Cycle, Shares }
import ./permit_paper { Filled }

pub view ChangeFields(signal: Signal, edit change: Draft<Change>) {
  for kind in ChangeKind.all {
    <label class="box choice">
      <input type="radio" value={kind.name} checked={edit @change} aria-label={kind.label}/>
      <span><b>{kind.label}</b><small>{consequence(kind, signal)}</small></span>
    </label>
  }
  if @change.cycle.is_on() {
    <CycleFields signal={signal} cycle={edit @change.cycle}/>
  } else {
    <ShareFields signal={signal} shares={edit @change.shares}/>
  }
}

fn consequence(kind: ChangeKind, signal: Signal) -> Text {
  match kind {
    :shares => "Borrows this signal and holds its neighbors."
    :cycle => "Borrows the whole {signal.group} group."
  }
}

pub view CycleFields(signal: Signal, edit cycle: Draft<Cycle>) {
  <Filled label="Cycle on the sheet">"{signal.timing.cycle} s"</Filled>
  <Blank label="Trial cycle (60 to 150 s)" type="number" value={edit @cycle} required/>
}

pub view ShareFields(signal: Signal, edit shares: Draft<Shares>) {
  live total = [@shares.turn.text(), @shares.main.text(), @shares.cross.text()].sum(
    typed => i128(typed.to_int() else 0)
  )

  if signal.timing.shares.turn is not none {
    <Blank label="Left turn (%)" type="number" value={edit @shares.turn} required/>
  }
  <Blank label="{signal.main_street} (%)" type="number" value={edit @shares.main} required/>
  <Blank label="{signal.cross_street} (%)" type="number" value={edit @shares.cross} required/>
  <Filled label="Total"><output class.danger={@total != 100}>"{@total} of 100"</output></Filled>
}

pub view DateFields(today: Date, edit dates: Draft<Dates>) {
  <Blank label="First day" type="date" min="{today}" value={edit @dates.first} required/>
  <Blank label="Last day" type="date" min="{today}" value={edit @dates.last} required/>
  <Filled label="Length">
    if @dates.value() is some(chosen) { {chosen.day_count().with_noun("day", "days")} } else { "–" }
  </Filled>
}

pub view Blank(label: Str, ...input) {
  <div class="box blank"><label><span class="caption">{label}</span><input .../></label></div>
}
