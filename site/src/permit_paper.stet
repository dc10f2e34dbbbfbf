// The ruled paper that an application and a permit are both printed on. site/permit.css styles it.
import icons { Icon }
import ../../share/reach { Reach }
import ../../share/streets { Signal }
import ../../share/timing { Change, Timing }
import ./timing_views { CycleBar }

// An application has no number yet.
pub view Paper(title: Str, number: Int?, children: view()) {
  <div class="paper">
    <div class="letterhead">
      <span class="seal"><Icon name={icons.landmark}/></span>
      <div>
        <p>"City of Port Alder · Traffic Engineering"</p>
        <h1>{title}</h1>
      </div>
      <p class="serial">
        "Form TE-7"
        <b>
          if number is some(issued) { "No. {printed_number(issued)}" } else { "No. ____" }
        </b>
      </p>
    </div>
    children()
  </div>
}

pub fn printed_number(permit: Int) -> Text { permit.zero_pad(4) }

pub view Part(title: Str, children: view()) {
  <h2 class="part-title">{title}</h2>
  <div class="boxes">children()</div>
}

// A box that's already filled in.
pub view Filled(label: Str, is_wide: Bool = false, children: view()) {
  <div class="box" class.whole-line={is_wide}>
    <span class="caption">{label}</span>
    <div class="typed">children()</div>
  </div>
}

pub view Applicant(name: Str, signal: Signal) {
  <Part title="Borrower and location">
    <Filled label="Borrower">{name}</Filled>
    <Filled label="Signal">
      <a href="/signals/{signal.number}">"{signal.number} {signal.name()}"</a>
    </Filled>
    <Filled label="Group">{signal.group}</Filled>
  </Part>
}

pub view ReachBoxes(reach: Reach) {
  <Filled label="Signals borrowed">{signal_list(reach.borrowed)}</Filled>
  <Filled label="Signals held steady">{signal_list(reach.held)}</Filled>
}

pub fn signal_list(numbers: [Int]) -> Text {
  if numbers.is_empty() { "None" } else { numbers.map(number => "{number}").join(", ") }
}

// The sheet and each named trial, drawn to one scale. There are no trials while what's typed
// doesn't make one.
pub view Comparison(signal: Signal, sheet: Timing, trials: [(Text, Change)]) {
  live longest = max(sheet.cycle, trials.map(it => sheet.after(it.1).cycle).max() else sheet.cycle)

  <div class="box whole-line comparison">
    <span class="caption">"Sheet, {sheet.cycle} s"</span>
    <CycleBar signal={signal} timing={sheet} full_width={@longest}/>
    for (name, change) in trials key name {
      timing = sheet.after(change)
      <span class="caption">"{name}, {timing.cycle} s"</span>
      <CycleBar signal={signal} timing={timing} full_width={@longest}/>
    }
    if trials.is_empty() {
      <span class="caption">"Trial"</span>
      <p class="muted">"Its seconds of green are drawn here once the figures fit."</p>
    }
  </div>
}
