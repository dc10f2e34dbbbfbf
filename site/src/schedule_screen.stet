// Four weeks of loans, with a line for each signal, to find a gap in.
import icons { Icon }
import locale
import time { Date }
import ../../share/dates { Dates, days_from }
import ../../share/streets { Signal }
import ../../src/catalog
import ../../src/permits { Entry }
import ./empty_catalog { EmptyCatalog }
import ./layout { Shell }

// No loan reaches further ahead than this many weeks.
const last_week = 56

type Week = Int where 0 <= it <= last_week

view ScheduleScreen(edit week: Week = 0) at "/schedule" in Shell {
  live signals = await Server.catalog.signals()
  live open = await Server.permits.open()
  live shown = Dates.from_monday(@open.today, weeks: @week, day_count: 28)

  <title>"Schedule"</title>
  <header>
    <hgroup><h1>"Schedule"</h1><p>{@shown.label()}</p></hgroup>
    <div class="row">
      <button
        class="icon"
        aria-label="Earlier"
        disabled={@week == 0}
        on.click={@week = max(@week - 2, 0)}
      >
        <Icon name={icons.chevron_left}/>
      </button>
      <button
        class="icon"
        aria-label="Later"
        disabled={@week == last_week}
        on.click={@week = min(@week + 2, last_week)}
      >
        <Icon name={icons.chevron_right}/>
      </button>
    </div>
  </header>
  if @signals.is_empty() {
    <EmptyCatalog/>
  } else {
    <Key/>
    <div class="schedule">
      for group in Set.of(@signals.map(signal => signal.group)) {
        <GroupHeading group={group} shown={@shown} today={@open.today}/>
        for signal in @signals if signal.group == group {
          <SignalLine signal={signal} loans={@open.loans} shown={@shown} today={@open.today}/>
        }
      }
    </div>
  }
}

view Key() {
  <div class="row">
    <span class="bar borrowed">"Borrowed"</span>
    <span class="bar held">"Held"</span>
    <span class="bar free overdue">"Overdue"</span>
    <span class="bar free waiting">"Waiting to start"</span>
  </div>
}

view GroupHeading(group: Str, shown: Dates, today: Date) {
  <div class="line heading">
    <h2>{group} <span class="wide-only">" group"</span></h2>
    <div class="days">
      for day in shown.first.through(shown.last) key day.day_number() {
        <time datetime="{day}" aria-current={if day == today { "date" }}>
          if day.day == 1 { <b>{locale.date(day, :short_month)}</b> } else { "{day.day}" }
        </time>
      }
    </div>
  </div>
}

// Holds that overlap stack up, since the grid gives each a row with room for it.
view SignalLine(signal: Signal, loans: [Entry], shown: Dates, today: Date) {
  <div class="line" id="line-{signal.number}">
    <a href="/signals/{signal.number}">
      <b>"{signal.number}"</b> <span class="wide-only">" {signal.name()}"</span>
    </a>
    <div class="days track">
      for loan in loans if loan.reach.has(signal.number) and loan.stage is not :lapsed {
        visible = loan.dates.stretched_to(today).within(shown) else continue
        use = loan.reach.use_of(signal.number)
        summary = "{use.label} by {loan.borrower}, {loan.dates.label()} ({loan.stage.name})"
        <a
          class="bar {use.name} {loan.stage.name}"
          href="/permits/{loan.number}"
          style.grid-column-start="{days_from(shown.first, visible.first) + 1}"
          style.grid-column-end="{days_from(shown.first, visible.last) + 2}"
          aria-label={summary}
          data-tip={summary}
        >
          {loan.borrower}
        </a>
      }
    </div>
  </div>
}
