// Takes the same steps on the server and in a paper ledger, and compares them after each one.
import calls { ExportCall, Seen }
import random
import server/scenarios { TestClient, wait }
import ../share/dates { Dates, in_march, march }
import ../share/plans { Letter }
import ../share/signatures { SignOff, Signed }
import ../share/stages { Stage }
import ../share/terms { Review, Terms }
import ../share/timing { Change, Shares }
import ./catalog
import ./clashes { Clash }
import ./counter
import ./field_log
import ./helpers/accounts { id_of, joined, signed_in }
import ./helpers/desk_calls { borrow }
import ./helpers/samples { shares }
import ./helpers/scenes { pick, play_in_city }
import ./paper_ledger { Card, Initials, Ledger, Obstacle, Person, Place, Refusal, Sheet, Timed }
import ./permits { Entry, Permit, TransferLine }
import ./requests

// With so few, someone soon asks for a timing that has already been kept.
table Trial   | change: Change {
  even_shares | :shares(Shares { main: 50, cross: 50 })
  more_main   | :shares(Shares { main: 70, cross: 30 })
  more_cross  | :shares(Shares { main: 30, cross: 70 })
  long_cycle  | :cycle(150)
  short_cycle | :cycle(70)
}

type Few = Int where 0 <= it <= 2
data Ask { person: Person, place: Place, trial: Trial, days_ahead: Few, extra_days: Few }

// A visit to the counter. `last_issued` is the only permit that may have ended.
type Which = oldest_open | middle_open | newest_open | last_issued
type Who = borrower | supervisor | colleague

type Errand =
  | keep
  | restore
  | cancel
  | add_no_days
  | add_a_day
  | add_three_days
  | to_28_days
  | to_29_days

data Visit { which: Which, who: Who, errand: Errand }

// Work on a loan's log. `unwritten` is the plan after its newest.
type Choice = booked | middle | newest | unwritten
type When = before_first | first | yesterday | today | tomorrow
type Chore = add(Trial) | add_five | time(Choice?, When) | strike_newest | strike_all | keep(Choice)
data Fieldwork { which: Which, who: Who, chore: Chore }

data Transfer { which: Which, who: Who, to: Person }

type Step = ask(Ask) | visit(Visit) | work(Fieldwork) | transfer(Transfer) | next_day
type Steps = List<Step> where it.size <= 54

type Desk {
  ledger: Ledger,
  clients: List<TestClient>,  // by Person
  refusals_seen: Set<Refusal> = Set(),
  stages_seen: Set<Stage> = Set(),
}

fn Desk.new() -> Desk {
  clients = Person.all.map(it => if it is :admin { signed_in(it.name) } else { joined(it.name) })
  loaded = clients[0].send(Server.catalog.signals())
  sheets = Map.of(loaded, it => (it.number, Sheet { timing: it.timing }))
  Desk { ledger: Ledger { sheets }, clients }
}

fn Desk.send<T: Owned>(self, person: Person, call: ExportCall<T>) -> T {
  @clients[Int(person)].send(call)
}

// ## Steps

fn Desk.play(edit self, steps: [Step]) {
  for step in steps {
    match step {
      :ask(ask) => @ask(ask)
      :visit(visit) => @visit(visit)
      :work(work) => @work(work)
      :transfer(transfer) => @transfer(transfer)
      :next_day => @next_day()
    }

    @ledger.hand_out_signals()
    if step is :next_day | :transfer(_) { @compare_days_out() }
    @compare_open_loans()
    @compare_sheets()
  }

  @compare_register()
}

fn Desk.ask(edit self, ask: Ask) {
  first = @ledger.today + ask.days_ahead
  card = Card {
    permit: @ledger.cards.size + 1,
    person: ask.person,
    booker: ask.person,
    place: ask.place,
    change: ask.trial.change,
    first,
    last: first + ask.extra_days,
    issued: @ledger.today,
  }

  call = borrow(card.place.number, card.first, card.last, card.change)
  obstacles = @ledger.obstacles_to_booking(card)
  clear = @ledger.put_off_until_clear(card)
  @compare_availability(card, obstacles, clear)

  refusal = @ledger.book(card)
  why = "{@in_words(obstacles)} The first clear dates are {dates_of(clear).label()}."
  if @answer(card.person, call, refusal, why) is some(permit) { expect permit == card.permit }
}

fn Desk.find(self, which: Which, who: Who) -> (Card, Person)? {
  open = @ledger.open_cards()
  found: Card? = match which {
    :oldest_open => open.first()
    :middle_open => open.get(open.size / 2)
    :newest_open => open.last()
    :last_issued => @ledger.cards.last()
  }

  card = try found
  person: Person = match who {
    :borrower => card.person
    :supervisor => :admin
    :colleague => if card.person is :ann { :bo } else { :ann }
  }

  (card, person)
}

fn Desk.visit(edit self, visit: Visit) {
  (card, person) = @find(visit.which, visit.who) else return
  @compare_permit(card, person)
  match visit.errand {
    :keep => @give_back(card, person, 0)
    :restore => @give_back(card, person, none)
    :cancel => @cancel(card, person)
    :add_no_days => @extend(card, person, card.last)
    :add_a_day => @extend(card, person, card.last + 1)
    :add_three_days => @extend(card, person, card.last + 3)
    :to_28_days => @extend(card, person, card.first + 27)
    :to_29_days => @extend(card, person, card.first + 28)
  }
}

fn Desk.work(edit self, work: Fieldwork) {
  (card, person) = @find(work.which, work.who) else return
  @compare_permit(card, person)
  match work.chore {
    :add(trial) => @add_plan(card, person, trial.change)
    :add_five => for step in 41..=45 {
      change: Change = if card.change is :cycle(_) { :cycle(3 * step) } else { shares(step) }
      @add_plan(@ledger.card(card.permit), person, change)
    }
    :time(choice, when) =>
      @log_run(card, person, choice.map(it => plan_at(card, it)), @day_at(card, when))
    :strike_newest => if not card.runs.is_empty() { @strike(card, person, card.runs.size - 1) }
    :strike_all => for at in 0..card.runs.size { @strike(card, person, at) }
    :keep(choice) => @give_back(card, person, plan_at(card, choice))
  }
}

fn Desk.transfer(edit self, transfer: Transfer) {
  (card, person) = @find(transfer.which, transfer.who) else return
  @compare_permit(card, person)
  to_id = id_of(@clients[Int(Person.admin)], transfer.to.name)
  why = @in_words(@ledger.obstacles_to_transfer(card, transfer.to))
  refusal = @ledger.transfer(card, person, transfer.to)
  _ = @answer(person, Server.counter.transfer(terms(card), to_id), refusal, why)
}

fn plan_at(card: Card, choice: Choice) -> Int {
  match choice {
    :booked => 0
    :middle => card.plans().size / 2
    :newest => card.added.size
    :unwritten => min(card.added.size + 1, 4)
  }
}

fn Desk.day_at(self, card: Card, when: When) -> Int {
  match when {
    :before_first => card.first - 1
    :first => card.first
    :yesterday => @ledger.today - 1
    :today => @ledger.today
    :tomorrow => @ledger.today + 1
  }
}

fn Desk.add_plan(edit self, card: Card, person: Person, change: Change) {
  refusal = @ledger.add_plan(card, person, change)
  _ = @answer(person, desk_calls.plan(card.permit, change), refusal)
}

fn Desk.log_run(edit self, card: Card, person: Person, plan: Int?, day: Int) {
  run = Timed { day, plan, seconds: 100 + card.runs.size, logged: @ledger.initials(person) }
  why: Text = match card.days_for(plan) {
    [] => ""
    [only] => "{in_march(only, only).label()}."
    [first, .., last] => "from {in_march(first, last).label(dash: "to")}."
  }

  refusal = @ledger.log_run(card, run)
  _ = @answer(person, desk_calls.run(card.permit, day, run.seconds, on: letter(plan)), refusal, why)
}

fn Desk.strike(edit self, card: Card, person: Person, at: Int) {
  refusal = @ledger.strike(card, person, at)
  _ = @answer(person, Server.field_log.strike(card.permit, at + 1), refusal)
}

fn letter(plan: Int?) -> Letter? { plan.map(at => Letter.all[at]) }

fn dates_of(card: Card) -> Dates { in_march(card.first, card.last) }

fn terms(card: Card) -> Seen<Terms> {
  Seen.of(Terms { number: card.permit, dates: dates_of(card), transfers: card.handovers.size })
}

fn review(card: Card) -> Seen<Review> {
  log_entries = card.added.size + card.runs.sum(run => if run.struck is none { 1 } else { 2 })
  Seen.of(Review {
    number: card.permit,
    dates: dates_of(card),
    transfers: card.handovers.size,
    log_entries,
  })
}

fn Desk.give_back(edit self, card: Card, person: Person, kept: Int?) {
  refusal = @ledger.give_back(card, person, kept)
  _ = @answer(person, Server.counter.give_back(review(card), letter(kept), ""), refusal)
  if refusal is none { @compare_past_trials(card.place) }
}

fn Desk.cancel(edit self, card: Card, person: Person) {
  refusal = @ledger.cancel(card, person)
  _ = @answer(person, Server.counter.cancel(terms(card)), refusal)
}

fn Desk.extend(edit self, card: Card, person: Person, last: Int) {
  why = @in_words(@ledger.obstacles_to_extending(card, last))
  refusal = @ledger.extend(card, person, last)
  _ = @answer(person, Server.counter.extend(terms(card), march(last)), refusal, why)
}

fn Desk.next_day(edit self) {
  wait(24h)
  @ledger.today += 1

  // A long run would outlast their sessions.
  if @ledger.today % 5 == 0 { @clients = Person.all.map(it => signed_in(it.name)) }
}

// ## Comparing

// The server has to refuse the call just when the clerk did, and for the same reason. If that's a
// clash or a wrong day, its message has to go on with `why`.
fn Desk.answer<T: Owned>(
  edit self,
  person: Person,
  call: ExportCall<T>,
  refusal: Refusal?,
  why: Str = "",
) -> T? {
  reason = refusal else return @send(person, call)
  if reason is :taken | :no_room | :inseparable | :wrong_day {
    expect @send(person, call) fails e and e.message == "{reason.opening} {why}"
  } else {
    expect @send(person, call) fails e and e.message.starts_with(reason.opening)
  }

  _ = @refusals_seen.add(reason)
  none
}

fn Desk.in_words(self, obstacles: [Obstacle]) -> Text {
  sentences = obstacles.map(obstacle => {
    card = obstacle.card
    lateness = if @ledger.stage(card) is :overdue { ", not yet returned" } else { "" }
    when = "{dates_of(card).label()}{lateness}"
    "{card.person.shown_as} is in the way, with permit {card.permit} ({when})."
  })

  sentences.join(" ")
}

fn Desk.as_clash(self, obstacle: Obstacle) -> Clash {
  Obstacle { card, signals } = obstacle
  Clash {
    permit: card.permit,
    borrower: card.person.shown_as,
    dates: dates_of(card),
    is_overdue: @ledger.stage(card) is :overdue,
    signals,
  }
}

// This is what the form shows before it's sent.
fn Desk.compare_availability(self, card: Card, obstacles: [Obstacle], clear: Card) {
  asking = Server.requests.availability(card.place.number, card.change.kind(), dates_of(card))
  found = @send(card.person, asking)
  expect found.clashes == obstacles.map(it => @as_clash(it))
  expect found.overdue == @ledger.late_obstacles(card).map(it => @as_clash(it))
  expect found.first_clear == dates_of(clear)
}

fn Desk.compare_entries(edit self, entries: [Entry], cards: [Card]) {
  expect entries.map(it => it.number) == cards.map(it => it.permit)
  for entry in entries {
    card = @ledger.card(entry.number)
    expect entry.stage == @ledger.stage(card)
    expect entry.borrower == card.person.shown_as and entry.dates == dates_of(card)
    expect entry.reach.borrowed == card.borrowed() and entry.reach.held == card.held()
    expect entry.signal == card.place.number and entry.change == card.listed()
    expect entry.sheet == (card.stamp?.sheet else @ledger.timing_at(card.place))
    _ = @stages_seen.add(entry.stage)
  }
}

fn Desk.compare_open_loans(edit self) {
  entries = @send(:ann, Server.permits.open()).loans
  @compare_entries(entries, @ledger.open_cards().sorted_by(card => card.first))
}

fn Desk.compare_sheets(self) {
  signals = @send(:bo, Server.catalog.signals())
  expect @ledger.sheets == Map.of(signals, it => {
    (it.number, Sheet { timing: it.timing, revised_under: it.revised_under })
  })
}

// A permit offers just what the clerk would agree to, and says whom it's waiting for.
fn Desk.compare_permit(self, card: Card, person: Person) {
  permit = @send(person, Server.permits.one(card.permit))
  expect permit.waits_for.map(it => it.number).sorted()
    == @ledger.obstacles_to_starting(card).map(it => it.card.permit).sorted()
  expect permit.entry.is_mine == (person == card.person)
  expect permit.may_extend == (card.refusal_for(person) is none)
  expect permit.may_transfer == (card.refusal_for(person) is none)
  expect permit.may_cancel == (@ledger.refusal_to_cancel(card, person) is none)
  expect permit.may_return == (@ledger.refusal_to_return(card, person) is none)
  expect permit.may_add_plan == (@ledger.refusal_to_plan(card, person) is none)
  expect permit.may_log_run == (card.refusal_to_log(person) is none)
  expect permit.may_strike == (card.refusal_for(person) is none)
}

// The refusal of a run for tomorrow names all the days that a loan has had its signals.
fn Desk.compare_days_out(edit self) {
  for card in @ledger.open_cards() { @log_run(card, :admin, none, @ledger.today + 1) }
}

fn signed(initials: Initials) -> Signed {
  Signed { by: initials.person.shown_as, day: march(initials.day) }
}

fn compare_log(permit: Permit, card: Card) {
  expect permit.kept_plan == letter(card.kept)
  expect permit.plans.map(it => (it.change, it.added))
    == card.plans().map(it => (it.0, signed(it.1)))
  expect permit.runs.size == card.runs.size
  for at, run in card.runs {
    line = permit.runs[at]
    expect line.measured.day == march(run.day) and line.measured.plan == letter(run.plan)
    expect line.measured.seconds == run.seconds and line.logged == signed(run.logged)
    expect line.struck == run.struck.map(it => signed(it))
  }
}

fn Desk.compare_register(edit self) {
  entries = @send(:cy, Server.permits.ended())
  @compare_entries(entries, @ledger.cards.filter(card => card.stamp is not none))
  for card in @ledger.cards {
    permit = @send(:cy, Server.permits.one(card.permit))
    compare_log(permit, card)
    expect permit.issued == march(card.issued) and permit.booked_by == card.booker.shown_as
    expect permit.transfers == card.handovers.map(it => {
      TransferLine { from: it.from.shown_as, to: it.to.shown_as, made: signed(it.made) }
    })

    expect permit.sign_off
      == card.stamp.map(it => SignOff { by: it.person.shown_as, day: march(it.day), findings: "" })
  }

  for place in Place.all { @compare_past_trials(place) }
}

fn Desk.compare_past_trials(self, place: Place) {
  listed = @send(:cy, Server.permits.past_trials(place.number))
  expect listed.map(it => it.number) == @ledger.past_trials(place)
}

// ## Runs

test "the server does just what the ledger does" (steps: Steps) with scenarios {
  set_time_limit(5m)
  play_in_city(() => {
    var desk = Desk()
    desk.play(steps)
  })
}

// Short runs seldom build up a queue of late loans, or a long history.
test "the two agree through a busy season, which has every stage and every refusal" with scenarios {
  set_time_limit(5m)
  steps = busy_season(each(1, 2, 3))
  play_in_city(() => {
    var desk = Desk()
    desk.play(steps)
    expect Stage.all.filter(it => not desk.stages_seen.has(it)) == []
    expect Refusal.all.filter(it => not desk.refusals_seen.has(it)) == []
  })
}

fn busy_season(seed: u64) -> List<Step> {
  var rng = random.new(seed), field_rng = random.new(seed + 100), steps = first_morning()
  var transfer_rng = random.new(seed + 200)
  for count in 0..900 {
    if count == 800 { steps.append(long_weekend()) }
    if count % 2 == 0 { steps.append(fieldwork(edit field_rng)) }
    if count % 8 == 0 { steps.push(any_transfer(edit transfer_rng)) }
    steps.push(match rng.below(16) {
      0 => :next_day
      1..=6 => :ask(Ask {
        person: pick(edit rng, Person.all),
        place: pick(edit rng, Place.all),
        trial: pick(edit rng, Trial.all),
        days_ahead: rng.below(3),
        extra_days: rng.below(3),
      })
      else => :visit(Visit {
        which: pick(edit rng, Which.all),
        who: pick(edit rng, Who.all),
        errand: pick(edit rng, Errand.all),
      })
    })
  }

  steps
}

fn any_transfer(edit rng: random.Rng) -> Step {
  Step.transfer(Transfer {
    which: pick(edit rng, Which.all),
    who: pick(edit rng, Who.all),
    to: pick(edit rng, Person.all),
  })
}

// A transfer is likeliest to go wrong among neighbors that are late, waiting or lapsed.
test "the two agree while loans on one street keep changing hands" with scenarios {
  set_time_limit(5m)
  steps = crowded_street(each(0..12))
  play_in_city(() => {
    var desk = Desk()
    desk.play(steps)
  })
}

fn crowded_street(seed: Int) -> List<Step> {
  var rng = random.new(u64(seed)), steps = List<Step>()
  for _ in 0..150 {
    steps.push(match rng.below(16) {
      0..=2 => :next_day
      3..=6 => :ask(Ask {
        person: pick(edit rng, [Person.ann, :bo]),
        place: pick(edit rng, [Place.union_alder, :union_birch, :union_cedar]),
        trial: :more_main,
        days_ahead: rng.below(3),
        extra_days: rng.below(3),
      })
      7..=11 => :transfer(Transfer {
        which: pick(edit rng, Which.all),
        who: :borrower,
        to: pick(edit rng, [Person.ann, :bo]),
      })
      else => :visit(Visit {
        which: pick(edit rng, Which.all),
        who: :borrower,
        errand: pick(edit rng, [Errand.restore, :cancel, :add_three_days]),
      })
    })
  }

  steps
}

// Chance seldom brings about these two refusals. A supervisor tries to keep one of Ann's
// neighboring trials, and she tries to cancel it after a run.
fn first_morning() -> List<Step> {
  asks = [Place.union_alder, :union_birch].map(place => {
    Step.ask(Ask { person: :ann, place, trial: :more_main, days_ahead: 0, extra_days: 0 })
  })

  asks + [
    Step.visit(Visit { which: :newest_open, who: :supervisor, errand: :keep }),
    :work(Fieldwork { which: :newest_open, who: :borrower, chore: :time(none, :today) }),
    :visit(Visit { which: :newest_open, who: :borrower, errand: :cancel }),
  ]
}

// Someone does a few things with one loan's log.
fn fieldwork(edit rng: random.Rng) -> List<Step> {
  (which, who) = (pick(edit rng, Which.all), pick(edit rng, Who.all))
  var steps = List<Step>()
  for _ in 0..rng.below(4) {
    chore: Chore = match rng.below(16) {
      0..=3 => :add(pick(edit rng, Trial.all))
      4 => :add_five
      5..=8 => :time(none, pick(edit rng, When.all))
      9..=12 => :time(pick(edit rng, Choice.all), pick(edit rng, When.all))
      13 => :strike_newest
      14 => :strike_all
      else => :keep(pick(edit rng, Choice.all))
    }

    steps.push(:work(Fieldwork { which, who, chore }))
  }

  steps
}

// Three engineers queue at each place, and then nobody comes in, so that some of their loans lapse.
fn long_weekend() -> List<Step> {
  var steps = List<Step>()
  for place in Place.all {
    for days_ahead in 0..=2 {
      person = Person.all[days_ahead]
      steps.push(:ask(Ask { person, place, trial: :more_main, days_ahead, extra_days: 0 }))
    }
  }

  steps + List.filled(4, Step.next_day)
}
