// Takes the same steps on the server and in a paper ledger, and compares them after each one.
import calls { ExportCall, Seen }
import random
import server/scenarios { TestClient, wait }
import ../share/dates { Dates, in_march, march }
import ../share/stages { Stage }
import ../share/timing { Change, Shares }
import ./account { joined, signed_in }
import ./catalog { play_in_city }
import ./clashes { Clash }
import ./counter { Review, Terms }
import ./paper_ledger { Card, Ledger, Obstacle, Person, Place, Refusal, Sheet }
import ./permits { Entry, SignOff }
import ./requests { borrow }

// With so few, someone soon asks for a timing that has already been kept.
table Trial   | change: Change {
  even_shares | :shares(Shares { main: 50, cross: 50 })
  more_main   | :shares(Shares { main: 70, cross: 30 })
  more_cross  | :shares(Shares { main: 30, cross: 70 })
  long_cycle  | :cycle(150)
  short_cycle | :cycle(70)
}

type Few = Int where 0 <= it <= 2
data Ask { person: Person, place: Place, trial: Trial, days_ahead: Few, extra_days: Few }

// A visit to the counter. `last_issued` is the only permit that may have ended.
type Which = oldest_open | middle_open | newest_open | last_issued
type Who = borrower | supervisor | colleague

type Errand =
  | keep
  | restore
  | cancel
  | add_no_days
  | add_a_day
  | add_three_days
  | to_28_days
  | to_29_days

data Visit { which: Which, who: Who, errand: Errand }

type Step = ask(Ask) | visit(Visit) | next_day
type Steps = List<Step> where it.size <= 40

type Desk {
  ledger: Ledger,
  clients: List<TestClient>,  // by Person
  refusals_seen: Set<Refusal> = Set(),
  stages_seen: Set<Stage> = Set(),
}

fn Desk.new() -> Desk {
  clients = Person.all.map(it => if it is :admin { signed_in(it.name) } else { joined(it.name) })
  loaded = clients[0].send(Server.catalog.signals())
  sheets = Map.of(loaded, it => (it.number, Sheet { timing: it.timing }))
  Desk { ledger: Ledger { sheets }, clients }
}

fn Desk.send<T: Owned>(self, person: Person, call: ExportCall<T>) -> T {
  @clients[Int(person)].send(call)
}

// ## Steps

fn Desk.play(edit self, steps: [Step]) {
  for step in steps {
    match step {
      :ask(ask) => @ask(ask)
      :visit(visit) => @visit(visit)
      :next_day => @next_day()
    }

    @ledger.hand_out_signals()
    @compare_open_loans()
    @compare_sheets()
  }

  @compare_register()
}

fn Desk.ask(edit self, ask: Ask) {
  first = @ledger.today + ask.days_ahead
  card = Card {
    permit: @ledger.cards.size + 1,
    person: ask.person,
    place: ask.place,
    change: ask.trial.change,
    first,
    last: first + ask.extra_days,
    issued: @ledger.today,
  }

  call = borrow(card.place.number, card.first, card.last, card.change)
  obstacles = @ledger.obstacles_to_booking(card)
  clear = @ledger.put_off_until_clear(card)
  @compare_availability(card, obstacles, clear)

  refusal = @ledger.book(card)
  why = "{@in_words(obstacles)} The first clear dates are {dates_of(clear).label()}."
  if @answer(card.person, call, refusal, why) is some(permit) { expect permit == card.permit }
}

fn Desk.visit(edit self, visit: Visit) {
  open = @ledger.open_cards()
  found: Card? = match visit.which {
    :oldest_open => open.first()
    :middle_open => open.get(open.size / 2)
    :newest_open => open.last()
    :last_issued => @ledger.cards.last()
  }

  card = found else return
  person: Person = match visit.who {
    :borrower => card.person
    :supervisor => :admin
    :colleague => if card.person is :ann { :bo } else { :ann }
  }

  @compare_permit(card, person)
  match visit.errand {
    :keep => @give_back(card, person, true)
    :restore => @give_back(card, person, false)
    :cancel => @cancel(card, person)
    :add_no_days => @extend(card, person, card.last)
    :add_a_day => @extend(card, person, card.last + 1)
    :add_three_days => @extend(card, person, card.last + 3)
    :to_28_days => @extend(card, person, card.first + 27)
    :to_29_days => @extend(card, person, card.first + 28)
  }
}

fn dates_of(card: Card) -> Dates { in_march(card.first, card.last) }

fn terms(card: Card) -> Seen<Terms> {
  Seen.of(Terms { number: card.permit, dates: dates_of(card) })
}

fn review(card: Card) -> Seen<Review> {
  Seen.of(Review { number: card.permit, dates: dates_of(card), log_entries: 0 })
}

fn Desk.give_back(edit self, card: Card, person: Person, is_kept: Bool) {
  refusal = @ledger.give_back(card, person, is_kept)
  _ = @answer(
    person,
    Server.counter.give_back(review(card), if is_kept { :a } else { none }, ""),
    refusal,
  )
}

fn Desk.cancel(edit self, card: Card, person: Person) {
  refusal = @ledger.cancel(card, person)
  _ = @answer(person, Server.counter.cancel(terms(card)), refusal)
}

fn Desk.extend(edit self, card: Card, person: Person, last: Int) {
  why = @in_words(@ledger.obstacles_to_extending(card, last))
  refusal = @ledger.extend(card, person, last)
  _ = @answer(person, Server.counter.extend(terms(card), march(last)), refusal, why)
}

fn Desk.next_day(edit self) {
  wait(24h)
  @ledger.today += 1

  // A long run would outlast their sessions.
  if @ledger.today % 5 == 0 { @clients = Person.all.map(it => signed_in(it.name)) }
}

// ## Comparing

// The server has to refuse the call just when the clerk did, and for the same reason. If that's a
// clash, its message has to go on with `why`.
fn Desk.answer<T: Owned>(
  edit self,
  person: Person,
  call: ExportCall<T>,
  refusal: Refusal?,
  why: Str = "",
) -> T? {
  reason = refusal else return @send(person, call)
  if reason is :taken | :no_room {
    expect @send(person, call) fails e and e.message == "{reason.opening} {why}"
  } else {
    expect @send(person, call) fails e and e.message.starts_with(reason.opening)
  }

  _ = @refusals_seen.add(reason)
  none
}

fn Desk.in_words(self, obstacles: [Obstacle]) -> Text {
  sentences = obstacles.map(obstacle => {
    card = obstacle.card
    lateness = if @ledger.stage(card) is :overdue { ", not yet returned" } else { "" }
    when = "{dates_of(card).label()}{lateness}"
    "{card.person.shown_as} is in the way, with permit {card.permit} ({when})."
  })

  sentences.join(" ")
}

fn Desk.as_clash(self, obstacle: Obstacle) -> Clash {
  Obstacle { card, signals } = obstacle
  Clash {
    permit: card.permit,
    borrower: card.person.shown_as,
    dates: dates_of(card),
    is_overdue: @ledger.stage(card) is :overdue,
    signals,
  }
}

// This is what the form shows before it's sent.
fn Desk.compare_availability(self, card: Card, obstacles: [Obstacle], clear: Card) {
  asking = Server.requests.availability(card.place.number, card.change.kind(), dates_of(card))
  found = @send(card.person, asking)
  expect found.clashes == obstacles.map(it => @as_clash(it))
  expect found.overdue == @ledger.late_obstacles(card).map(it => @as_clash(it))
  expect found.first_clear == dates_of(clear)
}

fn Desk.compare_entries(edit self, entries: [Entry], cards: [Card]) {
  expect entries.map(it => it.number) == cards.map(it => it.permit)
  for entry in entries {
    card = @ledger.card(entry.number)
    expect entry.stage == @ledger.stage(card)
    expect entry.borrower == card.person.shown_as and entry.dates == dates_of(card)
    expect entry.reach.borrowed == card.borrowed() and entry.reach.held == card.held()
    expect entry.signal == card.place.number and entry.change == card.change
    expect entry.sheet == (card.stamp?.sheet else @ledger.timing_at(card.place))
    _ = @stages_seen.add(entry.stage)
  }
}

fn Desk.compare_open_loans(edit self) {
  entries = @send(:ann, Server.permits.open()).loans
  @compare_entries(entries, @ledger.open_cards().sorted_by(card => card.first))
}

fn Desk.compare_sheets(self) {
  signals = @send(:bo, Server.catalog.signals())
  expect @ledger.sheets == Map.of(signals, it => {
    (it.number, Sheet { timing: it.timing, revised_under: it.revised_under })
  })
}

// A permit offers just what the clerk would agree to, and says whom it's waiting for.
fn Desk.compare_permit(self, card: Card, person: Person) {
  permit = @send(person, Server.permits.one(card.permit))
  expect permit.waits_for.map(it => it.number).sorted()
    == @ledger.obstacles_to_starting(card).map(it => it.card.permit).sorted()
  expect permit.entry.is_mine == (person == card.person)
  expect permit.may_extend == (card.refusal_for(person) is none)
  expect permit.may_cancel == (@ledger.refusal_to_cancel(card, person) is none)
  expect permit.may_return == (@ledger.refusal_to_return(card, person) is none)
}

fn Desk.compare_register(edit self) {
  entries = @send(:cy, Server.permits.ended())
  @compare_entries(entries, @ledger.cards.filter(card => card.stamp is not none))
  for card in @ledger.cards {
    permit = @send(:cy, Server.permits.one(card.permit))
    expect permit.issued == march(card.issued)
    expect permit.sign_off
      == card.stamp.map(it => SignOff { by: it.person.shown_as, day: march(it.day), findings: "" })
  }

  for place in Place.all {
    listed = @send(:cy, Server.permits.past_trials(place.number))
    expect listed.map(it => it.number) == @ledger.past_trials(place)
  }
}

// ## Runs

test "the server does just what the ledger does" (steps: Steps) with scenarios {
  set_time_limit(5m)
  play_in_city(() => {
    var desk = Desk()
    desk.play(steps)
  })
}

// Short runs seldom build up a queue of late loans, or a long history.
test "the two agree through a busy season, which has every stage and every refusal" with scenarios {
  set_time_limit(5m)
  steps = busy_season(each(1, 2, 3))
  play_in_city(() => {
    var desk = Desk()
    desk.play(steps)
    expect Stage.all.filter(it => not desk.stages_seen.has(it)) == []
    expect Refusal.all.filter(it => not desk.refusals_seen.has(it)) == []
  })
}

fn busy_season(seed: u64) -> List<Step> {
  var rng = random.new(seed), steps = List<Step>()
  for count in 0..900 {
    if count == 800 { steps.append(long_weekend()) }
    steps.push(match rng.below(16) {
      0 => :next_day
      1..=6 => :ask(Ask {
        person: pick(edit rng, Person.all),
        place: pick(edit rng, Place.all),
        trial: pick(edit rng, Trial.all),
        days_ahead: rng.below(3),
        extra_days: rng.below(3),
      })
      else => :visit(Visit {
        which: pick(edit rng, Which.all),
        who: pick(edit rng, Who.all),
        errand: pick(edit rng, Errand.all),
      })
    })
  }

  steps
}

// Three engineers queue at each place, and then nobody comes in, so that some of their loans lapse.
fn long_weekend() -> List<Step> {
  var steps = List<Step>()
  for place in Place.all {
    for days_ahead in 0..=2 {
      person = Person.all[days_ahead]
      steps.push(:ask(Ask { person, place, trial: :more_main, days_ahead, extra_days: 0 }))
    }
  }

  steps + List.filled(4, Step.next_day)
}

fn pick<T: Copy + Owned>(edit rng: random.Rng, choices: [T]) -> T {
  choices[rng.below(choices.size)]
}
