// A clerk's paper ledger, which has a card for each permit, and a line for each signal on each day.
// It's written from NOTES.md. It has its own map, and shares no code with the rules that it checks.
import ../share/stages { Stage }
import ../share/timing { Change, Timing }

// `name` is for signing in, and `shown_as` is on their permits.
pub table Person | shown_as: Str {
  ann            | "ann"
  bo             | "bo"
  cy             | "cy"
  admin          | "Supervisor"
}

// Signals from three groups, which are close enough to get in each other's way.
pub table Place | number: Int | neighbors: [Int] {
  union_alder   | 301         | [201, 302, 304]
  union_birch   | 302         | [202, 301, 303, 305]
  union_cedar   | 303         | [203, 302, 401]
  mill_alder    | 304         | [301, 305]
  market_alder  | 201         | [101, 202, 301]
  market_elm    | 205         | [105, 204, 402]
  union_elm     | 402         | [205, 401, 404]
}

table group_of(signal: Int) -> [Int] {
  201..=205 => [201, 202, 203, 204, 205]
  301..=305 => [301, 302, 303, 304, 305]
  else      => [401, 402, 403, 404]
}

pub data Sheet { timing: Timing, revised_under: Int? = none }
pub data Stamp { stage: Stage, person: Person, day: Int, sheet: Timing }

pub data Initials { person: Person, day: Int }

// Plans count from 0, which is A. The sheet's timing is none.
pub data Timed { day: Int, plan: Int?, seconds: Int, logged: Initials, struck: Initials? = none }

pub data Handover { from: Person, to: Person, made: Initials }

// Days count from March 1.
pub data Card {
  permit: Int,
  person: Person,
  booker: Person,
  place: Place,
  change: Change,
  first: Int,
  last: Int,
  issued: Int,
  has_started: Bool = false,
  days_out: List<Int> = [],  // The clerk ticks each day that it has its signals.
  added: List<(Change, Initials)> = [],
  runs: List<Timed> = [],
  handovers: List<Handover> = [],
  kept: Int? = none,
  stamp: Stamp? = none,
}

pub fn Card.borrowed(self) -> List<Int> {
  if @change is :cycle(_) { group_of(@place.number) } else { [@place.number] }
}

pub fn Card.held(self) -> List<Int> {
  if @change is :cycle(_) { [] } else { @place.neighbors }
}

pub fn Card.plans(self) -> List<(Change, Initials)> {
  [(@change, Initials { person: @booker, day: @issued })] + @added
}

pub fn Card.listed(self) -> Change { @plans()[@kept else @added.size].0 }

data Line { permit: Int, person: Person, signal: Int, is_borrowed: Bool }

fn Card.lines(self) -> List<Line> {
  borrowed = @borrowed()
  (borrowed + @held()).map(signal => {
    Line { permit: @permit, person: @person, signal, is_borrowed: borrowed.has(signal) }
  })
}

fn collide(a: Line, b: Line) -> Bool {
  if a.signal != b.signal or a.permit == b.permit { return false }
  if a.person == b.person {
    a.is_borrowed and b.is_borrowed
  } else {
    a.is_borrowed or b.is_borrowed
  }
}

// Why the clerk says no, and how the server's message should begin.
pub table Refusal | opening: Str {
  same_timing     | "That's the current timing."
  taken           | "Nothing was booked."
  not_theirs      | "Only its borrower or a supervisor"
  ended           | "This loan has already been"
  under_way       | "This trial is under way"
  not_started     | "This trial hasn't started"
  still_held      | "Only its borrower can keep this trial"
  day_passed      | "That day has already passed."
  no_later        | "Choose a day after"
  too_long        | "A loan can last at most 28 days."
  no_room         | "The loan wasn't extended."
  has_runs        | "This trial has runs"
  overdue         | "This loan is overdue"
  past_e          | "A permit only has room for plans"
  other_kind      | "A plan has to be the same kind"
  same_plan       | "That's already one of this permit's plans."
  no_such_plan    | "Plan "
  wrong_day       | "The day has to be"
  struck_already  | "That run has already been struck."
  same_borrower   | "That's already this loan's borrower."
  inseparable     | "The loan wasn't transferred, since two people would then need the same signals."
}

pub data Ledger { sheets: Map<Int, Sheet>, cards: List<Card> = [], today: Int = 1 }

pub fn Ledger.card(self, permit: Int) -> Card { @cards[permit - 1] }

pub fn Ledger.open_cards(self) -> List<Card> { @cards.filter(card => card.stamp is none) }

pub fn Ledger.timing_at(self, place: Place) -> Timing {
  @sheets.get(place.number)?.timing else panic("there's no such sheet")
}

// What's booked for a day.
fn Ledger.booked_lines(self, day: Int) -> List<Line> {
  @open_cards().filter(card => card.first <= day <= card.last).flat_map(card => card.lines())
}

// Each morning, the clerk also carries over whatever hasn't come back.
fn Ledger.all_lines(self, day: Int) -> List<Line> {
  late = @open_cards().filter(card => card.has_started and card.last < day <= @today)
  @booked_lines(day) + late.flat_map(card => card.lines())
}

fn Card.collisions(self, lines: [Line]) -> List<Line> {
  wanted = @lines()
  lines.filter(line => wanted.any(it => collide(it, line)))
}

fn Ledger.in_way_of_booking(self, card: Card) -> List<Line> {
  var found = List<Line>()
  for day in card.first..=card.last { found.append(card.collisions(@all_lines(day))) }
  found
}

fn Ledger.in_way_of_extending(self, card: Card, last: Int) -> List<Line> {
  var found = List<Line>()
  for day in card.last..last { found.append(card.collisions(@booked_lines(day + 1))) }
  found
}

// Whenever something has happened, the clerk starts each of today's trials whose signals are in.
pub fn Ledger.hand_out_signals(edit self) {
  for card in @open_cards() {
    if card.first <= @today <= card.last and card.collisions(@all_lines(@today)).is_empty() {
      @cards[card.permit - 1].has_started = true
    }

    edit filed = @cards[card.permit - 1]
    if filed.has_started and not filed.days_out.has(@today) { filed.days_out.push(@today) }
  }
}

pub fn Ledger.stage(self, card: Card) -> Stage {
  if card.stamp is some(stamp) { return stamp.stage }
  if @today < card.first { return :booked }
  if not card.has_started {
    return if @today <= card.last { :waiting } else { :lapsed }
  }

  if @today <= card.last { :running } else { :overdue }
}

// The clerk goes back through the days until ten trials of a signal have turned up. Of those that
// were returned on one day, the later first day comes first, and then the higher permit.
pub fn Ledger.past_trials(self, place: Place) -> List<Int> {
  returned = @cards.filter(card => card.stamp?.stage is some(:kept | :restored))
  tried = returned.filter(card => card.borrowed().has(place.number))
  var found = List<Int>()
  for day in reverse 1..=@today {
    for first in reverse 1..=day {
      for card in reverse tried {
        if card.stamp?.day == day and card.first == first { found.push(card.permit) }
        if found.size == 10 { return found }
      }
    }
  }

  found
}

// ## What the clerk tells someone who has to wait

// Another card, and the signals that both need.
pub data Obstacle { card: Card, signals: List<Int> }

// The earliest comes first.
fn Ledger.obstacles(self, lines: [Line]) -> List<Obstacle> {
  var found = List<Obstacle>()
  for card in @open_cards().sorted_by(card => card.first) {
    signals = card.lines().map(line => line.signal).filter(signal => {
      lines.any(line => line.permit == card.permit and line.signal == signal)
    })

    if not signals.is_empty() { found.push(Obstacle { card, signals: signals.sorted() }) }
  }

  found
}

pub fn Ledger.obstacles_to_booking(self, card: Card) -> List<Obstacle> {
  @obstacles(@in_way_of_booking(card))
}

pub fn Ledger.obstacles_to_extending(self, card: Card, last: Int) -> List<Obstacle> {
  @obstacles(@in_way_of_extending(card, last))
}

// The clerk writes in the new name, and looks over each of its days and whatever is out with it.
pub fn Ledger.obstacles_to_transfer(self, card: Card, to: Person) -> List<Obstacle> {
  var lines =
    @open_cards().filter(it => card.has_started and it.has_started).flat_map(it => it.lines())
  for day in card.first..=card.last { lines.append(@booked_lines(day)) }
  @obstacles(Card { ..card, person: to }.collisions(lines))
}

pub fn Ledger.obstacles_to_starting(self, card: Card) -> List<Obstacle> {
  if @stage(card) is :waiting { @obstacles(card.collisions(@all_lines(@today))) } else { [] }
}

pub fn Ledger.late_obstacles(self, card: Card) -> List<Obstacle> {
  late = @open_cards().filter(other => other.has_started and other.last < @today)
  @obstacles(card.collisions(late.flat_map(other => other.lines())))
}

// The clerk turns the pages until there's room. No run gets near the limit of a year ahead.
pub fn Ledger.put_off_until_clear(self, take card: Card) -> Card {
  while not @in_way_of_booking(card).is_empty() {
    card.first += 1
    card.last += 1
  }

  card
}

// ## What the clerk can be asked to do

pub fn Ledger.book(edit self, card: Card) -> Refusal? {
  sheet = @timing_at(card.place)
  if card.change == :cycle(sheet.cycle) or card.change == :shares(sheet.shares) {
    return :same_timing
  }

  if not @in_way_of_booking(card).is_empty() { return :taken }
  @cards.push(card)
  none
}

pub fn Card.refusal_for(self, person: Person) -> Refusal? {
  if person != @person and person != :admin { return :not_theirs }
  if @stamp is none { none } else { :ended }
}

pub fn Ledger.extend(edit self, card: Card, person: Person, last: Int) -> Refusal? {
  if card.refusal_for(person) is some(refusal) { return refusal }
  if last < @today { return :day_passed }
  if last <= card.last { return :no_later }
  if last >= card.first + 28 { return :too_long }
  if not @in_way_of_extending(card, last).is_empty() { return :no_room }
  @cards[card.permit - 1].last = last
  none
}

// Everyone in this ledger has joined, and nobody is disabled.
pub fn Ledger.transfer(edit self, card: Card, person: Person, to: Person) -> Refusal? {
  if card.refusal_for(person) is some(refusal) { return refusal }
  if to == card.person { return :same_borrower }
  if not @obstacles_to_transfer(card, to).is_empty() { return :inseparable }
  @cards[card.permit - 1].handovers.push(Handover {
    from: card.person,
    to,
    made: @initials(person),
  })

  @cards[card.permit - 1].person = to
  none
}

pub fn Ledger.refusal_to_cancel(self, card: Card, person: Person) -> Refusal? {
  if card.refusal_for(person) is some(refusal) { return refusal }
  if @today > card.first and card.has_started { return :under_way }
  if card.runs.any(run => run.struck is none) { :has_runs } else { none }
}

pub fn Ledger.cancel(edit self, card: Card, person: Person) -> Refusal? {
  if @refusal_to_cancel(card, person) is some(refusal) { return refusal }
  @stamp(card, :canceled, person)
  none
}

pub fn Ledger.refusal_to_return(self, card: Card, person: Person) -> Refusal? {
  if card.refusal_for(person) is some(refusal) { return refusal }
  if card.has_started { none } else { :not_started }
}

pub fn Ledger.give_back(edit self, card: Card, person: Person, kept: Int?) -> Refusal? {
  if @refusal_to_return(card, person) is some(refusal) { return refusal }
  if kept is some(plan) and plan > card.added.size { return :no_such_plan }
  is_kept = kept is not none
  if is_kept and @would_spoil_a_trial(card, person) { return :still_held }
  @stamp(card, if is_kept { :kept } else { :restored }, person)
  @cards[card.permit - 1].kept = kept
  if kept is some(plan) { @revise_sheets(card, card.plans()[plan].0) }
  none
}

// Rule 7 is about anyone else's trial, so this looks at them all, though the server needn't.
fn Ledger.would_spoil_a_trial(self, kept: Card, person: Person) -> Bool {
  @open_cards().any(other => {
    other.permit != kept.permit
      and other.person != person
      and @stage(other) is :running | :overdue
      and other.lines().any(line => kept.borrowed().has(line.signal))
  })
}

fn Ledger.stamp(edit self, card: Card, stage: Stage, person: Person) {
  @cards[card.permit - 1].stamp = Stamp {
    stage,
    person,
    day: @today,
    sheet: @timing_at(card.place),
  }
}

fn Ledger.revise_sheets(edit self, card: Card, change: Change) {
  for signal in card.borrowed() {
    edit sheet = @sheets.get(signal) else panic("there's no such sheet")
    sheet.revised_under = card.permit
    match change {
      :cycle(cycle) => sheet.timing.cycle = cycle
      :shares(shares) => sheet.timing.shares = shares
    }
  }
}

// ## The field log

pub fn Ledger.initials(self, person: Person) -> Initials { Initials { person, day: @today } }

// No run of steps gets near the limit of 500.
pub fn Card.refusal_to_log(self, person: Person) -> Refusal? {
  if @refusal_for(person) is some(refusal) { return refusal }
  if @has_started { none } else { :not_started }
}

pub fn Ledger.refusal_to_plan(self, card: Card, person: Person) -> Refusal? {
  if card.refusal_to_log(person) is some(refusal) { return refusal }
  if card.last < @today { return :overdue }
  if card.plans().size == 5 { :past_e } else { none }
}

pub fn Ledger.add_plan(edit self, card: Card, person: Person, change: Change) -> Refusal? {
  if @refusal_to_plan(card, person) is some(refusal) { return refusal }
  if (change is :cycle(_)) != (card.change is :cycle(_)) { return :other_kind }
  sheet = @timing_at(card.place)
  if change == :cycle(sheet.cycle) or change == :shares(sheet.shares) { return :same_timing }
  if card.plans().any(plan => plan.0 == change) { return :same_plan }
  @cards[card.permit - 1].added.push((change, @initials(person)))
  none
}

// The days that a run of this plan may be dated.
pub fn Card.days_for(self, plan: Int?) -> List<Int> {
  (_, added) = @plans().get(plan else 0) else return []
  @days_out.filter(day => day >= added.day)
}

pub fn Ledger.log_run(edit self, card: Card, run: Timed) -> Refusal? {
  if card.refusal_to_log(run.logged.person) is some(refusal) { return refusal }
  if run.plan is some(plan) and plan > card.added.size { return :no_such_plan }
  if not card.days_for(run.plan).has(run.day) { return :wrong_day }
  @cards[card.permit - 1].runs.push(run)
  none
}

pub fn Ledger.strike(edit self, card: Card, person: Person, at: Int) -> Refusal? {
  if card.refusal_for(person) is some(refusal) { return refusal }
  if card.runs[at].struck is not none { return :struck_already }
  @cards[card.permit - 1].runs[at].struck = @initials(person)
  none
}
