// Compares the server with a clerk's paper ledger, which has a line for each signal on each day.
// The ledger has its own map, and shares no code with the rules that it checks.
import server/scenarios { TestClient, wait }
import ../share/timing { Change }
import ./account { joined, signed_in }
import ./catalog { play_in_city }
import ./counter { cancel_as, return_as }
import ./loans { even_shares }
import ./requests { borrow }

// Signals from three groups, which are close enough to get in each other's way.
table Place    | number: Int | neighbors: [Int] {
  union_alder  | 301         | [201, 302, 304]
  union_birch  | 302         | [202, 301, 303, 305]
  union_cedar  | 303         | [203, 302, 401]
  mill_alder   | 304         | [301, 305]
  market_alder | 201         | [101, 202, 301]
  market_elm   | 205         | [105, 204, 402]
  union_elm    | 402         | [205, 401, 404]
}

table group_of(signal: Int) -> [Int] {
  201..=205 => [201, 202, 203, 204, 205]
  301..=305 => [301, 302, 303, 304, 305]
  else      => [401, 402, 403, 404]
}

type Few = Int where 0 <= it <= 2
data Ask { person: Few, place: Place, is_cycle: Bool, days_ahead: Few, extra_days: Few }
type Step = ask(Ask) | end_oldest | next_day

data Line { permit: Int, person: Int, signal: Int, day: Int, is_borrowed: Bool }
type Ledger { today: Int = 1, issued: Int = 0, lines: List<Line> = [] }

fn Ledger.lines_for(self, ask: Ask, first: Int, last: Int) -> List<Line> {
  origin = ask.place.number
  signals: List<Int> = if ask.is_cycle { group_of(origin) } else { [origin] + ask.place.neighbors }
  var lines = List<Line>()
  for day in first..=last {
    for signal in signals {
      is_borrowed = ask.is_cycle or signal == origin
      lines.push(Line { permit: @issued + 1, person: ask.person, signal, day, is_borrowed })
    }
  }

  lines
}

fn collide(a: Line, b: Line) -> Bool {
  if a.signal != b.signal or a.day != b.day { return false }
  if a.person == b.person {
    a.is_borrowed and b.is_borrowed
  } else {
    a.is_borrowed or b.is_borrowed
  }
}

fn Ledger.ask(edit self, engineer: TestClient, ask: Ask) {
  first = @today + ask.days_ahead
  last = first + ask.extra_days
  wanted = @lines_for(ask, first, last)
  change: Change = if ask.is_cycle { :cycle(150) } else { even_shares }
  request = borrow(ask.place.number, first, last, change)

  if wanted.any(line => @lines.any(taken => collide(line, taken))) {
    expect engineer.send(request) fails e and e.message.starts_with("Nothing was booked.")
  } else {
    @issued += 1
    @lines.append(wanted)
    expect engineer.send(request) == @issued
  }
}

fn Ledger.end_oldest(edit self, engineers: [TestClient]) {
  Line { permit, person, .. } = @lines.min_by(line => line.permit) else return

  // Each open loan can be ended in one of these two ways.
  return_as(engineers[person], permit) catch _ { cancel_as(engineers[person], permit) }
  @lines.retain(line => line.permit != permit)
}

// Whatever was taken yesterday and hasn't come back is taken today too.
fn Ledger.next_day(edit self) {
  wait(24h)
  carried = @lines.filter(line => line.day == @today).map(line => Line { ..line, day: @today + 1 })
  @lines.append(carried)
  @today += 1
}

test "the server books just what the ledger has room for" (steps: List<Step>) with scenarios {
  set_time_limit(5m)
  play_in_city(() => {
    names = ["ann", "bo", "cy"]
    var engineers = names.map(name => joined(name))
    var ledger = Ledger {}
    for step in steps {
      match step {
        :ask(ask) => ledger.ask(engineers[ask.person], ask)
        :end_oldest => ledger.end_oldest(engineers)
        :next_day => {
          ledger.next_day()

          // A long run would outlast their sessions.
          if ledger.today % 5 == 0 { engineers = names.map(name => signed_in(name)) }
        }
      }
    }
  })
}
