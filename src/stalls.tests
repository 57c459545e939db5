// Draws crowded boards on which most operators can't be reached for a long time, and limits what a
// search may spend on them. Times are in quarter days from a Monday, and all 30 nets meet in each.
import tasks
import ./dates { monday }
import ./nets { Net }
import ./presence { Away, Days, Period }
import ./profiles { Attendance, Coverage }
import ./routing
import ./schedule { Minute, Slot, Weekday, day }
import ./state { Place, State }

const quarter = day / 4
const year = 52 * 28
const full_until = 60 * 28

fn minute(at: Int) -> Minute { monday + at * quarter }

// Which meetings can't be used.
type Closed = nothing | full_weekdays | cancelled_weekdays | full_odd_weeks

// The relays all meet the holder at first, and then take shifts in or against the order of their
// ids. In a chain, each only gets the message as the last one's shift ends.
type Rota = always_home | forward | backward | chain

// The habits of everyone else, who all miss the first day.
type Crowd = weekdays | sundays | gone_for_a_year | odd_weeks | between_shifts

type Percent = Int where 1 <= it <= 50

// Staggered nets meet a minute apart, the last one first.
data Shape { closed: Closed, rota: Rota, relays: Percent, crowd: Crowd, is_staggered: Bool }

data Habits { days: List<Int> = [0, 1, 2, 3, 4, 5, 6], away: List<(Int, Int)> = [] }

fn Habits.has(self, at: Int) -> Bool {
  @days.has(at / 4 % 7) and not @away.any(((from, until)) => from <= at < until)
}

fn only_home_for(shifts: [Int]) -> Habits {
  var away = List<(Int, Int)>(), from = 0
  for at in shifts.first_items(19) + [year] {
    if from < at { away.push((from, at)) }
    from = at + 1
  }

  Habits { away }
}

fn Shape.is_closed(self, at: Int) -> Bool {
  at >= 4 and match @closed {
    :nothing => false
    :full_weekdays => at < full_until and at % 28 < 20
    :cancelled_weekdays => at < year and at % 28 < 20
    :full_odd_weeks => at < full_until and at / 28 % 2 == 1
  }
}

// The relays come first, and the first of them holds the message.
fn Shape.everyone(self, operators: Int) -> List<Habits> {
  relays = operators * @relays / 100
  stride = if @crowd is :between_shifts { 2 } else { 1 }
  shifts = List.filled_by(year, at => at).filter(at => at % 28 < 24 and at % stride == 0)
  var turns = List.filled(relays, List<Int>())
  for i, at in shifts {
    turns[i % relays].push(at)
    if @rota is :chain { turns[(i + 1) % relays].push(at) }
  }

  if @rota is :backward { turns.reverse() }
  on_duty = turns.map(own => match @rota {
    :always_home => Habits {}
    :forward | :backward => only_home_for([0] + own)
    :chain => only_home_for(own)
  })

  on_duty + List.filled_by(operators - relays, n => match @crowd {
    :weekdays => Habits { days: [0, 1, 2, 3, 4], away: odd_days(n) }
    :sundays => Habits { days: [6], away: odd_days(n) }
    :gone_for_a_year => Habits { away: List.filled_by(20, i => (i * 72, i * 72 + 72 + n % 9)) }
    :odd_weeks => Habits { away: List.filled_by(20, i => (i * 56, i * 56 + 28 + n % 9)) }
    :between_shifts => only_home_for(List.filled_by(19, i => 5 + 2 * (i * 38 + n % 38)))
  })
}

fn odd_days(n: Int) -> List<(Int, Int)> {
  List.filled_by(20, i => (i * (20 + n % 50), i * (20 + n % 50) + 4))
}

// The last operator delivers to Salem.
fn Shape.state(self, everyone: [Habits]) -> State {
  var state = State {}
  closed = List.filled_by(full_until, at => at).filter(at => @is_closed(at))
  for i in 0..30 {
    id = i.zero_pad(2)
    delay = if @is_staggered { 29 - i } else { 0 }
    slots = List.filled_by(28, at => Slot { start: at * quarter + delay, minutes: 30 })
    var net = Net { manager: "0", name: id, frequency: "", quota: 1, slots }
    if @closed is :cancelled_weekdays {
      net.cancelled = closed.map(at => minute(at) + delay)
    } else {
      for at in closed {
        state.places.insert((id, minute(at) + delay, "other"), Place {})
      }
    }

    state.nets.insert(id, net)
    for n, habits in everyone {
      days = Days.of(habits.days.map(number => Weekday.all[number]))
      state.attendance.insert((n.zero_pad(5), id), Attendance { days })
    }
  }

  for n, habits in everyone {
    periods = habits.away.map(((from, to)) => Period { from: minute(from), until: minute(to) })
    state.away.insert(n.zero_pad(5), Away { periods })
  }

  state.coverage.insert(("salem", (everyone.size - 1).zero_pad(5)), Coverage { town: "Salem" })
  state
}

// Returns the quarter in which the last operator first gets the message.
fn Shape.flood(self, everyone: [Habits]) -> Int {
  var has_it = List.filled_by(everyone.size, n => n == 0), at = -1
  numbers = List.filled_by(everyone.size, n => n)
  while not has_it[everyone.size - 1] {
    at += 1
    if @is_closed(at) { continue }
    present = numbers.filter(n => everyone[n].has(at))
    if present.any(n => has_it[n]) {
      for n in present { has_it[n] = true }
    }
  }

  at
}

test "no mix of closed meetings, shifts and absences stalls a search" (shape: Shape) {
  set_time_limit(5m)
  everyone = shape.everyone(200)
  state = shape.state(everyone)

  // A test counts steps for CPU time, so this limit is the same on any machine.
  route = tasks.isolated(limits: tasks.Limits { cpu: :total(3s) }, () => {
    routing.earliest_route(state, 0.zero_pad(5), monday, "salem")
  })

  expect route?.arrives == minute(shape.flood(everyone)) + 30
}
