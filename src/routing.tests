import random
import ./dates { monday }
import ./nets { Net, Quota }
import ./presence { Away, Days, Period }
import ./profiles { Attendance, Coverage }
import ./schedule { Slot, Weekday, day, week }
import ./state { Place }

fn hour(n: Int) -> Minute { monday + n * 60 }

// Adds a net that meets once a week, between two hours that count from the beginning of Monday.
fn State.add_net(edit self, id: Str, starts: Int, ends: Int, roster: [Str], quota: Quota = 1) {
  slots: List<Slot> = [Slot { start: starts * 60, minutes: (ends - starts) * 60 }]
  @nets.insert(id, Net { manager: "ann", name: id, frequency: "", quota, slots })
  for operator in roster { @attendance.put((operator, id), Attendance {}) }
}

fn State.cover(edit self, operator: Str) {
  @coverage.put(("salem", operator), Coverage { town: "Salem" })
}

fn State.route_from_ann(self, since: Minute) -> Route? {
  earliest_route(self, "ann", since, "salem")
}

// Describes the route as "valley>bob hill>cal 21", which ends with the hour that it arrives.
fn State.summary(self, since: Minute) -> Text {
  route = @route_from_ann(since) else return "none"
  route.hops.map(hop => "{hop.net}>{hop.to} ").join("") + "{(route.arrives - monday) / 60}"
}

test "two hops today beat one tomorrow, until the first is missed" {
  var state = State {}
  state.add_net("direct", 43, 44, ["ann", "cal"])
  state.add_net("valley", 18, 19, ["ann", "bob"])
  state.add_net("hill", 20, 21, ["bob", "cal"])
  expect state.summary(hour(9)) == "none"

  state.cover("cal")
  expect state.summary(hour(9)) == "valley>bob hill>cal 21"
  expect state.summary(hour(19) - 1) == "valley>bob hill>cal 21"
  expect state.summary(hour(19)) == "direct>cal 44"

  state.cover("ann")
  expect state.summary(hour(9)) == "9"
}

test "the next net has to end after the last one, though it may have begun" {
  for (ends, arrives) in [(18, 186), (19, 187), (20, 20)] {
    var state = State {}
    state.add_net("valley", 18, 19, ["ann", "bob"])
    state.add_net("hill", 17, ends, ["bob", "cal"])
    state.cover("cal")
    expect state.summary(hour(9)) == "valley>bob hill>cal {arrives}"
  }
}

test "of two meetings that end together, the one with whoever had the message first is taken" {
  (direct, relayed) = each(("a", "b"), ("b", "a"))
  var state = State {}
  state.add_net("valley", 18, 19, ["ann", "abe"])
  state.add_net(direct, 20, 21, ["ann", "cal"])
  state.add_net(relayed, 20, 21, ["abe", "cal"])
  state.cover("cal")
  expect state.summary(hour(9)) == "{direct}>cal 21"
}

test "full meetings are passed over, however many weeks that takes" {
  var state = State {}
  state.add_net("valley", 18, 19, ["ann", "bob"], quota: 2)
  state.cover("bob")
  for weeks in 0..200 {
    for message in ["a", "b"] {
      expect state.summary(hour(9)) == "valley>bob {19 + weeks * 168}"
      state.places.insert(("valley", hour(18) + weeks * week, message), Place {})
    }
  }
}

test "a route may have as many hops as there are nets" {
  var state = State {}
  for i in 0..2_000 {
    state.add_net("net {i}", 18, 19, [if i == 0 { "ann" } else { "op {i}" }, "op {i + 1}"])
  }

  state.cover("op 2000")
  expect state.route_from_ann(hour(9))?.hops.size == 2_000
}

// ## A plain version

// A small world, in which nets meet on a grid of half days so that there are many ties.
type Who = ann | bob | cal | dee | eve
type HalfDay = Int where 0 <= it < 14
type HalfDays = Int where 1 <= it <= 2
type FullWeeks = Int where 0 <= it <= 2
data ModelSlot { starts: HalfDay, length: HalfDays, full_weeks: FullWeeks }
data ModelNet { roster: [Who; 3], slot: ModelSlot }
type ModelNets = List<ModelNet> where it.size <= 8

// Steps through time, and as each meeting with room ends, gives the message to everyone in it if
// one of them had it before. Returns the first half day on which a deliverer has it.
fn flood(nets: [ModelNet], deliverers: [Who], since: Int) -> Int? {
  var have: List<Who> = [:ann]
  for now in since..since + 14 * 8 {
    had = copy have
    for net in nets {
      began = now - net.slot.length
      is_full = 0 <= began < 14 * net.slot.full_weeks
      is_ending = now > since and (began + 14) % 14 == net.slot.starts
      if is_ending and not is_full and net.roster.any(who => had.has(who)) {
        have.extend(net.roster)
      }
    }

    if deliverers.any(who => have.has(who)) { return now }
  }

  none
}

test "a route arrives just when flooding every net would get there" (
  nets: ModelNets,
  deliverers: [Who; 2],
  since: HalfDay,
) {
  var state = State {}
  for i, ModelNet { roster, slot } in nets {
    starts = slot.starts * 12
    state.add_net("net {i}", starts, starts + slot.length * 12, roster.map(who => who.name))
    for weeks in 0..slot.full_weeks {
      state.places.insert(("net {i}", hour(starts) + weeks * week, "other"), Place {})
    }
  }

  for who in deliverers { state.cover(who.name) }

  expected = flood(nets, deliverers, since).map(half_day => hour(half_day * 12))
  expect state.route_from_ann(hour(since * 12))?.arrives == expected
}

// ## The same, with days, time away and cancellations
//
// Times are in quarter days. Nets meet at the start of some of them, for one, and nothing is ruled
// out after the third week, except by its weekday.

const quarter = day / 4
const horizon = 3 * 28

data Seat { who: Who, days: List<Int> }
data BusyNet { seats: List<Seat>, slots: Set<Int>, cancelled: Set<Int>, full: Set<Int> }
data Busy { nets: List<BusyNet>, away: List<(Who, Int, Int)> }

fn some_of(edit rng: random.Rng, count: Int, below: Int) -> Set<Int> {
  Set.of(List.filled_by(count, _ => rng.below(below)))
}

fn Busy.new(seed: u64) -> Busy {
  var rng = random.new(seed)
  nets = List.filled_by(1 + rng.below(3), _ => BusyNet {
    seats: some_of(edit rng, 6, 5)
      .keys()
      .map(who => Seat { who: Who.all[who], days: some_of(edit rng, 1 + rng.below(9), 7).keys() }),
    slots: some_of(edit rng, 1 + rng.below(28), 28),
    cancelled: some_of(edit rng, rng.below(40), horizon),
    full: some_of(edit rng, rng.below(20), horizon),
  })

  away = List.filled_by(rng.below(30), _ => {
    from = rng.below(horizon)
    (Who.all[rng.below(5)], from, min(from + 1 + rng.below(30), horizon))
  })

  Busy { nets, away }
}

// Returns who will be at the net in this quarter day, which is nobody unless it takes messages
// then.
fn Busy.present(self, net: BusyNet, now: Int) -> List<Who> {
  if not net.slots.has(now % 28) or net.cancelled.has(now) or net.full.has(now) { return [] }
  regulars = net.seats.filter(seat => seat.days.has(now / 4 % 7)).map(seat => seat.who)
  regulars.filter(
    who => not @away.any(((gone, from, until)) => gone == who and from <= now < until)
  )
}

fn Busy.flood(self, deliverer: Who, since: Int) -> Int? {
  var have: Set<Who> = Set.of([Who.ann])
  for now in since..horizon + 5 * 28 {
    if have.has(deliverer) { return now }
    had = copy have
    for net in @nets {
      present = @present(net, now)
      if present.any(who => had.has(who)) { have.extend(present) }
    }
  }

  none
}

fn Busy.state(self) -> State {
  var state = State {}
  for i, net in @nets {
    id = "{i}"
    slots = net.slots.keys().sorted().map(at => Slot { start: at * quarter, minutes: quarter })
    cancelled = net.cancelled.map(at => monday + at * quarter).sorted()
    state.nets.insert(id, Net {
      manager: "ann",
      name: id,
      frequency: "",
      quota: 1,
      slots,
      cancelled,
    })

    for at in net.full {
      state.places.insert((id, monday + at * quarter, "other"), Place {})
    }

    for seat in net.seats {
      days = Days.of(seat.days.map(number => Weekday.all[number]))
      state.attendance.insert((seat.who.name, id), Attendance { days })
    }
  }

  for who in Who.all {
    periods = @away.filter(period => period.0 == who).map(((_, from, until)) => Period {
      from: monday + from * quarter,
      until: monday + until * quarter,
    })

    state.away.insert(who.name, Away { periods: periods.sorted_by(period => period.from) })
  }

  state
}

test "a route arrives just when flooding the meetings that take place would get there" (
  seed: u64,
  since: HalfDay,
) {
  board = Busy(seed)
  for deliverer in Who.all {
    var state = board.state()
    state.cover(deliverer.name)

    // Meetings are on the air as the search begins.
    route = state.route_from_ann(monday + since * quarter + 1)
    expected = board.flood(deliverer, since).map(at => max(at * quarter, since * quarter + 1))
    expect route.map(found => found.arrives - monday) == expected

    for hop in route?.hops else [] {
      net = board.nets[hop.net.to_int() else panic("its id is its position")]
      present = board.present(net, (hop.meeting.starts - monday) / quarter).map(who => who.name)
      expect present.has(hop.from) and present.has(hop.to)
    }
  }
}

test "one search tells whether each operator has a route, whenever they set out" (
  seed: u64,
  since: HalfDay,
  later: u8,
  deliverer: Who,
) {
  var state = Busy(seed).state(), others = List<Reach>()
  state.cover(deliverer.name)
  reach = Reach(state, "ann", monday + since * quarter)
  time = monday + Int(later) * quarter
  for who in Who.all {
    answer = reach.has_route_from(state, who.name, "salem", edit others)
    expect answer == (earliest_route(state, who.name, time, "salem") is not none)
    if reach.includes(who.name) {
      expect one_search_tells_for_all(state, reach, who.name, time, "salem", answer)
    }
  }
}
