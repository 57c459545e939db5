import ./nets { Net, Quota }
import ./profiles { Attendance, Coverage }
import ./schedule { Slot, day, week }
import ./state { Place }

const monday = 2_982 * week + 4 * day  // 2027-03-01

fn hour(n: Int) -> Minute { monday + n * 60 }

// Adds a net that meets once a week, between two hours that count from the beginning of Monday.
fn State.add_net(edit self, id: Str, starts: Int, ends: Int, roster: [Str], quota: Quota = 1) {
  slots: List<Slot> = [Slot { start: starts * 60, minutes: (ends - starts) * 60 }]
  @nets.insert(id, Net { manager: "ann", name: id, frequency: "", quota, slots })
  for operator in roster { @attendance.put((operator, id), Attendance {}) }
}

fn State.cover(edit self, operator: Str) {
  @coverage.put(("salem", operator), Coverage { town: "Salem" })
}

fn State.route_from_ann(self, since: Minute) -> Route? {
  earliest_route(self, "ann", since, "salem")
}

// Describes the route as "valley>bob hill>cal 21", which ends with the hour that it arrives.
fn State.summary(self, since: Minute) -> Text {
  route = @route_from_ann(since) else return "none"
  route.hops.map(hop => "{hop.net}>{hop.to} ").join("") + "{(route.arrives - monday) / 60}"
}

test "two hops today beat one tomorrow, until the first is missed" {
  var state = State {}
  state.add_net("direct", 43, 44, ["ann", "cal"])
  state.add_net("valley", 18, 19, ["ann", "bob"])
  state.add_net("hill", 20, 21, ["bob", "cal"])
  expect state.summary(hour(9)) == "none"

  state.cover("cal")
  expect state.summary(hour(9)) == "valley>bob hill>cal 21"
  expect state.summary(hour(19) - 1) == "valley>bob hill>cal 21"
  expect state.summary(hour(19)) == "direct>cal 44"

  state.cover("ann")
  expect state.summary(hour(9)) == "9"
}

test "the next net has to end after the last one, though it may have begun" {
  for (ends, arrives) in [(18, 186), (19, 187), (20, 20)] {
    var state = State {}
    state.add_net("valley", 18, 19, ["ann", "bob"])
    state.add_net("hill", 17, ends, ["bob", "cal"])
    state.cover("cal")
    expect state.summary(hour(9)) == "valley>bob hill>cal {arrives}"
  }
}

test "full meetings are passed over, however many weeks that takes" {
  var state = State {}
  state.add_net("valley", 18, 19, ["ann", "bob"], quota: 2)
  state.cover("bob")
  for weeks in 0..200 {
    for message in ["a", "b"] {
      expect state.summary(hour(9)) == "valley>bob {19 + weeks * 168}"
      state.places.insert(("valley", hour(18) + weeks * week, message), Place {})
    }
  }
}

test "a route may have as many hops as there are nets" {
  var state = State {}
  for i in 0..2_000 {
    state.add_net("net {i}", 18, 19, [if i == 0 { "ann" } else { "op {i}" }, "op {i + 1}"])
  }

  state.cover("op 2000")
  expect state.route_from_ann(hour(9))?.hops.size == 2_000
}

// ## A plain version

// A small world, in which nets meet on a grid of half days so that there are many ties.
type Who = ann | bob | cal | dee | eve
type HalfDay = Int where 0 <= it < 14
type HalfDays = Int where 1 <= it <= 2
type FullWeeks = Int where 0 <= it <= 2
data ModelSlot { starts: HalfDay, length: HalfDays, full_weeks: FullWeeks }
data ModelNet { roster: [Who; 3], slot: ModelSlot }
type ModelNets = List<ModelNet> where it.size <= 8

// Steps through time, and as each meeting with room ends, gives the message to everyone in it if
// one of them had it before. Returns the first half day on which a deliverer has it.
fn flood(nets: [ModelNet], deliverers: [Who], since: Int) -> Int? {
  var have: List<Who> = [:ann]
  for now in since..since + 14 * 8 {
    had = copy have
    for net in nets {
      began = now - net.slot.length
      is_full = 0 <= began < 14 * net.slot.full_weeks
      is_ending = now > since and (began + 14) % 14 == net.slot.starts
      if is_ending and not is_full and net.roster.any(who => had.has(who)) {
        have.extend(net.roster)
      }
    }

    if deliverers.any(who => have.has(who)) { return now }
  }

  none
}

test "a route arrives just when flooding every net would get there" (
  nets: ModelNets,
  deliverers: [Who; 2],
  since: HalfDay,
) {
  var state = State {}
  for i, ModelNet { roster, slot } in nets {
    starts = slot.starts * 12
    state.add_net("net {i}", starts, starts + slot.length * 12, roster.map(who => who.name))
    for weeks in 0..slot.full_weeks {
      state.places.insert(("net {i}", hour(starts) + weeks * week, "other"), Place {})
    }
  }

  for who in deliverers { state.cover(who.name) }

  expected = flood(nets, deliverers, since).map(half_day => hour(half_day * 12))
  expect state.route_from_ann(hour(since * 12))?.arrives == expected
}
