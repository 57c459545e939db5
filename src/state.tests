// These tests break each rule in `State.rules` on purpose. The routes never do, so nothing else
// would notice if a rule were weakened or removed.
import ./presence { Days, Period }
import ./routing { Hop }
import ./schedule { Meeting, Slot, Weekday, day, moment_of }

// Returns the name of the rule that refuses this edit, or none if it's allowed.
fn refusal(before: State, user_id: Str, now: Moment, make_edit: fn(edit State)) -> Text? {
  var after = copy before, tx = saved_state.fake_tx(user_id, now)
  make_edit(edit after)
  saved_state.run_rules(before, after, edit tx)
  tx.broken_rule.map(broken => "{broken.text()}")
}

test "a call sign never changes" {
  var state = State {}
  state.operators.insert("ann", Operator { call_sign: "W1ANN" })
  rule = "a call sign never changes"
  expect refusal(state, "ann", Moment.epoch(), after => after.operators.remove("ann")) == rule
  expect refusal(state, "ann", Moment.epoch(), after => {
    after.operators.put("ann", Operator { call_sign: "W1BOB" })
  }) == rule
}

test "only its manager can change a net" {
  net = Net { manager: "ann", name: "Valley", frequency: "3.975 MHz", quota: 1, slots: [] }
  var state = State {}
  state.nets.insert("valley", net)
  rule = "only its manager can change a net"
  renamed = Net { ..net, name: "Vale" }
  expect refusal(state, "ann", Moment.epoch(), after => after.nets.put("valley", renamed)) is none
  expect refusal(state, "bob", Moment.epoch(), after => after.nets.put("valley", renamed)) == rule
  expect refusal(state, "bob", Moment.epoch(), after => after.nets.remove("valley")) == rule
  expect refusal(state, "bob", Moment.epoch(), after => after.nets.insert("hill", net)) == rule
}

test "a net is never removed, even by its manager" {
  expect refusal(valley(), "ann", Moment.epoch(), after => after.nets.remove("valley"))
    == "a net is never removed"
}

test "nobody is volunteered by someone else" {
  for (user_id, is_refused) in [("ann", false), ("bob", true)] {
    for_net = refusal(State {}, user_id, Moment.epoch(), after => {
      after.attendance.put(("ann", "valley"), Attendance {})
    })

    for_town = refusal(State {}, user_id, Moment.epoch(), after => {
      after.coverage.put(("salem", "ann"), Coverage { town: "Salem" })
    })

    expect (for_net == "nobody is volunteered by someone else") == is_refused
    expect for_town == for_net
  }
}

const to_bob = Hop {
  net: "valley",
  meeting: Meeting { starts: 60, ends: 90 },
  from: "ann",
  to: "bob",
}

fn from_ann(text: Str = "HOME SUNDAY") -> Message {
  Message("ann", moment_of(0), "Salem", "Gran", text)
}

fn passed_to_bob() -> Message {
  var message = from_ann()
  message.claim_hop(to_bob)
  _ = message.confirm("bob", 2, moment_of(70))
  message
}

test "a message and its history are never rewritten" {
  var delivered = passed_to_bob(), missed = from_ann()
  missed.claim_hop(to_bob)
  delivered.deliver("bob", moment_of(80))
  rule = "a message and its history are never rewritten"
  changes: List<(Message?, Message?)> = [
    (none, passed_to_bob()),
    (none, Message("bob", moment_of(0), "Salem", "Gran", "FORGED")),
    (from_ann(), from_ann("HOME MONDAY")),
    (from_ann(), none),
    (passed_to_bob(), from_ann()),
    (missed.as_of(90), from_ann()),
    (delivered, passed_to_bob()),
  ]

  for (was, now) in changes {
    var state = State {}
    if was is some(message) { state.messages.put("m", message) }
    expect refusal(state, "ann", moment_of(70), after => {
      if now is some(message) {
        after.messages.put("m", message)
      } else {
        after.messages.remove("m")
      }
    }) == rule
  }
}

// Ann holds the message "m". She and Bob attend a net whose quota is 1.
fn valley() -> State {
  var state = State {}
  state.nets.insert("valley", Net {
    manager: "ann",
    name: "Valley",
    frequency: "3.975 MHz",
    quota: 1,
    slots: [Slot { start: 3 * day + 60, minutes: 30 }],  // 1970 began on a Thursday.
  })

  for operator in ["ann", "bob"] { state.attendance.insert((operator, "valley"), Attendance {}) }

  state.messages.insert("m", from_ann())
  state
}

test "only its manager takes someone else off a roster" {
  rule = "only its manager takes someone else off a roster"
  cases: List<(Text, Text?)> = [("ann", none), ("bob", none), ("cal", rule), ("", rule)]
  for (user_id, expected) in cases {
    expect refusal(valley(), user_id, moment_of(0), after => {
      after.attendance.remove(("bob", "valley"))
    }) == expected
  }
}

fn State.book(edit self, hop: Hop = to_bob) {
  var message = from_ann()
  message.claim_hop(hop)
  @messages.put("m", message)
  @places.put(("valley", 60, "m"), Place {})
}

test "a holder only claims a hop that can be made" {
  rule = "a holder only claims a hop that can be made"
  expect refusal(valley(), "ann", moment_of(89), after => after.book()) is none
  expect refusal(valley(), "ann", moment_of(90), after => after.book()) == rule
  expect refusal(valley(), "bob", moment_of(0), after => after.book()) == rule
  expect refusal(valley(), "ann", moment_of(0), after => after.book(Hop { ..to_bob, to: "cal" }))
    == rule

  for meeting in [Meeting { starts: 60, ends: 91 }, Meeting { starts: 61, ends: 91 }] {
    expect refusal(valley(), "ann", moment_of(0), after => after.book(Hop { ..to_bob, meeting }))
      == rule
  }
}

fn State.unbook(edit self, message: Message = from_ann()) {
  @messages.put("m", message)
  @places.remove(("valley", 60, "m"))
}

test "a claim only ends for a reason" {
  var state = valley()
  state.book()
  expect refusal(state, "ann", moment_of(0), after => after.unbook()) is none
  for user_id in ["bob", "cal", ""] {
    expect refusal(state, user_id, moment_of(89), after => after.unbook())
      == "a claim only ends for a reason"
  }

  expect refusal(state, "bob", moment_of(0), after => {
    after.attendance.remove(("bob", "valley"))
    after.unbook()
  }) is none
}

test "a cancelled meeting can't be claimed, and ends only its own claims" {
  var state = valley()
  _ = state.nets.update("valley", net => { net.cancelled = [60] })
  expect refusal(state, "ann", moment_of(0), after => after.book())
    == "a holder only claims a hop that can be made"

  state = valley()
  state.book()
  cases: List<(Int, Text?)> = [(60, none), (60 + 7 * day, "a claim only ends for a reason")]
  for (starts, expected) in cases {
    expect refusal(state, "ann", moment_of(0), after => {
      _ = after.nets.update("valley", net => { net.cancelled = [starts] })
      after.unbook()
    }) == expected
  }
}

fn State.come_on(edit self, operator: Str, weekday: Weekday) {
  @attendance.put((operator, "valley"), Attendance { days: Days.of([weekday]) })
}

test "a hop is only claimed on a day of both its operators, and new days only end one that isn't" {
  operator = each("ann", "bob")
  var state = valley()
  state.come_on(operator, :friday)
  expect refusal(state, "ann", moment_of(0), after => after.book())
    == "a holder only claims a hop that can be made"

  state = valley()
  state.book()
  cases: List<(Weekday, Text?)> = [(:friday, none), (:thursday, "a claim only ends for a reason")]
  for (weekday, expected) in cases {
    expect refusal(state, operator, moment_of(0), after => {
      after.come_on(operator, weekday)
      after.unbook()
    }) == expected
  }
}

fn State.go_away(edit self, operator: Str, from: Int, until: Int) {
  @away.put(operator, Away { periods: [Period { from, until }] })
}

test "only an operator says when they're away" {
  rule = "only an operator says when they're away"
  var state = valley()
  expect refusal(state, "bob", moment_of(0), after => after.go_away("bob", 0, 9)) is none
  expect refusal(state, "ann", moment_of(0), after => after.go_away("bob", 0, 9)) == rule

  state.go_away("bob", 0, 9)
  expect refusal(state, "ann", moment_of(0), after => after.away.remove("bob")) == rule
}

test "time away rules out a hop, and ends its claim, just if it has the meeting's start" {
  operator = each("ann", "bob")
  for (from, until, is_away) in [(60, 61, true), (0, 60, false), (61, 200, false)] {
    var state = valley()
    state.go_away(operator, from, until)
    expect refusal(state, "ann", moment_of(0), after => after.book())
      == if is_away { "a holder only claims a hop that can be made" } else { none }

    state = valley()
    state.book()
    expect refusal(state, operator, moment_of(0), after => {
      after.go_away(operator, from, until)
      after.unbook()
    }) == if is_away { none } else { "a claim only ends for a reason" }
  }
}

// Edits the net, which met from minute 60 until 90.
fn State.reschedule(edit self, starts: Int, ends: Int) {
  slot = Slot { start: 3 * day + starts, minutes: ends - starts }
  _ = @nets.update("valley", net => { net.slots = [slot] })
}

test "a new length only ends a claim if the new end has come, even the manager's own" {
  var state = valley()
  state.book()
  rule = "a claim only ends for a reason"
  cases: List<(Int, Int, Text?)> = [(60, 105, rule), (60, 71, rule), (60, 70, none), (61, 90, none)]
  for (starts, ends, expected) in cases {
    expect refusal(state, "ann", moment_of(70), after => {
      after.reschedule(starts, ends)
      after.unbook()
    }) == expected
  }
}

test "a claim only takes an end that its meeting has, and only before either end has come" {
  var state = valley()
  _ = state.nets.update("valley", net => { net.manager = "cal" })
  state.book()
  rule = "a holder only claims a hop that can be made"
  cases: List<(Int, Hop, Int, Text?)> = [
    (105, Hop { ..to_bob, meeting: Meeting { starts: 60, ends: 105 } }, 89, none),
    (105, Hop { ..to_bob, meeting: Meeting { starts: 60, ends: 105 } }, 90, rule),
    (105, Hop { ..to_bob, meeting: Meeting { starts: 60, ends: 106 } }, 89, rule),
    (105, Hop { ..to_bob, meeting: Meeting { starts: 60, ends: 105 }, to: "ann" }, 89, rule),
    (70, Hop { ..to_bob, meeting: Meeting { starts: 60, ends: 70 } }, 70, rule),
  ]

  for (ends, hop, minute, expected) in cases {
    expect refusal(state, "cal", moment_of(minute), after => {
      after.reschedule(60, ends)
      after.book(hop)
    }) == expected
  }
}

test "a lower quota only ends a claim that there's no longer room for" {
  var state = valley()
  state.book()
  state.messages.put("other", state.messages.get("m") else panic("it was just booked"))
  state.places.put(("valley", 60, "other"), Place {})
  expect refusal(state, "cal", moment_of(0), after => after.unbook()) is none
  expect refusal(state, "cal", moment_of(0), after => {
    after.unbook()
    after.messages.put("other", from_ann())
    after.places.remove(("valley", 60, "other"))
  }) == "a claim only ends for a reason"
}

fn miscounted(times: Int) -> Message {
  var message = from_ann()
  message.claim_hop(to_bob)
  for _ in 0..times { _ = message.confirm("bob", 9, moment_of(70)) }

  message
}

test "a miss is a claim that outlasted its meeting or was miscounted" {
  rule = "a miss is a claim that outlasted its meeting or was miscounted"
  var state = valley()
  state.book()
  missed = state.messages.get("m")?.as_of(90) else panic("it was just booked")
  expect refusal(state, "", moment_of(90), after => after.unbook(missed)) is none
  expect refusal(state, "", moment_of(90), after => after.unbook()) == rule
  expect refusal(state, "ann", moment_of(89), after => after.unbook(missed)) == rule
  expect refusal(state, "bob", moment_of(70), after => after.unbook(miscounted(3))) == rule

  state.messages.put("m", miscounted(2))
  expect refusal(state, "bob", moment_of(70), after => after.unbook(miscounted(3))) is none
  expect refusal(state, "cal", moment_of(70), after => after.unbook(miscounted(3))) == rule
  expect refusal(state, "", moment_of(90), after => after.unbook(missed)) == rule
}

test "a wrong count makes a release a miss, but lets nobody else end the claim" {
  var state = valley(), ended = miscounted(1)
  state.book()
  state.messages.put("m", ended)
  ended.end_claim(70)
  expect refusal(state, "ann", moment_of(70), after => after.unbook(ended)) is none
  expect refusal(state, each("bob", "cal"), moment_of(70), after => after.unbook(ended))
    == "a claim only ends for a reason"
}

test "only its receiver uses a claim's tries, and none is given back" {
  rule = "only its receiver uses a claim's tries, and none is given back"
  var state = valley()
  state.book()
  state.messages.put("m", miscounted(1))
  cases: List<(Text, Int, Text?)> = [
    ("bob", 2, none),
    ("ann", 2, rule),
    ("bob", 0, rule),
    ("ann", 0, rule),
  ]
  for (user_id, times, expected) in cases {
    expect refusal(
      state,
      user_id,
      moment_of(70),
      after => after.messages.put("m", miscounted(times)),
    ) == expected
  }
}

test "only the holder can follow a third wrong count with a new claim" {
  var state = valley(), claimed_again = miscounted(3)
  state.book()
  state.messages.put("m", miscounted(2))
  claimed_again.claim_hop(to_bob)
  expect refusal(state, "bob", moment_of(70), after => after.messages.put("m", claimed_again))
    == "only its receiver uses a claim's tries, and none is given back"
}

test "a wrong count stays on its message's record, once" {
  rule = "a wrong count stays on its message's record, once"
  var state = valley()
  state.book()
  state.messages.put("m", miscounted(1))
  expect refusal(state, "ann", moment_of(70), after => after.unbook()) == rule
  expect refusal(state, "bob", moment_of(70), after => after.messages.put("m", passed_to_bob()))
    == rule
}

test "a message has a place at each meeting that it uses" {
  rule = "a message has a place at each meeting that it uses"
  var state = valley()
  expect refusal(state, "ann", moment_of(0), after => {
    after.book()
    after.places.remove(("valley", 60, "m"))
  }) == rule

  state.book()
  expect refusal(state, "ann", moment_of(0), after => after.places.remove(("valley", 60, "m")))
    == rule

  state.messages.put("m", passed_to_bob())
  expect refusal(state, "ann", moment_of(0), after => after.places.remove(("valley", 60, "m")))
    == rule
}

test "a place belongs to a message that uses its meeting" {
  rule = "a place belongs to a message that uses its meeting"
  var state = valley()
  for id in ["m", "nothing"] {
    expect refusal(state, "ann", moment_of(0), after => {
      after.places.put(("valley", 60, id), Place {})
    }) == rule
  }

  state.book()
  expect refusal(state, "ann", moment_of(0), after => after.messages.put("m", from_ann())) == rule
  expect refusal(state, "ann", moment_of(0), after => {
    after.messages.put("m", from_ann())
    after.places.remove(("valley", 60, "m"))
  }) is none
}

test "no place is given beyond a meeting's quota" {
  var state = valley()
  state.places.insert(("valley", 60, "other"), Place {})
  expect refusal(state, "ann", moment_of(0), after => after.book())
    == "no place is given beyond a meeting's quota"
}

test "custody only passes to a hop's receiver, on the air" {
  rule = "custody only passes to a hop's receiver, on the air"
  cases: List<(Bool, Text, Int, Text?)> = [
    (true, "bob", 70, none),
    (true, "ann", 70, rule),
    (true, "bob", 59, rule),
    (true, "bob", 90, rule),
    (false, "bob", 70, rule),
  ]

  for (is_claimed, user_id, minute, expected) in cases {
    var state = valley()
    if is_claimed { state.book() }
    expect refusal(
      state,
      user_id,
      moment_of(minute),
      after => after.messages.put("m", passed_to_bob()),
    ) == expected
  }
}

test "only a holder who covers its town delivers a message" {
  rule = "only a holder who covers its town delivers a message"
  var delivered = from_ann()
  delivered.deliver("ann", moment_of(0))
  cases: List<(Text, Text, Text?)> = [
    ("ann", "salem", none),
    ("ann", "dover", rule),
    ("bob", "salem", rule),
  ]
  for (user_id, town, expected) in cases {
    var state = valley()
    state.coverage.insert((town, user_id), Coverage { town })
    expect refusal(state, user_id, moment_of(0), after => after.messages.put("m", delivered))
      == expected
  }
}
