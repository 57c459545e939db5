// Fills a board to the limits in NOTES.md, which would take too many requests in a scene.
import bytes { Bytes }
import server/saved_state
import ./custody { Message, Miss, Record, Status }
import ./dates { monday }
import ./nets { Net }
import ./operators { Operator }
import ./presence { Away, Period }
import ./profiles { Attendance, Coverage }
import ./relay { ClaimForm }
import ./routing { Hop }
import ./schedule { Meeting, Slot, day, moment_of, week }
import ./state { State }
import ./upkeep
import ./views

// These are as long as the server's ids.
const ann = "m000000000000000000000000000000a1"
const bob = "m000000000000000000000000000000b1"

// Ann can reach Bob, who delivers to Salem, on any morning by the busy net, or on Sunday evening by
// the quiet one.
fn two_nets() -> State {
  var state = State {}
  mornings = List.filled_by(7, i => Slot { start: i * day + 9 * 60, minutes: 30 })
  sunday: List<Slot> = [Slot { start: 6 * day + 19 * 60, minutes: 30 }]
  for (id, slots) in [("busy", mornings), ("quiet", sunday)] {
    state.nets.insert(id, Net { manager: bob, name: id, frequency: "", quota: 1_000, slots })
    for operator in [ann, bob] { state.attendance.insert((operator, id), Attendance {}) }
  }

  state.operators.insert(ann, Operator { call_sign: "W1ANN" })
  state.operators.insert(bob, Operator { call_sign: "W1BOB" })
  state.coverage.insert(("salem", bob), Coverage { town: "Salem" })
  state
}

// Adds a message that Ann holds, and claims the hop that she's offered for it.
fn add_and_claim(edit state: State, message: Message) -> Hop {
  id = "{state.messages.size()}"
  state.messages.insert(id, message)
  hop = relay.claimable_hop(state, id, ann, "W1BOB", monday) else panic("Ann has a way to Bob")
  form = ClaimForm { net: hop.net, starts: views.timestamp(hop.meeting.starts), to: "W1BOB" }
  _ = relay.claim_as(edit state, id, ann, form, hop, monday)
  hop
}

test "a message goes around a net that can take no more claims, until one of them ends" {
  var state = two_nets()
  message = well_traveled(handovers: 5, misses: 4)  // the longest history that counts as one claim
  for _ in 0..5_000 { expect add_and_claim(edit state, message).net == "busy" }

  expect add_and_claim(edit state, message).net == "quiet"

  _ = relay.release_as(edit state, "0", ann, monday)
  expect add_and_claim(edit state, message).net == "busy"
}

test "routes go around an operator who has the most claims, until they go away" {
  var state = two_nets()
  message = well_traveled(handovers: 0, misses: 990)  // Each of these counts as 100 claims.
  for _ in 0..100 { _ = add_and_claim(edit state, message) }

  // There's room on a third net, where Cal and Dee meet the two of them.
  hill = Net {
    manager: bob,
    name: "hill",
    frequency: "",
    quota: 1,
    slots: [Slot { start: 0, minutes: 30 }],
  }

  state.nets.insert("hill", hill)
  for operator in [ann, bob, "cal", "dee"] {
    state.attendance.insert((operator, "hill"), Attendance {})
  }

  state.coverage.insert(("dover", "dee"), Coverage { town: "Dover" })
  meeting = Meeting { starts: monday, ends: monday + 30 }
  expect routing.earliest_route(state, "cal", monday, "dover") is not none
  for (from, to, town) in [("cal", bob, "salem"), (ann, "dee", "dover")] {
    expect routing.earliest_route(state, from, monday, town) is none
    expect not routing.can_make_now(state, Hop { net: "hill", meeting, from, to }, monday)
  }

  _ = relay.release_as(edit state, "0", ann, monday)
  expect routing.earliest_route(state, "cal", monday, "salem") is not none
  expect routing.earliest_route(state, ann, monday, "dover") is not none

  state.away.put(bob, Away { periods: [Period { from: monday, until: monday + week }] })
  upkeep.end_claims_during_absence(edit state, bob, monday)
  expect state.places.size() == 0
}

// A message of the largest size, which Ann holds after this many handovers and misses.
fn well_traveled(handovers: Int, misses: Int) -> Message {
  var message = Message(ann, moment_of(0), "Salem", "A".repeat(500), "A ".repeat(1_000))
  meeting = Meeting { starts: monday - day, ends: monday }
  for i in 0..handovers + misses {
    to = if i == handovers - 1 { ann } else { bob }
    message.claim_hop(Hop { net: "n".repeat(32), meeting, from: message.last_holder(), to })
    if i < handovers {
      _ = message.confirm(to, 1_000, moment_of(meeting.starts))
    } else {
      message.end_claim(meeting.ends)
    }
  }

  message
}

// Only the store can encode a Message. These are the parts of one that can be large.
data Row is Bytes { record: Record?, misses: List<Miss> }

// Fills the busy net with claims, and returns about how much it would take to write them all.
fn bytes_to_close(message: Message) -> Int {
  var state = two_nets(), claims = 0
  while add_and_claim(edit state, message).net == "busy" { claims += 1 }

  claims * bytes.encode(Row { record: message.record_for(ann), misses: message.misses }).size
}

const max_change_bytes = saved_state.Options {}.max_change_bytes

test "a net can be closed when it's full of messages that have made 100 hops" {
  expect bytes_to_close(well_traveled(100, 0)) <= max_change_bytes
}

type Tried = Int where 0 <= it < 1_000

// Half of what a change may write leaves room for the places and indexes.
test "a net can be closed whatever its claimed messages have been through" (a: Tried, b: Tried) {
  set_time_limit(5m)
  message = well_traveled(handovers: min(a, b), misses: (a - b).abs())
  expect bytes_to_close(message) <= max_change_bytes / 2
}
