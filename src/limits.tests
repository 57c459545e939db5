// Fills a board to the limits in NOTES.md, which would take too many requests in a scene.
import ./custody { Message }
import ./nets { Net }
import ./operators { Operator }
import ./profiles { Attendance, Coverage }
import ./relay { ClaimForm }
import ./routing { Hop }
import ./schedule { Slot, day, moment_of, week }
import ./state { State }
import ./views

const monday = 2_982 * week + 4 * day  // 2027-03-01

// Ann can reach Bob, who delivers to Salem, on any morning by the busy net, or on Sunday evening by
// the quiet one.
fn two_nets() -> State {
  var state = State {}
  mornings = List.filled_by(7, i => Slot { start: i * day + 9 * 60, minutes: 30 })
  sunday: List<Slot> = [Slot { start: 6 * day + 19 * 60, minutes: 30 }]
  for (id, slots) in [("busy", mornings), ("quiet", sunday)] {
    state.nets.insert(id, Net { manager: "bob", name: id, frequency: "", quota: 1_000, slots })
    for operator in ["ann", "bob"] { state.attendance.insert((operator, id), Attendance {}) }
  }

  state.operators.insert("ann", Operator { call_sign: "W1ANN" })
  state.operators.insert("bob", Operator { call_sign: "W1BOB" })
  state.coverage.insert(("salem", "bob"), Coverage { town: "Salem" })
  state
}

// Adds a message that Ann holds, and claims the hop that she's offered for it.
fn add_and_claim(edit state: State, message: Message) -> Hop {
  id = "{state.messages.size()}"
  state.messages.insert(id, message)
  hop = relay.offered_hop(state, id, "ann", monday) else panic("Ann has a way to Bob")
  form = ClaimForm { net: hop.net, starts: views.timestamp(hop.meeting.starts), to: "W1BOB" }
  _ = relay.claim_as(edit state, id, "ann", form, hop, monday)
  hop
}

test "a message goes around a net that can take no more claims, until one of them ends" {
  var state = two_nets()
  message = Message("ann", moment_of(monday), "Salem", "Gran", "HOME SUNDAY")
  for _ in 0..5_000 { expect add_and_claim(edit state, message).net == "busy" }

  expect add_and_claim(edit state, message).net == "quiet"

  _ = relay.release_as(edit state, "0", "ann", monday)
  expect add_and_claim(edit state, message).net == "busy"
}
