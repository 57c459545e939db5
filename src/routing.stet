// Finds a message's earliest route. Routes aren't stored. Each is worked out from the schedules,
// rosters and places as they are when it's asked for, so none can go stale.
import ./profiles
import ./schedule { Meeting, Minute }
import ./state { State }

// One operator passes a message to another, at a meeting of a net that they both attend. Routes
// count the message as there when the meeting ends, since it may be passed at any time until then.
pub data Hop { net: Text, meeting: Meeting, from: Text, to: Text }

// There are no hops if the holder delivers to the town.
pub data Route { hops: List<Hop>, deliverer: Text, arrives: Minute }

// Returns the net's first meeting that ends after `time` and has room for another message.
pub fn next_open_meeting(state: State, net_id: Str, time: Minute) -> Meeting? {
  net = try state.nets.get(net_id)
  var first: Meeting? = none
  for slot in net.slots {
    var meeting = slot.next_meeting(time)
    while places_taken(state, net_id, meeting) >= net.quota {
      meeting = slot.next_meeting(meeting.ends)
    }

    if first is some(other) and other.ends <= meeting.ends { continue }
    first = meeting
  }

  first
}

pub fn places_taken(state: State, net_id: Str, meeting: Meeting) -> Int {
  state.places.count_under((net_id, meeting.starts))
}

// How soon each operator can get a message that `origin` has at the time `since`. One of these
// serves all of the messages that an operator holds.
pub type Reach { origin: Text, since: Minute, last_hops: Map<Text, Hop> = Map() }

fn Reach.arrival(self, operator: Str) -> Minute? {
  if operator == @origin { @since } else { @last_hops.get(operator)?.meeting.ends }
}

// Dijkstra's search. Operators are visited in the order that the message can reach them, so each
// net is only looked at once, for the first of its operators.
type Search {
  reach: Reach,
  waiting: Heap<(Minute, Text)> = Heap(),
  boarded: Map<Text, Minute> = Map(),  // when the message is ready for each net
}

pub fn Reach.new(state: State, origin: Str, since: Minute) -> Reach {
  var search = Search { reach: Reach { origin, since } }
  search.waiting.push((since, origin), (a, b) => a < b)
  while search.waiting.pop((a, b) => a < b) is some((time, operator)) {
    // Otherwise a sooner way to this operator was found after this one.
    if search.reach.arrival(operator) == time { search.visit(state, operator, time) }
  }

  search.reach
}

fn Search.visit(edit self, state: State, operator: Str, time: Minute) {
  for net in profiles.nets_of(state, operator) {
    if @boarded.get(net) is some(earlier) and earlier <= time { continue }
    if next_open_meeting(state, net, time) is some(meeting) {
      for to in profiles.roster_of(state, net) {
        if @reach.arrival(to) is some(known) and known <= meeting.ends { continue }
        @reach.last_hops[to] = Hop { net, meeting, from: operator, to }
        @waiting.push((meeting.ends, to), (a, b) => a < b)
      }
    }

    @boarded[net] = time
  }
}

// Returns the earliest route to anyone who delivers to the town, or none if there's no way there.
pub fn Reach.route_to(self, state: State, town_key: Str) -> Route? {
  var first: (Text, Minute)? = none
  for operator in profiles.deliverers_to(state, town_key) {
    arrives = @arrival(operator) else continue
    if first is some((_, other)) and other <= arrives { continue }
    first = (operator, arrives)
  }

  (deliverer, arrives) = try first
  Route { hops: @hops_to(deliverer), deliverer, arrives }
}

fn Reach.hops_to(self, operator: Str) -> List<Hop> {
  if operator == @origin { return [] }
  hop = @last_hops.get(operator) else panic("every hop starts at an operator who was reached")
  var hops = @hops_to(hop.from)
  hops.push(hop)
  hops
}
