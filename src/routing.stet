// Finds a message's earliest route. Routes aren't stored. Each is worked out from the schedules,
// rosters and places as they are when it's asked for, so none can go stale.
import ./profiles { attends, delivers }
import ./schedule { Meeting, Minute }
import ./state { State }

// One operator passes a message to another, at a meeting of a net that they both attend. Routes
// count the message as there when the meeting ends, since it may be passed at any time until then.
pub data Hop { net: Text, meeting: Meeting, from: Text, to: Text }

// A meeting is known by its start, so a hop is the same one if only its meeting's length changes.
pub fn Hop.is_same_but_for_end(self, other: Hop) -> Bool {
  (@net, @meeting.starts, @from, @to) == (other.net, other.meeting.starts, other.from, other.to)
}

// There are no hops if the holder delivers to the town.
pub data Route { hops: List<Hop>, deliverer: Text, arrives: Minute }

// An edit of a net or its roster may have to end all of its claims in one change. MessageIndexes
// says how many each message counts as.
const max_claims_per_net = 5_000

// ## What the claims mean

// The meeting is on the net's schedule, isn't cancelled and doesn't have its full quota, and the
// net takes claims.
pub spec fn is_open(state: State, net_id: Text, meeting: Meeting) -> Bool {
  state.nets.row(net_id) is some(net)
    and (any slot in net.slots { slot.gives(meeting) })
    and not net.cancelled.has(meeting.starts)
    and state.places.count_in(:under((net_id, meeting.starts))) < net.quota
    and takes_claims(state, net_id)
}

// A message that's ready at this time can make the hop.
pub spec fn can_make(state: State, hop: Hop, ready: Minute) -> Bool {
  attends(state, hop.from, hop.net)
    and attends(state, hop.to, hop.net)
    and is_open(state, hop.net, hop.meeting)
    and ready < hop.meeting.ends
}

// These two say who has the message after the first `count` hops, and when.
pub spec fn holder_after(origin: Text, hops: [Hop], count: Int) -> Text {
  if 0 < count <= hops.size { hops[count - 1].to } else { origin }
}

pub spec fn time_after(since: Minute, hops: [Hop], count: Int) -> Minute {
  if 0 < count <= hops.size { hops[count - 1].meeting.ends } else { since }
}

// A message that `origin` has at the time `since` can make each of the hops in turn.
pub spec fn can_follow(state: State, origin: Text, since: Minute, hops: [Hop]) -> Bool {
  every i, hop in hops {
    hop.from == holder_after(origin, hops, i) and can_make(state, hop, time_after(since, hops, i))
  }
}

// It can follow the route, to someone who delivers to the town.
pub spec fn is_route(
  state: State,
  origin: Text,
  since: Minute,
  town_key: Text,
  route: Route,
) -> Bool {
  can_follow(state, origin, since, route.hops)
    and route.deliverer == holder_after(origin, route.hops, route.hops.size)
    and route.arrives == time_after(since, route.hops, route.hops.size)
    and delivers(state, route.deliverer, town_key)
}

// No route arrives sooner than the one that was found, and if none was, there is none.
pub spec fn is_earliest(
  state: State,
  origin: Text,
  since: Minute,
  town_key: Text,
  found: Route?,
) -> Bool {
  (if found is some(route) { is_route(state, origin, since, town_key, route) })
    and every other: Route {
      if is_route(state, origin, since, town_key, other) {
        found is some(route) and route.arrives <= other.arrives
      }
    }
}

// There's a way onward from the hop's receiver, counted from its meeting's end, and no route that
// the holder could take instead arrives sooner.
pub spec fn is_as_soon_as_any(state: State, hop: Hop, since: Minute, town_key: Text) -> Bool {
  any onward: Route {
    is_route(state, hop.to, hop.meeting.ends, town_key, onward) and every other: Route {
      if is_route(state, hop.from, since, town_key, other) { onward.arrives <= other.arrives }
    }
  }
}

// ## Meetings

// Returns the net's first meeting that ends after `time`, isn't cancelled and has room.
pub fn next_open_meeting(state: State, net_id: Str, time: Minute) -> Meeting? {
  claim if result is some(found) { is_open(state, net_id, found) and time < found.ends }
  claim every other: Meeting {
    if is_open(state, net_id, other) and time < other.ends {
      result is some(found) and found.ends <= other.ends
    }
  }

  net = try state.nets.get(net_id)
  if not takes_claims(state, net_id) { return none }
  var first: Meeting? = none
  for slot in net.slots {
    invariant if first is some(found) { is_open(state, net_id, found) and time < found.ends }

    var meeting = slot.next_meeting(time)

    // Most slots are ruled out here, which saves counting their places.
    if first is some(other) and other.ends <= meeting.ends { continue }
    while net.is_cancelled(meeting.starts) or places_taken(state, net_id, meeting) >= net.quota {
      invariant slot.gives(meeting) and time < meeting.ends
      invariant every other: Meeting {
        if slot.gives(other) and is_open(state, net_id, other) and time < other.ends {
          meeting.ends <= other.ends
        }
      }

      meeting = slot.next_meeting(meeting.ends)
    }

    if first is some(other) and other.ends <= meeting.ends { continue }
    first = meeting
  }

  first
}

fn takes_claims(state: State, net_id: Str) -> Bool {
  state.messages.sum_by(it => it.net, net_id) < max_claims_per_net
}

pub fn places_taken(state: State, net_id: Str, meeting: Meeting) -> Int {
  state.places.count_under((net_id, meeting.starts))
}

// Returns true if a message that's ready now can make the hop, at its net's next open meeting.
pub fn is_next_hop(state: State, hop: Hop, now: Minute) -> Bool {
  claim if result { can_make(state, hop, now) }

  both_attend(state, hop) and next_open_meeting(state, hop.net, now) == hop.meeting
}

pub fn both_attend(state: State, hop: Hop) -> Bool {
  state.attendance.has((hop.from, hop.net)) and state.attendance.has((hop.to, hop.net))
}

// ## Routes

// Returns the earliest route for a message that `origin` has at the time `since`, or none if there
// is no way to its town.
pub fn earliest_route(state: State, origin: Str, since: Minute, town_key: Str) -> Route? {
  claim is_earliest(state, origin, since, town_key, result)
  claim if result?.hops.first() is some(hop) { is_next_hop(state, hop, since) }
  claim result?.hops.first()?.to != origin

  Reach(state, origin, since).route_to(state, town_key)
}

// Returns the earliest route's first hop with `to` as its receiver, or none unless that's another
// operator on its net, through whom the message would arrive just as soon.
pub fn first_hop_to(state: State, origin: Str, since: Minute, town_key: Str, to: Str) -> Hop? {
  claim if result is some(hop) { is_next_hop(state, hop, since) }
  claim match earliest_route(state, origin, since, town_key)?.hops.first() {
    some(offered) => if to != origin
        and attends(state, to, offered.net)
        and is_as_soon_as_any(state, Hop { ..offered, to }, since, town_key) {
      result == Hop { ..offered, to }
    } else {
      result is none
    }
    none => result is none
  }

  route = try earliest_route(state, origin, since, town_key)
  offered = try route.hops.first()
  if offered.to == to {
    prove is_route(state, to, offered.meeting.ends, town_key, Route {
      ..route,
      hops: route.hops[1..],
    })

    return offered
  }

  hop = Hop { ..offered, to }
  if to == origin or not both_attend(state, hop) { return none }
  onward = try earliest_route(state, to, hop.meeting.ends, town_key)
  if onward.arrives <= route.arrives { hop } else { none }
}

// How soon each operator can get a message that `origin` has at the time `since`. One of these
// serves all of the messages that an operator holds.
pub type Reach { origin: Text, since: Minute, last_hops: Map<Text, Hop> = Map() }

fn Reach.arrival(self, operator: Str) -> Minute? {
  if operator == @origin { @since } else { @last_hops.get(operator)?.meeting.ends }
}

spec fn Reach.has_by(self, operator: Text, time: Minute) -> Bool {
  @arrival(operator) is some(arrival) and arrival <= time
}

// Each operator who is reached gets the message by a hop that it can make.
spec fn Reach.is_sound(self, state: State) -> Bool {
  every operator: Text {
    if @last_hops.get(operator) is some(hop) {
      hop.to == operator
        and @since < hop.meeting.ends
        and @arrival(hop.from) is some(ready)
        and can_make(state, hop, ready)
        and if hop.from == @origin { next_open_meeting(state, hop.net, @since) == hop.meeting }
    }
  }
}

// No hop would get the message to anyone sooner.
spec fn Reach.is_complete(self, state: State) -> Bool {
  every hop: Hop {
    if @arrival(hop.from) is some(ready) and can_make(state, hop, ready) {
      @has_by(hop.to, hop.meeting.ends)
    }
  }
}

// The same, for the hops on one net of a message that's ready at this time.
spec fn Reach.has_used(self, state: State, net: Text, ready: Minute) -> Bool {
  every meeting: Meeting {
    every operator: Text {
      if is_open(state, net, meeting) and ready < meeting.ends and attends(state, operator, net) {
        @has_by(operator, meeting.ends)
      }
    }
  }
}

// Dijkstra's search. Operators are visited in the order that the message can reach them, so each
// net is only boarded once, by the first of its operators. The answer doesn't rest on that order.
type Search {
  reach: Reach,
  waiting: Heap<(Minute, Text)> = Heap(),
  boarded: Map<Text, Minute> = Map(),  // when the message is ready for each net
}

spec fn Search.has_boarded(self, net: Text, time: Minute) -> Bool {
  @boarded.get(net) is some(ready) and ready <= time
}

spec fn Search.has_visited(self, state: State, operator: Text, time: Minute) -> Bool {
  every net: Text {
    if attends(state, operator, net) { @has_boarded(net, time) }
  }
}

// What holds while the operator `visiting` is part way through their nets.
spec fn Search.is_on_track(self, state: State, visiting: (Minute, Text)?) -> Bool {
  @reach.is_sound(state)
    and (every net: Text {
      if @boarded.get(net) is some(ready) { @reach.has_used(state, net, ready) }
    })
    and every operator: Text {
      if @reach.arrival(operator) is some(time) {
        visiting == (time, operator)
          or @waiting.items().has((time, operator))
          or @has_visited(state, operator, time)
      }
    }
}

pub fn Reach.new(state: State, origin: Str, since: Minute) -> Reach {
  claim result.origin == origin and result.since == since
  claim result.is_sound(state) and result.is_complete(state)

  var search = Search { reach: Reach { origin, since } }
  search.waiting.push((since, origin), (a, b) => a < b)
  loop {
    invariant search.is_on_track(state, none)

    (time, operator) = search.waiting.pop((a, b) => a < b) else return search.reach

    // A sooner way to this operator may have been found since.
    if search.reach.arrival(operator) != time { continue }

    nets = profiles.nets_of(state, operator)
    for done, net in nets {
      invariant search.is_on_track(state, (time, operator))
      invariant every i in 0..done { search.has_boarded(nets[i], time) }

      search.board(state, net, operator, time)
    }

    prove search.has_visited(state, operator, time)
  }
}

// Passes the message to everyone on the net who wouldn't have it by the end of its next meeting.
fn Search.board(edit self, state: State, net: Str, from: Str, time: Minute) {
  proved require @is_on_track(state, (time, from))
  proved require @reach.arrival(from) == time and attends(state, from, net)
  claim @is_on_track(state, (time, from)) and @reach.arrival(from) == time
  claim @reach.origin == old @reach.origin and @reach.since == old @reach.since
  claim @has_boarded(net, time)
  claim every other: Text {
    if (old self).has_boarded(other, time) { @has_boarded(other, time) }
  }

  if @boarded.get(net) is some(earlier) and earlier <= time { return }
  if next_open_meeting(state, net, time) is some(meeting) {
    roster = profiles.roster_of(state, net)
    for done, to in roster {
      invariant @is_on_track(state, (time, from)) and @reach.arrival(from) == time
      invariant @reach.origin == old @reach.origin and @reach.since == old @reach.since
      invariant identical(@boarded, old @boarded)
      invariant every i in 0..done { @reach.has_by(roster[i], meeting.ends) }

      if @reach.arrival(to) is some(known) and known <= meeting.ends { continue }
      @reach.last_hops[to] = Hop { net, meeting, from, to }
      @waiting.push((meeting.ends, to), (a, b) => a < b)
    }
  }

  prove @reach.has_used(state, net, time)
  @boarded[net] = time
}

// Returns the earliest route to anyone who delivers to the town, or none if there's no way there.
pub fn Reach.route_to(self, state: State, town_key: Str) -> Route? {
  proved require @is_sound(state) and @is_complete(state)
  claim is_earliest(state, @origin, @since, town_key, result)
  claim if result?.hops.first() is some(hop) { is_next_hop(state, hop, @since) }
  claim result?.hops.first()?.to != @origin

  prove every other: Route {
    if is_route(state, @origin, @since, town_key, other) { @has_by(other.deliverer, other.arrives) }
  } by {
    nothing_is_sooner(self, state, other.hops, other.hops.size)
  }

  var first: (Text, Minute)? = none
  deliverers = profiles.deliverers_to(state, town_key)
  for done, operator in deliverers {
    invariant if first is some((best, time)) { deliverers.has(best) and @arrival(best) == time }
    invariant every i in 0..done {
      if @arrival(deliverers[i]) is some(other) { first is some((_, time)) and time <= other }
    }

    arrives = @arrival(operator) else continue
    if first is some((_, other)) and other <= arrives { continue }
    first = (operator, arrives)
  }

  (deliverer, arrives) = try first
  Route { hops: @hops_to(state, deliverer, arrives), deliverer, arrives }
}

proof fn nothing_is_sooner(reach: Reach, state: State, hops: [Hop], count: Int) {
  require reach.is_complete(state) and can_follow(state, reach.origin, reach.since, hops)
  require 0 <= count <= hops.size
  claim reach.has_by(holder_after(reach.origin, hops, count), time_after(reach.since, hops, count))

  if count > 0 { nothing_is_sooner(reach, state, hops, count - 1) }
}

fn Reach.hops_to(self, state: State, operator: Str, arrives: Minute) -> List<Hop> {
  proved require @is_sound(state) and @arrival(operator) == arrives
  claim can_follow(state, @origin, @since, result)
  claim holder_after(@origin, result, result.size) == operator
  claim time_after(@since, result, result.size) == arrives
  claim if result.first() is some(hop) { @last_hops.get(hop.to) == hop and hop.to != @origin }

  var hops = List<Hop>(), at: Text = operator  // The hops are found from last to first.
  while at != @origin {
    invariant @arrival(at) is some(time)
      and can_follow(state, at, time, hops.reversed())
      and holder_after(at, hops.reversed(), hops.size) == operator
      and time_after(time, hops.reversed(), hops.size) == arrives
    invariant if hops.last() is some(hop) { @last_hops.get(hop.to) == hop and hop.to != @origin }

    hop = @last_hops.get(at) else panic("every hop starts at an operator who was reached")
    hops.push(hop)
    at = hop.from
  }

  hops.reversed()
}
