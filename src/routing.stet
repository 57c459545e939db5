// Finds a message's earliest route. Routes aren't stored. Each is worked out from the schedules,
// rosters and places as they are when it's asked for, so none can go stale.
part route_search, onward, onward_proof

import ./agenda { Agenda, Event }
import ./groups { Group, Member, Outlook }
import ./nets { Net }
import ./presence { Presence }
import ./profiles { attends, delivers, will_be_at }
import ./schedule { Meeting, Minute, Slot }
import ./state { State }

// One operator passes a message to another, at a meeting that they will both be at. Routes
// count the message as there when the meeting ends, since it may be passed at any time until then.
pub data Hop { net: Text, meeting: Meeting, from: Text, to: Text }

// A meeting is known by its start, so a hop is the same one if only its meeting's length changes.
pub fn Hop.is_same_but_for_end(self, other: Hop) -> Bool {
  (@net, @meeting.starts, @from, @to) == (other.net, other.meeting.starts, other.from, other.to)
}

pub fn Hop.is_at(self, net: Str, starts: Minute) -> Bool {
  @net == net and @meeting.starts == starts
}

// There are no hops if the holder delivers to the town.
pub data Route { hops: List<Hop>, deliverer: Text, arrives: Minute }

// An edit of a net or its roster may have to end all of its claims in one change. MessageIndexes
// says how many each message counts as.
const max_claims_per_net = 5_000

// Likewise, going away may have to end all of the claims to and from an operator, on any net.
const max_claims_per_operator = 10_000

// ## What the claims mean

// The meeting is on the net's schedule, isn't cancelled and doesn't have its full quota, and the
// net takes claims.
pub spec fn is_open(state: State, net_id: Text, meeting: Meeting) -> Bool {
  state.nets.row(net_id) is some(net)
    and (any slot in net.slots { slot.gives(meeting) })
    and not net.cancelled.has(meeting.starts)
    and state.places.count_in(:under((net_id, meeting.starts))) < net.quota
    and takes_claims(state, net_id)
}

// The operator will be at the meeting, and can take on another claim.
pub spec fn is_available(state: State, operator: Text, net: Text, meeting: Meeting) -> Bool {
  will_be_at(state, operator, net, meeting.starts) and can_take_claim(state, operator)
}

// A message that's ready at this time can make the hop.
pub spec fn can_make(state: State, hop: Hop, ready: Minute) -> Bool {
  is_available(state, hop.from, hop.net, hop.meeting)
    and is_available(state, hop.to, hop.net, hop.meeting)
    and is_open(state, hop.net, hop.meeting)
    and ready < hop.meeting.ends
}

// It can make the hop, and no sooner one between the same two operators on that net.
pub spec fn is_next_hop(state: State, hop: Hop, ready: Minute) -> Bool {
  can_make(state, hop, ready) and every meeting: Meeting {
    if can_make(state, Hop { ..hop, meeting }, ready) { hop.meeting.ends <= meeting.ends }
  }
}

// These two say who has the message after the first `count` hops, and when.
pub spec fn holder_after(origin: Text, hops: [Hop], count: Int) -> Text {
  if 0 < count <= hops.size { hops[count - 1].to } else { origin }
}

pub spec fn time_after(since: Minute, hops: [Hop], count: Int) -> Minute {
  if 0 < count <= hops.size { hops[count - 1].meeting.ends } else { since }
}

// A message that `origin` has at the time `since` can make each of the hops in turn.
pub spec fn can_follow(state: State, origin: Text, since: Minute, hops: [Hop]) -> Bool {
  every i, hop in hops {
    hop.from == holder_after(origin, hops, i) and can_make(state, hop, time_after(since, hops, i))
  }
}

pub proof fn hops_take_time(state: State, origin: Text, since: Minute, hops: [Hop], count: Int) {
  require can_follow(state, origin, since, hops) and 0 <= count <= hops.size
  claim since <= time_after(since, hops, count)

  if count > 0 { hops_take_time(state, origin, since, hops, count - 1) }
}

// It can follow the route, to someone who delivers to the town.
pub spec fn is_route(
  state: State,
  origin: Text,
  since: Minute,
  town_key: Text,
  route: Route,
) -> Bool {
  can_follow(state, origin, since, route.hops)
    and route.deliverer == holder_after(origin, route.hops, route.hops.size)
    and route.arrives == time_after(since, route.hops, route.hops.size)
    and delivers(state, route.deliverer, town_key)
}

// No route arrives sooner than the one that was found, and if none was, there is none.
pub spec fn is_earliest(
  state: State,
  origin: Text,
  since: Minute,
  town_key: Text,
  found: Route?,
) -> Bool {
  (if found is some(route) { is_route(state, origin, since, town_key, route) })
    and every other: Route {
      if is_route(state, origin, since, town_key, other) {
        found is some(route) and route.arrives <= other.arrives
      }
    }
}

// There's a way onward from the hop's receiver, counted from its meeting's end, and no route that
// the holder could take instead arrives sooner.
pub spec fn is_as_soon_as_any(state: State, hop: Hop, since: Minute, town_key: Text) -> Bool {
  any onward: Route {
    is_route(state, hop.to, hop.meeting.ends, town_key, onward) and every other: Route {
      if is_route(state, hop.from, since, town_key, other) { onward.arrives <= other.arrives }
    }
  }
}

// ## Meetings

// There's one at most, since a net's meetings don't overlap, but the proof doesn't rest on that.
fn open_meetings_ending(state: State, net_id: Str, net: Net, time: Minute) -> List<Meeting> {
  proved require state.nets.row(net_id) == net and takes_claims(state, net_id)
  claim every meeting: Meeting {
    result.has(meeting) == (is_open(state, net_id, meeting) and meeting.ends == time)
  }

  net.slots.filter_map(slot => {
    meeting = slot.next_meeting(time - 1)
    if meeting.ends == time and is_bookable(state, net_id, net, meeting) { meeting } else { none }
  })
}

// Returns true if the meeting isn't cancelled, and has a free place.
fn is_bookable(state: State, net_id: Str, net: Net, meeting: Meeting) -> Bool {
  not net.is_cancelled(meeting.starts) and places_taken(state, net_id, meeting) < net.quota
}

fn takes_claims(state: State, net_id: Str) -> Bool {
  state.messages.sum_by(it => it.net, net_id) < max_claims_per_net
}

fn can_take_claim(state: State, operator: Str) -> Bool {
  state.messages.sum_by(it => it.party, operator) < max_claims_per_operator
}

pub fn places_taken(state: State, net_id: Str, meeting: Meeting) -> Int {
  state.places.count_under((net_id, meeting.starts))
}

// Returns true if a message that's ready now can make the hop.
pub fn can_make_now(state: State, hop: Hop, now: Minute) -> Bool {
  claim result == can_make(state, hop, now)

  net = state.nets.get(hop.net) else return false
  now < hop.meeting.ends
    and net.has_meeting(hop.meeting)
    and is_bookable(state, hop.net, net, hop.meeting)
    and takes_claims(state, hop.net)
    and can_take_claim(state, hop.from)
    and can_take_claim(state, hop.to)
    and both_will_come(state, hop)
}

pub fn both_will_come(state: State, hop: Hop) -> Bool {
  claim result
    == (will_be_at(state, hop.from, hop.net, hop.meeting.starts)
      and will_be_at(state, hop.to, hop.net, hop.meeting.starts))

  profiles.presence_of(state, hop.from, hop.net)?.has(hop.meeting.starts) == true
    and profiles.presence_of(state, hop.to, hop.net)?.has(hop.meeting.starts) == true
}

// ## Routes

// Returns the earliest route for a message that `origin` has at the time `since`, or none if there
// is no way to its town.
pub fn earliest_route(state: State, origin: Str, since: Minute, town_key: Str) -> Route? {
  claim is_earliest(state, origin, since, town_key, result)
  claim if result?.hops.first() is some(hop) { is_next_hop(state, hop, since) }
  claim result?.hops.first()?.to != origin

  Reach(state, origin, since).route_to(state, town_key)
}

// Returns the earliest route's first hop with `to` as its receiver, or none unless that's another
// operator at its meeting, through whom the message would arrive just as soon.
pub fn first_hop_to(state: State, origin: Str, since: Minute, town_key: Str, to: Str) -> Hop? {
  claim if result is some(hop) { can_make(state, hop, since) }
  claim match earliest_route(state, origin, since, town_key)?.hops.first() {
    some(offered) => if to != origin
        and is_available(state, to, offered.net, offered.meeting)
        and is_as_soon_as_any(state, Hop { ..offered, to }, since, town_key) {
      result == Hop { ..offered, to }
    } else {
      result is none
    }
    none => result is none
  }

  route = try earliest_route(state, origin, since, town_key)
  offered = try route.hops.first()
  if offered.to == to {
    prove is_route(state, to, offered.meeting.ends, town_key, Route {
      ..route,
      hops: route.hops[1..],
    })

    return offered
  }

  hop = Hop { ..offered, to }
  if to == origin or not can_make_now(state, hop, since) { return none }
  onward = try earliest_route(state, to, hop.meeting.ends, town_key)
  if onward.arrives <= route.arrives { hop } else { none }
}

// How soon each operator can get a message that `origin` has at the time `since`. One of these
// serves all of the messages that an operator holds.
pub type Reach { origin: Text, since: Minute, last_hops: Map<Text, Hop> = Map() }

fn Reach.arrival(self, operator: Str) -> Minute? {
  if operator == @origin { @since } else { @last_hops.get(operator)?.meeting.ends }
}

fn Reach.has_by(self, operator: Str, time: Minute) -> Bool {
  @arrival(operator) is some(arrival) and arrival <= time
}

// Each operator who is reached gets the message by a hop that it can make.
spec fn Reach.is_sound(self, state: State) -> Bool {
  every operator: Text {
    if @last_hops.get(operator) is some(hop) {
      hop.to == operator
        and @since < hop.meeting.ends
        and @arrival(hop.from) is some(ready)
        and can_make(state, hop, ready)
    }
  }
}

// No hop would get the message to anyone sooner.
spec fn Reach.is_complete(self, state: State) -> Bool {
  every hop: Hop {
    if @arrival(hop.from) is some(ready) and can_make(state, hop, ready) {
      @has_by(hop.to, hop.meeting.ends)
    }
  }
}

// Returns the earliest route to anyone who delivers to the town, or none if there's no way there.
pub fn Reach.route_to(self, state: State, town_key: Str) -> Route? {
  proved require @is_sound(state) and @is_complete(state)
  claim is_earliest(state, @origin, @since, town_key, result)
  claim if result?.hops.first() is some(hop) { is_next_hop(state, hop, @since) }
  claim result?.hops.first()?.to != @origin

  prove every other: Route {
    if is_route(state, @origin, @since, town_key, other) { @has_by(other.deliverer, other.arrives) }
  } by {
    nothing_is_sooner(self, state, other.hops, other.hops.size)
  }

  var first: (Text, Minute)? = none
  deliverers = profiles.deliverers_to(state, town_key)
  for done, operator in deliverers {
    invariant if first is some((best, time)) { deliverers.has(best) and @arrival(best) == time }
    invariant every i in 0..done {
      if @arrival(deliverers[i]) is some(other) { first is some((_, time)) and time <= other }
    }

    arrives = @arrival(operator) else continue
    if first is some((_, other)) and other <= arrives { continue }
    first = (operator, arrives)
  }

  (deliverer, arrives) = try first
  Route { hops: @hops_to(state, deliverer, arrives), deliverer, arrives }
}

proof fn nothing_is_sooner(reach: Reach, state: State, hops: [Hop], count: Int) {
  require reach.is_complete(state) and can_follow(state, reach.origin, reach.since, hops)
  require 0 <= count <= hops.size
  claim reach.has_by(holder_after(reach.origin, hops, count), time_after(reach.since, hops, count))

  if count > 0 { nothing_is_sooner(reach, state, hops, count - 1) }
}

fn Reach.hops_to(self, state: State, operator: Str, arrives: Minute) -> List<Hop> {
  proved require @is_sound(state) and @arrival(operator) == arrives
  claim can_follow(state, @origin, @since, result)
  claim holder_after(@origin, result, result.size) == operator
  claim time_after(@since, result, result.size) == arrives
  claim if result.first() is some(hop) { @last_hops.get(hop.to) == hop and hop.to != @origin }

  var hops = List<Hop>(), at: Text = operator  // The hops are found from last to first.
  while at != @origin {
    invariant @arrival(at) is some(time)
      and can_follow(state, at, time, hops.reversed())
      and holder_after(at, hops.reversed(), hops.size) == operator
      and time_after(time, hops.reversed(), hops.size) == arrives
    invariant if hops.last() is some(hop) { @last_hops.get(hop.to) == hop and hop.to != @origin }

    hop = @last_hops.get(at) else panic("every hop starts at an operator who was reached")
    hops.push(hop)
    at = hop.from
  }

  hops.reversed()
}
