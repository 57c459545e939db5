// Finds a message's earliest route. Routes aren't stored. Each is worked out from the schedules,
// rosters and places as they are when it's asked for, so none can go stale.
import ./nets { Net }
import ./presence { Away, Presence, Span, any_has, every_day, forever }
import ./profiles { attends, delivers, will_be_at }
import ./schedule { Meeting, Minute, Slot }
import ./state { State }

// One operator passes a message to another, at a meeting that they will both be at. Routes
// count the message as there when the meeting ends, since it may be passed at any time until then.
pub data Hop { net: Text, meeting: Meeting, from: Text, to: Text }

// A meeting is known by its start, so a hop is the same one if only its meeting's length changes.
pub fn Hop.is_same_but_for_end(self, other: Hop) -> Bool {
  (@net, @meeting.starts, @from, @to) == (other.net, other.meeting.starts, other.from, other.to)
}

pub fn Hop.is_at(self, net: Str, starts: Minute) -> Bool {
  @net == net and @meeting.starts == starts
}

// There are no hops if the holder delivers to the town.
pub data Route { hops: List<Hop>, deliverer: Text, arrives: Minute }

// An edit of a net or its roster may have to end all of its claims in one change. MessageIndexes
// says how many each message counts as.
const max_claims_per_net = 5_000

// Likewise, going away may have to end all of the claims to and from an operator, on any net.
const max_claims_per_operator = 10_000

// ## What the claims mean

// The meeting is on the net's schedule, isn't cancelled and doesn't have its full quota, and the
// net takes claims.
pub spec fn is_open(state: State, net_id: Text, meeting: Meeting) -> Bool {
  state.nets.row(net_id) is some(net)
    and (any slot in net.slots { slot.gives(meeting) })
    and not net.cancelled.has(meeting.starts)
    and state.places.count_in(:under((net_id, meeting.starts))) < net.quota
    and takes_claims(state, net_id)
}

// The operator will be at the meeting, and can take on another claim.
pub spec fn is_available(state: State, operator: Text, net: Text, meeting: Meeting) -> Bool {
  will_be_at(state, operator, net, meeting.starts) and can_take_claim(state, operator)
}

// A message that's ready at this time can make the hop.
pub spec fn can_make(state: State, hop: Hop, ready: Minute) -> Bool {
  is_available(state, hop.from, hop.net, hop.meeting)
    and is_available(state, hop.to, hop.net, hop.meeting)
    and is_open(state, hop.net, hop.meeting)
    and ready < hop.meeting.ends
}

// It can make the hop, and no sooner one between the same two operators on that net.
pub spec fn is_next_hop(state: State, hop: Hop, ready: Minute) -> Bool {
  can_make(state, hop, ready) and every meeting: Meeting {
    if can_make(state, Hop { ..hop, meeting }, ready) { hop.meeting.ends <= meeting.ends }
  }
}

// These two say who has the message after the first `count` hops, and when.
pub spec fn holder_after(origin: Text, hops: [Hop], count: Int) -> Text {
  if 0 < count <= hops.size { hops[count - 1].to } else { origin }
}

pub spec fn time_after(since: Minute, hops: [Hop], count: Int) -> Minute {
  if 0 < count <= hops.size { hops[count - 1].meeting.ends } else { since }
}

// A message that `origin` has at the time `since` can make each of the hops in turn.
pub spec fn can_follow(state: State, origin: Text, since: Minute, hops: [Hop]) -> Bool {
  every i, hop in hops {
    hop.from == holder_after(origin, hops, i) and can_make(state, hop, time_after(since, hops, i))
  }
}

// It can follow the route, to someone who delivers to the town.
pub spec fn is_route(
  state: State,
  origin: Text,
  since: Minute,
  town_key: Text,
  route: Route,
) -> Bool {
  can_follow(state, origin, since, route.hops)
    and route.deliverer == holder_after(origin, route.hops, route.hops.size)
    and route.arrives == time_after(since, route.hops, route.hops.size)
    and delivers(state, route.deliverer, town_key)
}

// No route arrives sooner than the one that was found, and if none was, there is none.
pub spec fn is_earliest(
  state: State,
  origin: Text,
  since: Minute,
  town_key: Text,
  found: Route?,
) -> Bool {
  (if found is some(route) { is_route(state, origin, since, town_key, route) })
    and every other: Route {
      if is_route(state, origin, since, town_key, other) {
        found is some(route) and route.arrives <= other.arrives
      }
    }
}

// There's a way onward from the hop's receiver, counted from its meeting's end, and no route that
// the holder could take instead arrives sooner.
pub spec fn is_as_soon_as_any(state: State, hop: Hop, since: Minute, town_key: Text) -> Bool {
  any onward: Route {
    is_route(state, hop.to, hop.meeting.ends, town_key, onward) and every other: Route {
      if is_route(state, hop.from, since, town_key, other) { onward.arrives <= other.arrives }
    }
  }
}

// ## Meetings

// Returns the net's first meeting in the spans that the operator will be at and that has room, of
// those that end after `time` and no later than `latest`.
fn next_open_meeting(
  state: State,
  net_id: Str,
  net: Net,
  spans: [Span],
  presence: Presence,
  time: Minute,
  latest: Minute,
) -> Meeting? {
  proved require state.nets.row(net_id) == net and takes_claims(state, net_id)
  claim if result is some(found) {
    is_open(state, net_id, found)
      and any_has(spans, found.starts)
      and presence.includes(found.starts)
      and time < found.ends <= latest
  }

  claim every other: Meeting {
    if is_open(state, net_id, other)
        and any_has(spans, other.starts)
        and presence.includes(other.starts)
        and time < other.ends <= latest {
      result is some(found) and found.ends <= other.ends
    }
  }

  var first: Meeting? = none, bound = latest
  for whole in spans {
    invariant match first {
      some(found) => is_open(state, net_id, found)
        and any_has(spans, found.starts)
        and presence.includes(found.starts)
        and time < found.ends <= latest
        and bound == found.ends - 1
      none => bound == latest
    }

    if whole.from >= bound { continue }
    span = presence.narrow(whole) else continue
    meeting = next_open_in_span(state, net_id, net, span, presence.away, time, bound) else continue
    first = meeting
    bound = meeting.ends - 1
  }

  first
}

// The meeting is open, and in the span, and the operator isn't away for it.
spec fn suits(state: State, net_id: Text, span: Span, away: Away, meeting: Meeting) -> Bool {
  is_open(state, net_id, meeting) and span.has(meeting.starts) and not away.has(meeting.starts)
}

fn next_open_in_span(
  state: State,
  net_id: Str,
  net: Net,
  span: Span,
  away: Away,
  time: Minute,
  latest: Minute,
) -> Meeting? {
  proved require state.nets.row(net_id) == net and takes_claims(state, net_id)
  claim if result is some(found) {
    suits(state, net_id, span, away, found) and time < found.ends <= latest
  }

  claim every other: Meeting {
    if suits(state, net_id, span, away, other) and time < other.ends <= latest {
      result is some(found) and found.ends <= other.ends
    }
  }

  var first: Meeting? = none, bound = latest
  for done, slot in net.slots {
    invariant match first {
      some(found) => suits(state, net_id, span, away, found)
        and time < found.ends <= latest
        and bound == found.ends - 1
      none => bound == latest
    }

    invariant every other: Meeting {
      every i in 0..done {
        if net.slots[i].gives(other)
            and suits(state, net_id, span, away, other)
            and time < other.ends {
          bound < other.ends
        }
      }
    }

    var after = time

    // Most slots are ruled out by the bound, which saves counting their places.
    while span.next_meeting(slot, after) is some(meeting) and meeting.ends <= bound {
      invariant time <= after
      invariant every other: Meeting {
        if slot.gives(other) and suits(state, net_id, span, away, other) and time < other.ends {
          after < other.ends
        }
      }

      back = away.back_from(meeting.starts)
      if back == meeting.starts and has_room(state, net_id, net, meeting) {
        first = meeting
        bound = meeting.ends - 1
        break
      }

      after = max(meeting.ends, back + slot.minutes - 1)
    }
  }

  first
}

// A cancelled meeting has none.
fn has_room(state: State, net_id: Str, net: Net, meeting: Meeting) -> Bool {
  not net.is_cancelled(meeting.starts) and places_taken(state, net_id, meeting) < net.quota
}

fn takes_claims(state: State, net_id: Str) -> Bool {
  state.messages.sum_by(it => it.net, net_id) < max_claims_per_net
}

fn can_take_claim(state: State, operator: Str) -> Bool {
  state.messages.sum_by(it => it.party, operator) < max_claims_per_operator
}

pub fn places_taken(state: State, net_id: Str, meeting: Meeting) -> Int {
  state.places.count_under((net_id, meeting.starts))
}

// Returns true if a message that's ready now can make the hop.
pub fn can_make_now(state: State, hop: Hop, now: Minute) -> Bool {
  claim result == can_make(state, hop, now)

  net = state.nets.get(hop.net) else return false
  now < hop.meeting.ends
    and net.has_meeting(hop.meeting)
    and has_room(state, hop.net, net, hop.meeting)
    and takes_claims(state, hop.net)
    and can_take_claim(state, hop.from)
    and can_take_claim(state, hop.to)
    and both_will_come(state, hop)
}

pub fn both_will_come(state: State, hop: Hop) -> Bool {
  claim result
    == (will_be_at(state, hop.from, hop.net, hop.meeting.starts)
      and will_be_at(state, hop.to, hop.net, hop.meeting.starts))

  profiles.presence_of(state, hop.from, hop.net)?.has(hop.meeting.starts) == true
    and profiles.presence_of(state, hop.to, hop.net)?.has(hop.meeting.starts) == true
}

// ## Routes

// Returns the earliest route for a message that `origin` has at the time `since`, or none if there
// is no way to its town.
pub fn earliest_route(state: State, origin: Str, since: Minute, town_key: Str) -> Route? {
  claim is_earliest(state, origin, since, town_key, result)
  claim if result?.hops.first() is some(hop) { is_next_hop(state, hop, since) }
  claim result?.hops.first()?.to != origin

  Reach(state, origin, since).route_to(state, town_key)
}

// Returns the earliest route's first hop with `to` as its receiver, or none unless that's another
// operator at its meeting, through whom the message would arrive just as soon.
pub fn first_hop_to(state: State, origin: Str, since: Minute, town_key: Str, to: Str) -> Hop? {
  claim if result is some(hop) { can_make(state, hop, since) }
  claim match earliest_route(state, origin, since, town_key)?.hops.first() {
    some(offered) => if to != origin
        and is_available(state, to, offered.net, offered.meeting)
        and is_as_soon_as_any(state, Hop { ..offered, to }, since, town_key) {
      result == Hop { ..offered, to }
    } else {
      result is none
    }
    none => result is none
  }

  route = try earliest_route(state, origin, since, town_key)
  offered = try route.hops.first()
  if offered.to == to {
    prove is_route(state, to, offered.meeting.ends, town_key, Route {
      ..route,
      hops: route.hops[1..],
    })

    return offered
  }

  hop = Hop { ..offered, to }
  if to == origin or not can_make_now(state, hop, since) { return none }
  onward = try earliest_route(state, to, hop.meeting.ends, town_key)
  if onward.arrives <= route.arrives { hop } else { none }
}

// How soon each operator can get a message that `origin` has at the time `since`. One of these
// serves all of the messages that an operator holds.
pub type Reach { origin: Text, since: Minute, last_hops: Map<Text, Hop> = Map() }

fn Reach.arrival(self, operator: Str) -> Minute? {
  if operator == @origin { @since } else { @last_hops.get(operator)?.meeting.ends }
}

fn Reach.has_by(self, operator: Str, time: Minute) -> Bool {
  @arrival(operator) is some(arrival) and arrival <= time
}

// Each operator who is reached gets the message by a hop that it can make.
spec fn Reach.is_sound(self, state: State) -> Bool {
  every operator: Text {
    if @last_hops.get(operator) is some(hop) {
      hop.to == operator
        and @since < hop.meeting.ends
        and @arrival(hop.from) is some(ready)
        and can_make(state, hop, ready)
    }
  }
}

// No hop would get the message to anyone sooner.
spec fn Reach.is_complete(self, state: State) -> Bool {
  every hop: Hop {
    if @arrival(hop.from) is some(ready) and can_make(state, hop, ready) {
      @has_by(hop.to, hop.meeting.ends)
    }
  }
}

// The same, for the hops on one net from an operator who has the message at this time.
spec fn Reach.has_used(self, state: State, net: Text, from: Text, ready: Minute) -> Bool {
  every meeting: Meeting {
    every to: Text {
      if can_make(state, Hop { net, meeting, from, to }, ready) { @has_by(to, meeting.ends) }
    }
  }
}

// Nobody gets the message later than they did.
spec fn Reach.improves_on(self, earlier: Reach) -> Bool {
  (@origin, @since) == (earlier.origin, earlier.since) and every operator: Text {
    if earlier.arrival(operator) is some(time) { @has_by(operator, time) }
  }
}

// Dijkstra's search. Operators are visited in the order that the message can reach them, so each
// meeting is only used once, by the first who will be at it. The answer doesn't rest on that order.
type Search { reach: Reach, waiting: Heap<(Minute, Text)> = Heap() }

// What holds while the operator `visiting` is part way through their nets.
spec fn Search.is_on_track(self, state: State, visiting: (Minute, Text)?) -> Bool {
  @reach.is_sound(state) and every operator: Text {
    if @reach.arrival(operator) is some(time) {
      visiting == (time, operator)
        or @waiting.items().has((time, operator))
        or every net: Text { @reach.has_used(state, net, operator, time) }
    }
  }
}

data Member { operator: Text, presence: Presence }

spec fn Member.is_on(self, state: State, net: Text) -> Bool {
  takes_claims(state, net) and can_take_claim(state, @operator) and every starts: Minute {
    @presence.includes(starts) == will_be_at(state, @operator, net, starts)
  }
}

// What's left to do on a net, for a message that's ready at this time or later.
data Boarding {
  ready: Minute,
  behind: List<Member> = [],  // who may yet get it sooner
  gaps: List<Span> = [],      // when nobody who has boarded will be there
}

// If a meeting would get the message to an operator sooner, they're behind and it's in a gap.
spec fn Boarding.is_on_track(self, state: State, net: Text, reach: Reach) -> Bool {
  (every member in @behind { member.is_on(state, net) }) and every meeting: Meeting {
    every operator: Text {
      if is_open(state, net, meeting)
          and @ready < meeting.ends
          and is_available(state, operator, net, meeting)
          and not reach.has_by(operator, meeting.ends) {
        any_has(@gaps, meeting.starts) and any member in @behind { member.operator == operator }
      }
    }
  }
}

spec fn are_on_track(state: State, boarded: Map<Text, Boarding>, reach: Reach) -> Bool {
  every net: Text {
    if boarded.get(net) is some(boarding) { boarding.is_on_track(state, net, reach) }
  }
}

pub fn Reach.new(state: State, origin: Str, since: Minute) -> Reach {
  claim result.origin == origin and result.since == since
  claim result.is_sound(state) and result.is_complete(state)

  var search = Search { reach: Reach { origin, since } }, boarded = Map<Text, Boarding>()
  search.waiting.push((since, origin), (a, b) => a < b)
  loop {
    invariant search.is_on_track(state, none) and are_on_track(state, boarded, search.reach)
    invariant search.reach.origin == origin and search.reach.since == since

    (time, operator) = search.waiting.pop((a, b) => a < b) else return search.reach

    // A sooner way to this operator may have been found since.
    if search.reach.arrival(operator) != time or not can_take_claim(state, operator) { continue }

    nets = profiles.nets_of(state, operator)
    for done, net in nets {
      invariant search.is_on_track(state, (time, operator))
        and are_on_track(state, boarded, search.reach)
      invariant search.reach.origin == origin and search.reach.since == since
      invariant search.reach.arrival(operator) == time
      invariant every i in 0..done { search.reach.has_used(state, nets[i], operator, time) }

      search.visit(state, edit boarded, net, operator, time)
    }

    prove every net: Text { search.reach.has_used(state, net, operator, time) }
  }
}

fn Search.visit(
  edit self,
  state: State,
  edit boarded: Map<Text, Boarding>,
  net: Str,
  from: Str,
  time: Minute,
) {
  proved require @is_on_track(state, (time, from)) and are_on_track(state, boarded, @reach)
  proved require @reach.arrival(from) == time and can_take_claim(state, from)
  claim @is_on_track(state, (time, from)) and are_on_track(state, boarded, @reach)
  claim @reach.arrival(from) == time and @reach.improves_on(old @reach)
  claim @reach.has_used(state, net, from, time)

  if edit boarded.get(net) is some(boarding) and boarding.ready <= time {
    @board(state, net, edit boarding, from, time)
  } else {
    var boarding = Boarding(state, @reach, net, time)
    @board(state, net, edit boarding, from, time)
    boarded[net] = boarding
  }
}

fn Boarding.new(state: State, reach: Reach, net_id: Str, ready: Minute) -> Boarding {
  claim result.ready == ready and result.is_on_track(state, net_id, reach)

  var boarding = Boarding { ready }
  roster = profiles.roster_of(state, net_id)
  if roster.all(operator => reach.has_by(operator, ready)) { return boarding }
  net = state.nets.get(net_id) else return boarding
  if not takes_claims(state, net_id) { return boarding }

  // No meeting that began a day ago is still on the air.
  gap = Span { days: every_day, from: ready - schedule.day, until: forever }
  soonest =
    next_open_meeting(state, net_id, net, [gap], Presence {}, ready, forever) else return boarding
  for done, operator in roster {
    invariant boarding.ready == ready
      and every member in boarding.behind { member.is_on(state, net_id) }
    invariant every i in 0..done {
      reach.has_by(roster[i], soonest.ends)
        or not can_take_claim(state, roster[i])
        or any member in boarding.behind { member.operator == roster[i] }
    }

    if reach.has_by(operator, soonest.ends) or not can_take_claim(state, operator) { continue }
    presence = profiles.presence_of(state, operator, net_id) else panic("they're on its roster")
    boarding.behind.push(Member { operator, presence })
  }

  if not boarding.behind.is_empty() { boarding.gaps.push(gap) }
  boarding
}

// Takes the times at which this operator will be there out of the gaps, and returns them.
fn Boarding.fill_gaps(edit self, net: Net, presence: Presence, time: Minute) -> List<Span> {
  claim @ready == time and identical(@behind, old @behind)
  claim every starts: Minute {
    any_has(result, starts) == (any_has(old @gaps, starts) and presence.includes(starts))
  }

  claim every meeting: Meeting {
    if (any slot in net.slots { slot.gives(meeting) })
        and time < meeting.ends
        and any_has(old @gaps, meeting.starts)
        and not presence.includes(meeting.starts) {
      any_has(@gaps, meeting.starts)
    }
  }

  var filled = List<Span>(), gaps = List<Span>()
  for gap in @gaps {
    if presence.narrow(gap) is none {
      gaps.push(gap)
      continue
    }

    // Only keeping the parts that have a meeting stops a large roster from making thousands.
    gaps.append(with_meetings(net, presence.split(gap, edit filled), time))
  }

  @gaps = gaps
  @ready = time
  filled
}

fn with_meetings(net: Net, spans: [Span], time: Minute) -> List<Span> {
  claim every meeting: Meeting {
    if (any slot in net.slots { slot.gives(meeting) })
        and time < meeting.ends
        and any_has(spans, meeting.starts) {
      any_has(result, meeting.starts)
    }
  }

  spans.filter(span => net.slots.any(slot => span.next_meeting(slot, time) is not none))
}

// Passes the message on at those of the net's meetings that nobody before `from` will be at.
fn Search.board(
  edit self,
  state: State,
  net_id: Str,
  edit boarding: Boarding,
  from: Str,
  time: Minute,
) {
  proved require @is_on_track(state, (time, from)) and boarding.is_on_track(state, net_id, @reach)
  proved require @reach.arrival(from) == time
    and can_take_claim(state, from)
    and boarding.ready <= time
  claim @is_on_track(state, (time, from)) and boarding.is_on_track(state, net_id, @reach)
  claim @reach.arrival(from) == time and @reach.improves_on(old @reach)
  claim @reach.has_used(state, net_id, from, time)

  if boarding.behind.is_empty() or boarding.gaps.is_empty() { return }
  net = state.nets.get(net_id) else return
  presence = profiles.presence_of(state, from, net_id) else return
  filled = boarding.fill_gaps(net, presence, time)
  soonest = next_open_meeting(state, net_id, net, filled, presence, time, forever) else return
  boarding.behind.retain(member => not @reach.has_by(member.operator, time))
  for done, member in boarding.behind {
    invariant @is_on_track(state, (time, from))
    invariant @reach.arrival(from) == time and @reach.improves_on(old @reach)
    invariant every meeting: Meeting {
      every i in 0..done {
        if is_open(state, net_id, meeting)
            and time < meeting.ends
            and any_has(filled, meeting.starts)
            and boarding.behind[i].presence.includes(meeting.starts) {
          @reach.has_by(boarding.behind[i].operator, meeting.ends)
        }
      }
    }

    to = member.operator
    latest = if @reach.arrival(to) is some(known) { known - 1 } else { forever }
    if latest < soonest.ends { continue }
    meeting = next_open_meeting(
      state,
      net_id,
      net,
      filled,
      member.presence,
      soonest.ends - 1,
      latest,
    ) else continue
    @pass(state, Hop { net: net_id, meeting, from, to }, time)
  }
}

fn Search.pass(edit self, state: State, hop: Hop, ready: Minute) {
  proved require @is_on_track(state, (ready, hop.from)) and @reach.arrival(hop.from) == ready
  proved require can_make(state, hop, ready) and not @reach.has_by(hop.to, hop.meeting.ends)
  claim @is_on_track(state, (ready, hop.from)) and @reach.arrival(hop.from) == ready
  claim @reach.improves_on(old @reach) and @reach.has_by(hop.to, hop.meeting.ends)

  @reach.last_hops[hop.to] = hop
  @waiting.push((hop.meeting.ends, hop.to), (a, b) => a < b)
}

// Returns the earliest route to anyone who delivers to the town, or none if there's no way there.
pub fn Reach.route_to(self, state: State, town_key: Str) -> Route? {
  proved require @is_sound(state) and @is_complete(state)
  claim is_earliest(state, @origin, @since, town_key, result)
  claim if result?.hops.first() is some(hop) { is_next_hop(state, hop, @since) }
  claim result?.hops.first()?.to != @origin

  prove every other: Route {
    if is_route(state, @origin, @since, town_key, other) { @has_by(other.deliverer, other.arrives) }
  } by {
    nothing_is_sooner(self, state, other.hops, other.hops.size)
  }

  var first: (Text, Minute)? = none
  deliverers = profiles.deliverers_to(state, town_key)
  for done, operator in deliverers {
    invariant if first is some((best, time)) { deliverers.has(best) and @arrival(best) == time }
    invariant every i in 0..done {
      if @arrival(deliverers[i]) is some(other) { first is some((_, time)) and time <= other }
    }

    arrives = @arrival(operator) else continue
    if first is some((_, other)) and other <= arrives { continue }
    first = (operator, arrives)
  }

  (deliverer, arrives) = try first
  Route { hops: @hops_to(state, deliverer, arrives), deliverer, arrives }
}

proof fn nothing_is_sooner(reach: Reach, state: State, hops: [Hop], count: Int) {
  require reach.is_complete(state) and can_follow(state, reach.origin, reach.since, hops)
  require 0 <= count <= hops.size
  claim reach.has_by(holder_after(reach.origin, hops, count), time_after(reach.since, hops, count))

  if count > 0 { nothing_is_sooner(reach, state, hops, count - 1) }
}

fn Reach.hops_to(self, state: State, operator: Str, arrives: Minute) -> List<Hop> {
  proved require @is_sound(state) and @arrival(operator) == arrives
  claim can_follow(state, @origin, @since, result)
  claim holder_after(@origin, result, result.size) == operator
  claim time_after(@since, result, result.size) == arrives
  claim if result.first() is some(hop) { @last_hops.get(hop.to) == hop and hop.to != @origin }

  var hops = List<Hop>(), at: Text = operator  // The hops are found from last to first.
  while at != @origin {
    invariant @arrival(at) is some(time)
      and can_follow(state, at, time, hops.reversed())
      and holder_after(at, hops.reversed(), hops.size) == operator
      and time_after(time, hops.reversed(), hops.size) == arrives
    invariant if hops.last() is some(hop) { @last_hops.get(hop.to) == hop and hop.to != @origin }

    hop = @last_hops.get(at) else panic("every hop starts at an operator who was reached")
    hops.push(hop)
    at = hop.from
  }

  hops.reversed()
}
