// Why `Reach.has_route_from` can answer for one operator from another's search. The server runs
// none of this.
part of routing

pub spec fn are_exact(state: State, reaches: [Reach]) -> Bool {
  every reach in reaches { reach.is_sound(state) and reach.is_complete(state) }
}

// It says whether there's a route from someone who can get a message to the operator.
pub spec fn is_told_by_a_search(
  state: State,
  operator: Text,
  town_key: Text,
  answer: Bool,
) -> Bool {
  any reach: Reach { reach.tells(state, operator, town_key, answer) }
}

spec fn Reach.tells(self, state: State, operator: Text, town_key: Text, answer: Bool) -> Bool {
  @is_sound(state)
    and @is_complete(state)
    and @includes(operator)
    and answer == any route: Route { is_route(state, @origin, @since, town_key, route) }
}

// Only tests call this. It proves that such an answer agrees with the operator's own route at any
// time, given that the loop in `in_a_later_week` ends.
pub fn one_search_tells_for_all(
  state: State,
  reach: Reach,
  operator: Str,
  time: Minute,
  town_key: Str,
  answer: Bool,
) -> Bool {
  proved require reach.tells(state, operator, town_key, answer)
  claim result

  arrives = reach.arrival(operator) else return false
  there = reach.hops_to(state, operator, arrives)
  own = earliest_route(state, operator, time, town_key)
  if own is some(route) {
    _ = route_along(state, reach.origin, reach.since, town_key, there, route.hops)
  } else if reach.route_to(state, town_key) is some(route) {
    back = there.reversed().map(hop => Hop { ..hop, from: hop.to, to: hop.from })
    _ = route_along(state, operator, time, town_key, back, route.hops)
  }

  answer == (own is not none)
}

// The hops lead on from `origin`, and each can be made, though perhaps not in turn.
spec fn is_path(state: State, origin: Text, hops: [Hop]) -> Bool {
  every i, hop in hops {
    hop.from == holder_after(origin, hops, i) and can_make(state, hop, hop.meeting.starts)
  }
}

// Returns a route along one path and then the other.
fn route_along(
  state: State,
  origin: Str,
  since: Minute,
  town_key: Str,
  first: [Hop],
  second: [Hop],
) -> Route {
  spec middle = holder_after(origin, first, first.size)
  proved require is_path(state, origin, first) and is_path(state, middle, second)
  proved require delivers(state, holder_after(middle, second, second.size), town_key)
  claim is_route(state, origin, since, town_key, result)

  path = first + second
  prove is_path(state, origin, path)
  var route = Route { hops: [], deliverer: origin, arrives: since }
  for done, hop in path {
    invariant can_follow(state, origin, since, route.hops) and route.hops.size == done
    invariant route.deliverer == holder_after(origin, route.hops, done)
    invariant route.deliverer == holder_after(origin, path, done)
    invariant route.arrives == time_after(since, route.hops, done)

    meeting = in_a_later_week(state, hop, route.arrives)
    route.hops.push(Hop { ..hop, meeting })
    route.deliverer = hop.to
    route.arrives = meeting.ends
  }

  route
}

// Returns a meeting at which a message that's ready at this time can make the hop.
fn in_a_later_week(state: State, hop: Hop, ready: Minute) -> Meeting {
  proved require can_make(state, hop, hop.meeting.starts)
  claim can_make(state, Hop { ..hop, meeting: result }, ready)

  var meeting = hop.meeting
  while meeting.ends <= ready
      or (state.nets.get(hop.net) is some(net) and not is_bookable(state, hop.net, net, meeting))
      or is_away(state, hop.from, meeting.starts)
      or is_away(state, hop.to, meeting.starts) {
    invariant meeting.ends - meeting.starts == hop.meeting.ends - hop.meeting.starts
    invariant (meeting.starts - hop.meeting.starts).floor_mod(schedule.week) == 0

    meeting = Meeting { starts: meeting.starts + schedule.week, ends: meeting.ends + schedule.week }
  }

  meeting
}

fn is_away(state: State, operator: Str, time: Minute) -> Bool {
  state.away.get(operator) is some(away) and away.back_from(time) > time
}
