// The route that a message has left, given its claim and the hops that it has tried. It's both what
// its sender is shown and what its holder is offered.
import ./custody { Message }
import ./profiles
import ./routing { Route, holder_after, is_earliest, time_after }
import ./schedule { Minute }
import ./state { State }

// A claimed hop stands, and the rest of the route starts from its receiver.
pub fn remaining_route(state: State, message: Message, now: Minute) -> Route? {
  proved require not message.has_missed_hop(now)
  spec town = profiles.town_key(message.town)
  claim match (message.status, result) {
    (:waiting, _)
      if message.hops_tried() >= 1_000
        and not profiles.delivers(state, message.last_holder(), town) => result is none
    (:waiting, _) => is_earliest(state, message.last_holder(), now, town, result)
    (:claimed(hop), some(route)) => route.hops.first() == hop
      and is_earliest(state, hop.to, hop.meeting.ends, town, Route {
        ..route,
        hops: route.hops[1..],
      })
    (:claimed(hop), none) => is_earliest(state, hop.to, hop.meeting.ends, town, none)
    (:delivered(_), _) => result is none
  }

  // It's the very route that an offer follows, even if others tie with it.
  claim if message.status is :waiting { result == route_on_offer(state, message, now) }

  // No hop is shown for a message that can't make one.
  claim if message.status is :waiting and result?.hops.first() is not none {
    message.hops_tried() < 1_000
  }

  // Claimed or not, the message is in time for each hop, and is with the operator who makes it.
  claim if result is some(route) {
    every i, hop in route.hops {
      hop.from == holder_after(message.last_holder(), route.hops, i)
        and time_after(now, route.hops, i) < hop.meeting.ends
    }
  }

  // This shows that a route of no hops is the earliest, even if there was no search.
  prove every other: Route {
    if routing.is_route(state, message.last_holder(), now, town, other) { now <= other.arrives }
  } by {
    routing.hops_take_time(state, message.last_holder(), now, other.hops, other.hops.size)
  }

  town_key = profiles.town_key(message.town)
  match message.status {
    :waiting => unclaimed_route(state, message, now, () => {
      routing.earliest_route(state, message.last_holder(), now, town_key)
    })
    :claimed(hop) => {
      onward = try routing.earliest_route(state, hop.to, hop.meeting.ends, town_key)
      Route { ..onward, hops: [hop] + onward.hops }
    }
    :delivered(_) => none
  }
}

// `search` finds the earliest route from the holder. A message that's out of hops doesn't need it,
// since it only has a route if its holder delivers it.
pub fn unclaimed_route(
  state: State,
  message: Message,
  now: Minute,
  search: fn() -> Route?,
) -> Route? {
  if not message.is_out_of_hops() { return search() }
  deliverer = message.last_holder()
  if not profiles.covers(state, deliverer, message.town) { return none }
  Route { hops: [], deliverer, arrives: now }
}

// What both callers of `unclaimed_route` are proved to get from it, whichever search they pass.
pub spec fn route_on_offer(state: State, message: Message, now: Minute) -> Route? {
  (holder, town_key) = (message.last_holder(), profiles.town_key(message.town))
  if message.hops_tried() < 1_000 {
    routing.earliest_route(state, holder, now, town_key)
  } else if profiles.delivers(state, holder, town_key) {
    Route { hops: [], deliverer: holder, arrives: now }
  } else {
    none
  }
}
