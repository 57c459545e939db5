// Finds a message's earliest route. Routes aren't stored. Each is worked out from the schedules,
// rosters and places as they are when it's asked for, so none can go stale.
part onward

import ./agenda { Agenda, Event }
import ./groups { Group, Member, Outlook }
import ./nets { Net }
import ./presence { Presence }
import ./profiles { attends, delivers, will_be_at }
import ./schedule { Meeting, Minute, Slot }
import ./state { State }

// One operator passes a message to another, at a meeting that they will both be at. Routes
// count the message as there when the meeting ends, since it may be passed at any time until then.
pub data Hop { net: Text, meeting: Meeting, from: Text, to: Text }

// A meeting is known by its start, so a hop is the same one if only its meeting's length changes.
pub fn Hop.is_same_but_for_end(self, other: Hop) -> Bool {
  (@net, @meeting.starts, @from, @to) == (other.net, other.meeting.starts, other.from, other.to)
}

pub fn Hop.is_at(self, net: Str, starts: Minute) -> Bool {
  @net == net and @meeting.starts == starts
}

// There are no hops if the holder delivers to the town.
pub data Route { hops: List<Hop>, deliverer: Text, arrives: Minute }

// An edit of a net or its roster may have to end all of its claims in one change. MessageIndexes
// says how many each message counts as.
const max_claims_per_net = 5_000

// Likewise, going away may have to end all of the claims to and from an operator, on any net.
const max_claims_per_operator = 10_000

// ## What the claims mean

// The meeting is on the net's schedule, isn't cancelled and doesn't have its full quota, and the
// net takes claims.
pub spec fn is_open(state: State, net_id: Text, meeting: Meeting) -> Bool {
  state.nets.row(net_id) is some(net)
    and (any slot in net.slots { slot.gives(meeting) })
    and not net.cancelled.has(meeting.starts)
    and state.places.count_in(:under((net_id, meeting.starts))) < net.quota
    and takes_claims(state, net_id)
}

// The operator will be at the meeting, and can take on another claim.
pub spec fn is_available(state: State, operator: Text, net: Text, meeting: Meeting) -> Bool {
  will_be_at(state, operator, net, meeting.starts) and can_take_claim(state, operator)
}

// A message that's ready at this time can make the hop.
pub spec fn can_make(state: State, hop: Hop, ready: Minute) -> Bool {
  is_available(state, hop.from, hop.net, hop.meeting)
    and is_available(state, hop.to, hop.net, hop.meeting)
    and is_open(state, hop.net, hop.meeting)
    and ready < hop.meeting.ends
}

// It can make the hop, and no sooner one between the same two operators on that net.
pub spec fn is_next_hop(state: State, hop: Hop, ready: Minute) -> Bool {
  can_make(state, hop, ready) and every meeting: Meeting {
    if can_make(state, Hop { ..hop, meeting }, ready) { hop.meeting.ends <= meeting.ends }
  }
}

// These two say who has the message after the first `count` hops, and when.
pub spec fn holder_after(origin: Text, hops: [Hop], count: Int) -> Text {
  if 0 < count <= hops.size { hops[count - 1].to } else { origin }
}

pub spec fn time_after(since: Minute, hops: [Hop], count: Int) -> Minute {
  if 0 < count <= hops.size { hops[count - 1].meeting.ends } else { since }
}

// A message that `origin` has at the time `since` can make each of the hops in turn.
pub spec fn can_follow(state: State, origin: Text, since: Minute, hops: [Hop]) -> Bool {
  every i, hop in hops {
    hop.from == holder_after(origin, hops, i) and can_make(state, hop, time_after(since, hops, i))
  }
}

pub proof fn hops_take_time(state: State, origin: Text, since: Minute, hops: [Hop], count: Int) {
  require can_follow(state, origin, since, hops) and 0 <= count <= hops.size
  claim since <= time_after(since, hops, count)

  if count > 0 { hops_take_time(state, origin, since, hops, count - 1) }
}

// It can follow the route, to someone who delivers to the town.
pub spec fn is_route(
  state: State,
  origin: Text,
  since: Minute,
  town_key: Text,
  route: Route,
) -> Bool {
  can_follow(state, origin, since, route.hops)
    and route.deliverer == holder_after(origin, route.hops, route.hops.size)
    and route.arrives == time_after(since, route.hops, route.hops.size)
    and delivers(state, route.deliverer, town_key)
}

// No route arrives sooner than the one that was found, and if none was, there is none.
pub spec fn is_earliest(
  state: State,
  origin: Text,
  since: Minute,
  town_key: Text,
  found: Route?,
) -> Bool {
  (if found is some(route) { is_route(state, origin, since, town_key, route) })
    and every other: Route {
      if is_route(state, origin, since, town_key, other) {
        found is some(route) and route.arrives <= other.arrives
      }
    }
}

// There's a way onward from the hop's receiver, counted from its meeting's end, and no route that
// the holder could take instead arrives sooner.
pub spec fn is_as_soon_as_any(state: State, hop: Hop, since: Minute, town_key: Text) -> Bool {
  any onward: Route {
    is_route(state, hop.to, hop.meeting.ends, town_key, onward) and every other: Route {
      if is_route(state, hop.from, since, town_key, other) { onward.arrives <= other.arrives }
    }
  }
}

// ## Meetings

// There's one at most, since a net's meetings don't overlap, but the proof doesn't rest on that.
fn open_meetings_ending(state: State, net_id: Str, net: Net, time: Minute) -> List<Meeting> {
  proved require state.nets.row(net_id) == net and takes_claims(state, net_id)
  claim every meeting: Meeting {
    result.has(meeting) == (is_open(state, net_id, meeting) and meeting.ends == time)
  }

  net.slots.filter_map(slot => {
    meeting = slot.next_meeting(time - 1)
    if meeting.ends == time and has_room(state, net_id, net, meeting) { meeting } else { none }
  })
}

// A cancelled meeting has none.
fn has_room(state: State, net_id: Str, net: Net, meeting: Meeting) -> Bool {
  not net.is_cancelled(meeting.starts) and places_taken(state, net_id, meeting) < net.quota
}

fn takes_claims(state: State, net_id: Str) -> Bool {
  state.messages.sum_by(it => it.net, net_id) < max_claims_per_net
}

fn can_take_claim(state: State, operator: Str) -> Bool {
  state.messages.sum_by(it => it.party, operator) < max_claims_per_operator
}

pub fn places_taken(state: State, net_id: Str, meeting: Meeting) -> Int {
  state.places.count_under((net_id, meeting.starts))
}

// Returns true if a message that's ready now can make the hop.
pub fn can_make_now(state: State, hop: Hop, now: Minute) -> Bool {
  claim result == can_make(state, hop, now)

  net = state.nets.get(hop.net) else return false
  now < hop.meeting.ends
    and net.has_meeting(hop.meeting)
    and has_room(state, hop.net, net, hop.meeting)
    and takes_claims(state, hop.net)
    and can_take_claim(state, hop.from)
    and can_take_claim(state, hop.to)
    and both_will_come(state, hop)
}

pub fn both_will_come(state: State, hop: Hop) -> Bool {
  claim result
    == (will_be_at(state, hop.from, hop.net, hop.meeting.starts)
      and will_be_at(state, hop.to, hop.net, hop.meeting.starts))

  profiles.presence_of(state, hop.from, hop.net)?.has(hop.meeting.starts) == true
    and profiles.presence_of(state, hop.to, hop.net)?.has(hop.meeting.starts) == true
}

// ## Routes

// Returns the earliest route for a message that `origin` has at the time `since`, or none if there
// is no way to its town.
pub fn earliest_route(state: State, origin: Str, since: Minute, town_key: Str) -> Route? {
  claim is_earliest(state, origin, since, town_key, result)
  claim if result?.hops.first() is some(hop) { is_next_hop(state, hop, since) }
  claim result?.hops.first()?.to != origin

  Reach(state, origin, since).route_to(state, town_key)
}

// Returns the earliest route's first hop with `to` as its receiver, or none unless that's another
// operator at its meeting, through whom the message would arrive just as soon.
pub fn first_hop_to(state: State, origin: Str, since: Minute, town_key: Str, to: Str) -> Hop? {
  claim if result is some(hop) { can_make(state, hop, since) }
  claim match earliest_route(state, origin, since, town_key)?.hops.first() {
    some(offered) => if to != origin
        and is_available(state, to, offered.net, offered.meeting)
        and is_as_soon_as_any(state, Hop { ..offered, to }, since, town_key) {
      result == Hop { ..offered, to }
    } else {
      result is none
    }
    none => result is none
  }

  route = try earliest_route(state, origin, since, town_key)
  offered = try route.hops.first()
  if offered.to == to {
    prove is_route(state, to, offered.meeting.ends, town_key, Route {
      ..route,
      hops: route.hops[1..],
    })

    return offered
  }

  hop = Hop { ..offered, to }
  if to == origin or not can_make_now(state, hop, since) { return none }
  onward = try earliest_route(state, to, hop.meeting.ends, town_key)
  if onward.arrives <= route.arrives { hop } else { none }
}

// How soon each operator can get a message that `origin` has at the time `since`. One of these
// serves all of the messages that an operator holds.
pub type Reach { origin: Text, since: Minute, last_hops: Map<Text, Hop> = Map() }

fn Reach.arrival(self, operator: Str) -> Minute? {
  if operator == @origin { @since } else { @last_hops.get(operator)?.meeting.ends }
}

fn Reach.has_by(self, operator: Str, time: Minute) -> Bool {
  @arrival(operator) is some(arrival) and arrival <= time
}

// Each operator who is reached gets the message by a hop that it can make.
spec fn Reach.is_sound(self, state: State) -> Bool {
  every operator: Text {
    if @last_hops.get(operator) is some(hop) {
      hop.to == operator
        and @since < hop.meeting.ends
        and @arrival(hop.from) is some(ready)
        and can_make(state, hop, ready)
    }
  }
}

// No hop would get the message to anyone sooner.
spec fn Reach.is_complete(self, state: State) -> Bool {
  every hop: Hop {
    if @arrival(hop.from) is some(ready) and can_make(state, hop, ready) {
      @has_by(hop.to, hop.meeting.ends)
    }
  }
}

// Returns true if `to` hasn't been reached, or was only reached at this time, by someone who got
// the message after `from` did. Breaking ties in that way keeps routes short.
fn Reach.prefers(self, from: Str, to: Str, time: Minute) -> Bool {
  claim if @arrival(to) is none { result }
  claim if result { @arrival(to) is none or @arrival(to) == time }

  if to == @origin { return false }
  known = @last_hops.get(to) else return true
  known.meeting.ends == time and known.from != from and @rank(from) < @rank(known.from)
}

fn Reach.rank(self, operator: Str) -> (Minute, Str) {
  (@arrival(operator) else panic("every hop starts at an operator who was reached"), operator)
}

// ## The search
//
// It goes forward in time. An operator who is reached boards each of their nets, and as a meeting
// ends, everyone at it is reached if one of them had boarded. So a meeting is looked at once at
// most, however many operators are waiting, and only an open one costs a pass over the roster.

type Search { reach: Reach, agenda: Agenda }

// A net on which the message may yet be passed. Most operators are reached before their net next
// meets, so their days and time away aren't read until it does.
data Boarding {
  net: Net,
  ahead: Group = Group(),   // who has boarded, in that order
  behind: Group = Group(),  // who is left to reach
  unread: List<Text>,       // who else may be
  lull: Lull? = none,
  due: Minute? = none,  // the end of the next meeting to look at
}

// Once a meeting has come to nothing, the search skips those that either group will miss.
data Lull { ahead: Outlook, behind: Outlook }

// By net. It's none once there's nobody left to reach there.
type Boardings = Map<Text, Box<Boarding>?>

pub fn Reach.new(state: State, origin: Str, since: Minute) -> Reach {
  claim result.origin == origin and result.since == since
  claim result.is_sound(state) and result.is_complete(state)

  var search = Search { reach: Reach { origin, since }, agenda: Agenda(since) }
  var boarded: Boardings = Map()
  search.agenda.add(Event { time: since, kind: :operator_reached, id: origin })
  loop {
    invariant search.is_sound(state) and are_on_track(state, boarded, search)
    invariant search.reach.origin == origin and search.reach.since == since
    invariant search.has_boarded_all(state, boarded, none)
    invariant search.reach.is_complete_before(state, search.agenda.now)

    prove every hop: Hop {
      if search.reach.wants(state, hop) {
        any event: Event { search.agenda.has(event) and event.time <= hop.meeting.ends }
      }
    }

    Event { time, kind, id } = search.agenda.next() else return search.reach
    match kind {
      :operator_reached => search.visit(state, edit boarded, id)

      // A sooner meeting may have been planned since.
      :meeting_ends => if edit boarded.get(id) is some(some(boarding)) and boarding.due == time {
        search.hold(state, id, edit boarding.value)
        if boarding.behind.members.is_empty() { boarded[id] = none }
      }
    }
  }
}

// Has an operator who was just reached board each of their nets.
fn Search.visit(edit self, state: State, edit boarded: Boardings, operator: Str) {
  proved require @is_sound(state) and are_on_track(state, boarded, self)
  proved require @reach.arrival(operator) == @agenda.now and @agenda.is_between_meetings()
  proved require @has_boarded_all(state, boarded, operator)
  claim @has_only_planned_since(old self) and are_on_track(state, boarded, self)
  claim @has_boarded_all(state, boarded, none)

  if not can_take_claim(state, operator) { return }
  presences = profiles.presences_of(state, operator)
  for done, (net, presence) in presences {
    invariant @has_only_planned_since(old self) and are_on_track(state, boarded, self)
    invariant @has_boarded_all(state, boarded, operator)
    invariant every i in 0..done { has_boarded(boarded, operator, presences[i].0) }

    if not boarded.has(net) { boarded[net] = @start_boarding(state, net) }
    if edit boarded.get(net) is some(some(boarding)) {
      @board(state, net, edit boarding.value, operator, presence)
    }
  }
}

fn Search.start_boarding(self, state: State, net_id: Str) -> Box<Boarding>? {
  claim match result {
    some(boarding) => boarding.is_on_track(state, net_id, self)
    none => is_finished(state, @reach, net_id)
  }

  var unread = profiles.roster_of(state, net_id)
  unread.retain(operator => @reach.arrival(operator) is none)
  if unread.is_empty() or not takes_claims(state, net_id) { return none }
  net = try state.nets.get(net_id)
  Box.of(Boarding { net, unread })
}

fn Search.board(
  edit self,
  state: State,
  net_id: Str,
  edit boarding: Boarding,
  operator: Str,
  presence: Presence,
) {
  proved require boarding.is_on_track(state, net_id, self)
    and is_on(state, net_id, operator, presence)
  proved require @reach.arrival(operator) == @agenda.now and @agenda.is_between_meetings()
  claim boarding.is_on_track(state, net_id, self) and @has_only_planned_since(old self)
  claim every other: Text {
    boarding.ahead.has(other) == (other == operator or (old boarding.ahead).has(other))
  }

  // No meeting that began a day ago is still on the air.
  var member = Member(operator, presence)
  if edit boarding.lull is some(lull) {
    lull.ahead.include(edit member, @agenda.now - schedule.day)
  }

  boarding.ahead.add(member)
  if boarding.lull is not none or boarding.due is none { @plan(state, net_id, edit boarding) }
}

// Passes the message on at the net's meeting that ends now, and plans the next.
fn Search.hold(edit self, state: State, net_id: Str, edit boarding: Boarding) {
  proved require @is_sound(state) and boarding.is_sound(state, net_id, self)
  proved require boarding.due == @agenda.now and boarding.is_due_in_time(state, net_id, @reach)
  claim @is_sound(state) and @extends(old self) and boarding.is_on_track(state, net_id, self)
  claim boarding.ahead.has_members_of(old boarding.ahead) and boarding.unread.is_empty()

  now = @agenda.now
  @read_roster(state, net_id, edit boarding)
  waiting = boarding.behind.members.size
  meetings = open_meetings_ending(state, net_id, boarding.net, now)
  for done, meeting in meetings {
    invariant @is_sound(state) and @extends(old self) and boarding.is_sound(state, net_id, self)
    invariant boarding.ahead.has_members_of(old boarding.ahead) and boarding.unread.is_empty()
    invariant every i in 0..done {
      has_held(state, @reach, old boarding.ahead, net_id, meetings[i])
    }

    @pass_at(state, net_id, edit boarding, meeting)
  }

  boarding.due = none
  if boarding.behind.members.is_empty() { return }

  if not meetings.is_empty() {
    boarding.lull = none
    if boarding.behind.members.size == waiting { boarding.start_lull(now) }
  }

  @plan(state, net_id, edit boarding)
}

fn Boarding.start_lull(edit self, now: Minute) {
  proved require @unread.is_empty()
  claim @ahead.has_members_of(old @ahead) and @behind.has_members_of(old @behind)
  claim (@net, @unread, @due) == old (@net, @unread, @due) and @has_true_lull(now)

  since = schedule.next_start(@net.slots, now)
  together = @ahead.apart_until(@behind, since)
  @lull = Lull { ahead: @ahead.outlook(together), behind: @behind.outlook(since) }
}

fn Search.read_roster(self, state: State, net_id: Str, edit boarding: Boarding) {
  proved require boarding.is_sound(state, net_id, self)
  claim boarding.is_sound(state, net_id, self) and boarding.unread.is_empty()
  claim identical(boarding.ahead, old boarding.ahead)

  first =
    boarding.ahead.members.first() else panic("a meeting is only due once someone has boarded")
  while boarding.unread.pop() is some(operator) {
    invariant boarding.is_sound(state, net_id, self)

    if @reach.prefers(first.operator, operator, @agenda.now) and can_take_claim(state, operator) {
      presence = profiles.presence_of(state, operator, net_id) else panic("they're on its roster")
      boarding.behind.add(Member(operator, presence))
    }
  }
}

// Of those at the meeting, the first to have boarded passes the message to all who are behind.
fn Search.pass_at(edit self, state: State, net: Str, edit boarding: Boarding, meeting: Meeting) {
  proved require @is_sound(state)
    and boarding.is_sound(state, net, self)
    and boarding.unread.is_empty()
  proved require is_open(state, net, meeting) and meeting.ends == @agenda.now
  proved require were_reached_before(@reach, boarding.ahead, meeting.ends)
  claim @is_sound(state) and @extends(old self) and boarding.is_sound(state, net, self)
  claim boarding.ahead.has_members_of(old boarding.ahead) and boarding.unread.is_empty()
  claim has_held(state, @reach, old boarding.ahead, net, meeting)

  from = boarding.ahead.first_at(meeting.starts) else return
  receivers = boarding.behind.take_all_at(meeting.starts)
  for done, receiver in receivers {
    invariant @is_sound(state) and @extends(old self)
    invariant every i in 0..done { @reach.arrival(receivers[i].operator) is not none }

    to = receiver.operator
    if @reach.prefers(from, to, meeting.ends) { @pass(state, Hop { net, meeting, from, to }) }
  }
}

fn Search.pass(edit self, state: State, hop: Hop) {
  proved require @is_sound(state) and hop.meeting.ends == @agenda.now
  proved require @reach.arrival(hop.from) is some(ready) and can_make(state, hop, ready)
  proved require @reach.arrival(hop.to) is none or @reach.arrival(hop.to) == @agenda.now
  claim @is_sound(state) and @extends(old self) and @reach.arrival(hop.to) is not none

  if @reach.arrival(hop.to) is none {
    @agenda.add(Event { time: hop.meeting.ends, kind: :operator_reached, id: hop.to })
  }

  @reach.last_hops[hop.to] = hop
}

// Plans the net's next meeting that it doesn't skip, unless one is due sooner.
fn Search.plan(edit self, state: State, net_id: Str, edit boarding: Boarding) {
  proved require boarding.is_sound(state, net_id, self)
  proved require if boarding.due is some(time) {
    @agenda.has(Event { time, kind: :meeting_ends, id: net_id }) and @agenda.now < time
  }

  proved require every hop: Hop {
    if hop.net == net_id and boarding.ahead.has(hop.from) and @reach.wants(state, hop) {
      @agenda.now < hop.meeting.ends
    }
  }

  claim boarding.is_on_track(state, net_id, self) and @has_only_planned_since(old self)
  claim identical(boarding, Boarding { ..old boarding, due: boarding.due })

  prove every hop: Hop {
    if hop.net == net_id and boarding.ahead.has(hop.from) and @reach.wants(state, hop) {
      is_to_come(boarding.net, hop.meeting, @agenda.now) and not boarding.skips(hop.meeting)
    }
  }

  time = boarding.next_end(@agenda.now) else return
  if boarding.due is some(due) and due <= time { return }
  boarding.due = time
  @agenda.add(Event { time, kind: :meeting_ends, id: net_id })
}

fn Boarding.next_end(self, now: Minute) -> Minute? {
  claim if result is some(ends) { now < ends }
  claim every meeting: Meeting {
    if is_to_come(@net, meeting, now) and not @skips(meeting) {
      result is some(ends) and ends <= meeting.ends
    }
  }

  var first: Minute? = none
  for done, slot in @net.slots {
    invariant if first is some(time) { now < time }
    invariant every meeting: Meeting {
      every i in 0..done {
        if @net.slots[i].gives(meeting) and now < meeting.ends and not @skips(meeting) {
          first is some(time) and time <= meeting.ends
        }
      }
    }

    var after = now
    if @lull is some(lull) {
      back = max(lull.ahead.back_for(slot) else continue, lull.behind.back_for(slot) else continue)
      after = max(now, back + slot.minutes - 1)
    }

    ends = slot.next_meeting(after).ends
    first = min(ends, first else ends)
  }

  first
}

// ## What holds during a search

// No hop that ends before this time would get the message to anyone sooner.
spec fn Reach.is_complete_before(self, state: State, time: Minute) -> Bool {
  every hop: Hop {
    if @arrival(hop.from) is some(ready)
        and can_make(state, hop, ready)
        and hop.meeting.ends < time {
      @has_by(hop.to, hop.meeting.ends)
    }
  }
}

// The hop would get the message to someone who hasn't been reached.
spec fn Reach.wants(self, state: State, hop: Hop) -> Bool {
  @arrival(hop.from) is some(ready) and can_make(state, hop, ready) and @arrival(hop.to) is none
}

spec fn Search.is_sound(self, state: State) -> Bool {
  @reach.is_sound(state)
    and (every operator: Text {
      if @reach.arrival(operator) is some(time) { time <= @agenda.now }
    })
    and every event: Event {
      if @agenda.has(event) and event.kind is :operator_reached {
        @reach.arrival(event.id) == event.time
      }
    }
}

// It's at the same time, and has only added events and reached operators, who have yet to board.
spec fn Search.extends(self, earlier: Search) -> Bool {
  (@reach.origin, @reach.since) == (earlier.reach.origin, earlier.reach.since)
    and @agenda.now == earlier.agenda.now
    and (every event: Event {
      if earlier.agenda.has(event) { @agenda.has(event) }
    })
    and every id: Text {
      @reach.arrival(id) == earlier.reach.arrival(id)
        or (earlier.reach.arrival(id) is none and @will_board(id))
    }
}

// It has only added meetings that end later.
spec fn Search.has_only_planned_since(self, earlier: Search) -> Bool {
  identical(@reach, earlier.reach) and @agenda.now == earlier.agenda.now and every event: Event {
    @agenda.has(event) == earlier.agenda.has(event)
      or (@agenda.has(event) and event.kind is :meeting_ends and @agenda.now < event.time)
  }
}

spec fn Search.will_board(self, id: Text) -> Bool {
  @reach.arrival(id) is some(time) and @agenda.has(Event { time, kind: :operator_reached, id })
}

spec fn has_boarded(boarded: Boardings, operator: Text, net: Text) -> Bool {
  boarded.get(net) is some(entry) and if entry is some(boarding) { boarding.ahead.has(operator) }
}

spec fn Search.has_boarded_all(self, state: State, boarded: Boardings, visiting: Text?) -> Bool {
  every operator: Text {
    every net: Text {
      if @reach.arrival(operator) is not none and takes_part(state, operator, net) {
        visiting == operator or @will_board(operator) or has_boarded(boarded, operator, net)
      }
    }
  }
}

spec fn takes_part(state: State, operator: Text, net: Text) -> Bool {
  attends(state, operator, net) and can_take_claim(state, operator)
}

spec fn are_on_track(state: State, boarded: Boardings, search: Search) -> Bool {
  every net: Text {
    match boarded.get(net) {
      some(some(boarding)) => boarding.is_on_track(state, net, search)
      some(none) => is_finished(state, search.reach, net)
      none => true
    }
  }
}

spec fn is_finished(state: State, reach: Reach, net: Text) -> Bool {
  state.nets.row(net) is none or not takes_claims(state, net) or every operator: Text {
    if takes_part(state, operator, net) { reach.arrival(operator) is not none }
  }
}

spec fn Boarding.is_on_track(self, state: State, id: Text, search: Search) -> Bool {
  @is_sound(state, id, search)
    and @is_due_in_time(state, id, search.reach)
    and if @due is some(time) {
      search.agenda.has(Event { time, kind: :meeting_ends, id }) and every meeting: Meeting {
        if @lull is none and is_to_come(@net, meeting, search.agenda.now) { time <= meeting.ends }
      }
    }
}

// It agrees with the board, those ahead have been reached, and nobody who hasn't is left out.
spec fn Boarding.is_sound(self, state: State, id: Text, search: Search) -> Bool {
  state.nets.row(id) == @net
    and takes_claims(state, id)
    and @has_true_lull(search.agenda.now)
    and are_on(state, id, @ahead)
    and are_on(state, id, @behind)
    and were_reached_before(search.reach, @ahead, search.agenda.now + 1)
    and every operator: Text {
      if takes_part(state, operator, id) and search.reach.arrival(operator) is none {
        @behind.has(operator) or @unread.has(operator)
      }
    }
}

spec fn is_on(state: State, net: Text, operator: Text, presence: Presence) -> Bool {
  can_take_claim(state, operator) and every starts: Minute {
    presence.includes(starts) == will_be_at(state, operator, net, starts)
  }
}

spec fn are_on(state: State, net: Text, group: Group) -> Bool {
  every member in group.members { is_on(state, net, member.operator, member.presence) }
}

spec fn were_reached_before(reach: Reach, group: Group, time: Int) -> Bool {
  every member in group.members {
    reach.arrival(member.operator) is some(ready) and ready < time
  }
}

// The search will be back at this net in time for each hop that's wanted from those ahead.
spec fn Boarding.is_due_in_time(self, state: State, id: Text, reach: Reach) -> Bool {
  (if @due is some(time) { were_reached_before(reach, @ahead, time) }) and every hop: Hop {
    if hop.net == id and @ahead.has(hop.from) and reach.wants(state, hop) {
      @due is some(time) and time <= hop.meeting.ends
    }
  }
}

spec fn is_to_come(net: Net, meeting: Meeting, now: Minute) -> Bool {
  (any slot in net.slots { slot.gives(meeting) }) and now < meeting.ends
}

spec fn Boarding.skips(self, meeting: Meeting) -> Bool {
  @lull is some(lull) and not (lull.ahead.allows(meeting) and lull.behind.allows(meeting))
}

spec fn Boarding.has_true_lull(self, now: Minute) -> Bool {
  if @lull is some(lull) {
    @unread.is_empty() and every meeting: Meeting {
      if is_to_come(@net, meeting, now) and @behind.attends(meeting) {
        lull.behind.allows(meeting) and if @ahead.attends(meeting) { lull.ahead.allows(meeting) }
      }
    }
  }
}

// No more hops are wanted at this meeting from those ahead.
spec fn has_held(state: State, reach: Reach, ahead: Group, net: Text, meeting: Meeting) -> Bool {
  every hop: Hop {
    if hop.net == net and hop.meeting == meeting and ahead.has(hop.from) {
      not reach.wants(state, hop)
    }
  }
}

// ## Reading a route from a search

// Returns the earliest route to anyone who delivers to the town, or none if there's no way there.
pub fn Reach.route_to(self, state: State, town_key: Str) -> Route? {
  proved require @is_sound(state) and @is_complete(state)
  claim is_earliest(state, @origin, @since, town_key, result)
  claim if result?.hops.first() is some(hop) { is_next_hop(state, hop, @since) }
  claim result?.hops.first()?.to != @origin

  prove every other: Route {
    if is_route(state, @origin, @since, town_key, other) { @has_by(other.deliverer, other.arrives) }
  } by {
    nothing_is_sooner(self, state, other.hops, other.hops.size)
  }

  var first: (Text, Minute)? = none
  deliverers = profiles.deliverers_to(state, town_key)
  for done, operator in deliverers {
    invariant if first is some((best, time)) { deliverers.has(best) and @arrival(best) == time }
    invariant every i in 0..done {
      if @arrival(deliverers[i]) is some(other) { first is some((_, time)) and time <= other }
    }

    arrives = @arrival(operator) else continue
    if first is some((_, other)) and other <= arrives { continue }
    first = (operator, arrives)
  }

  (deliverer, arrives) = try first
  Route { hops: @hops_to(state, deliverer, arrives), deliverer, arrives }
}

proof fn nothing_is_sooner(reach: Reach, state: State, hops: [Hop], count: Int) {
  require reach.is_complete(state) and can_follow(state, reach.origin, reach.since, hops)
  require 0 <= count <= hops.size
  claim reach.has_by(holder_after(reach.origin, hops, count), time_after(reach.since, hops, count))

  if count > 0 { nothing_is_sooner(reach, state, hops, count - 1) }
}

fn Reach.hops_to(self, state: State, operator: Str, arrives: Minute) -> List<Hop> {
  proved require @is_sound(state) and @arrival(operator) == arrives
  claim can_follow(state, @origin, @since, result)
  claim holder_after(@origin, result, result.size) == operator
  claim time_after(@since, result, result.size) == arrives
  claim if result.first() is some(hop) { @last_hops.get(hop.to) == hop and hop.to != @origin }

  var hops = List<Hop>(), at: Text = operator  // The hops are found from last to first.
  while at != @origin {
    invariant @arrival(at) is some(time)
      and can_follow(state, at, time, hops.reversed())
      and holder_after(at, hops.reversed(), hops.size) == operator
      and time_after(time, hops.reversed(), hops.size) == arrives
    invariant if hops.last() is some(hop) { @last_hops.get(hop.to) == hop and hop.to != @origin }

    hop = @last_hops.get(at) else panic("every hop starts at an operator who was reached")
    hops.push(hop)
    at = hop.from
  }

  hops.reversed()
}
