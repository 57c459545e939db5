// The search that makes a Reach. It goes forward in time. An operator who is reached boards each of
// their nets, and as a meeting ends, everyone at it is reached if one of them had boarded. So a
// meeting is looked at once at most, however many operators are waiting, and only an open one costs
// a pass over the roster.
part of routing

type Search { reach: Reach, agenda: Agenda }

// A net on which the message may yet be passed. Most operators are reached before their net next
// meets, so their days and time away aren't read until it does.
data Boarding {
  net: Net,
  ahead: Group = Group(),   // who has boarded, in that order
  behind: Group = Group(),  // who is left to reach
  unread: List<Text>,       // who else may be
  lull: Lull? = none,
  due: Minute? = none,  // the end of the next meeting to look at
}

// Once a meeting has come to nothing, the search skips those that either group will miss.
data Lull { ahead: Outlook, behind: Outlook }

// By net. It's none once there's nobody left to reach there.
type Boardings = Map<Text, Box<Boarding>?>

pub fn Reach.new(state: State, origin: Str, since: Minute) -> Reach {
  claim result.origin == origin and result.since == since
  claim result.is_sound(state) and result.is_complete(state)

  var search = Search { reach: Reach { origin, since }, agenda: Agenda(since) }
  var boarded: Boardings = Map()
  search.agenda.add(Event { time: since, kind: :operator_reached, id: origin })
  loop {
    invariant search.is_sound(state) and are_on_track(state, boarded, search)
    invariant search.reach.origin == origin and search.reach.since == since
    invariant search.has_boarded_all(state, boarded, none)
    invariant search.reach.is_complete_before(state, search.agenda.now)

    prove every hop: Hop {
      if search.reach.wants(state, hop) {
        any event: Event { search.agenda.has(event) and event.time <= hop.meeting.ends }
      }
    }

    Event { time, kind, id } = search.agenda.next() else return search.reach
    match kind {
      :operator_reached => search.visit(state, edit boarded, id)

      // A sooner meeting may have been planned since.
      :meeting_ends => if edit boarded.get(id) is some(some(boarding)) and boarding.due == time {
        search.hold(state, id, edit boarding.value)
        if boarding.behind.members.is_empty() { boarded[id] = none }
      }
    }
  }
}

// Has an operator who was just reached board each of their nets.
fn Search.visit(edit self, state: State, edit boarded: Boardings, operator: Str) {
  proved require @is_sound(state) and are_on_track(state, boarded, self)
  proved require @reach.arrival(operator) == @agenda.now and @agenda.is_between_meetings()
  proved require @has_boarded_all(state, boarded, operator)
  claim @has_only_planned_since(old self) and are_on_track(state, boarded, self)
  claim @has_boarded_all(state, boarded, none)

  if not can_take_claim(state, operator) { return }
  presences = profiles.presences_of(state, operator)
  for done, (net, presence) in presences {
    invariant @has_only_planned_since(old self) and are_on_track(state, boarded, self)
    invariant @has_boarded_all(state, boarded, operator)
    invariant every i in 0..done { has_boarded(boarded, operator, presences[i].0) }

    if not boarded.has(net) { boarded[net] = @start_boarding(state, net) }
    if edit boarded.get(net) is some(some(boarding)) {
      @board(state, net, edit boarding.value, operator, presence)
    }
  }
}

fn Search.start_boarding(self, state: State, net_id: Str) -> Box<Boarding>? {
  claim match result {
    some(boarding) => boarding.is_on_track(state, net_id, self)
    none => is_finished(state, @reach, net_id)
  }

  var unread = profiles.roster_of(state, net_id)
  unread.retain(operator => @reach.arrival(operator) is none)
  if unread.is_empty() or not takes_claims(state, net_id) { return none }
  net = try state.nets.get(net_id)
  Box.of(Boarding { net, unread })
}

fn Search.board(
  edit self,
  state: State,
  net_id: Str,
  edit boarding: Boarding,
  operator: Str,
  presence: Presence,
) {
  proved require boarding.is_on_track(state, net_id, self)
    and is_on(state, net_id, operator, presence)
  proved require @reach.arrival(operator) == @agenda.now and @agenda.is_between_meetings()
  claim boarding.is_on_track(state, net_id, self) and @has_only_planned_since(old self)
  claim every other: Text {
    boarding.ahead.has(other) == (other == operator or (old boarding.ahead).has(other))
  }

  // No meeting that began a day ago is still on the air.
  var member = Member(operator, presence)
  if edit boarding.lull is some(lull) {
    lull.ahead.include(edit member, @agenda.now - schedule.day)
  }

  boarding.ahead.add(member)
  if boarding.lull is not none or boarding.due is none { @plan(state, net_id, edit boarding) }
}

// Passes the message on at the net's meeting that ends now, and plans the next.
fn Search.hold(edit self, state: State, net_id: Str, edit boarding: Boarding) {
  proved require @is_sound(state) and boarding.is_sound(state, net_id, self)
  proved require boarding.due == @agenda.now and boarding.is_due_in_time(state, net_id, @reach)
  claim @is_sound(state) and @extends(old self) and boarding.is_on_track(state, net_id, self)
  claim boarding.ahead.has_members_of(old boarding.ahead) and boarding.unread.is_empty()

  now = @agenda.now
  @read_roster(state, net_id, edit boarding)
  boarding.due = none
  waiting = boarding.behind.members.size
  if waiting == 0 { return }
  meetings = open_meetings_ending(state, net_id, boarding.net, now)
  for done, meeting in meetings {
    invariant @is_sound(state) and @extends(old self) and boarding.is_sound(state, net_id, self)
    invariant boarding.ahead.has_members_of(old boarding.ahead) and boarding.unread.is_empty()
    invariant every i in 0..done {
      has_held(state, @reach, old boarding.ahead, net_id, meetings[i])
    }

    @pass_at(state, net_id, edit boarding, meeting)
  }

  if boarding.behind.members.is_empty() { return }

  if not meetings.is_empty() {
    boarding.lull = none
    if boarding.behind.members.size == waiting { boarding.start_lull(now) }
  }

  @plan(state, net_id, edit boarding)
}

fn Boarding.start_lull(edit self, now: Minute) {
  proved require @unread.is_empty()
  claim @ahead.has_members_of(old @ahead) and @behind.has_members_of(old @behind)
  claim (@net, @unread, @due) == old (@net, @unread, @due) and @has_true_lull(now)

  since = schedule.next_start(@net.slots, now)
  together = @ahead.apart_until(@behind, since)
  @lull = Lull { ahead: @ahead.outlook(together), behind: @behind.outlook(since) }
}

fn Search.read_roster(self, state: State, net_id: Str, edit boarding: Boarding) {
  proved require boarding.is_sound(state, net_id, self)
  claim boarding.is_sound(state, net_id, self) and boarding.unread.is_empty()
  claim identical(boarding.ahead, old boarding.ahead)

  first =
    boarding.ahead.members.first() else panic("a meeting is only due once someone has boarded")
  while boarding.unread.pop() is some(operator) {
    invariant boarding.is_sound(state, net_id, self)

    if @reach.prefers(first.operator, operator, @agenda.now) and can_take_claim(state, operator) {
      presence = profiles.presence_of(state, operator, net_id) else panic("they're on its roster")
      boarding.behind.add(Member(operator, presence))
    }
  }
}

// Of those at the meeting, the first to have boarded passes the message to all who are behind.
fn Search.pass_at(edit self, state: State, net: Str, edit boarding: Boarding, meeting: Meeting) {
  proved require @is_sound(state)
    and boarding.is_sound(state, net, self)
    and boarding.unread.is_empty()
  proved require is_open(state, net, meeting) and meeting.ends == @agenda.now
  proved require were_reached_before(@reach, boarding.ahead, meeting.ends)
  claim @is_sound(state) and @extends(old self) and boarding.is_sound(state, net, self)
  claim boarding.ahead.has_members_of(old boarding.ahead) and boarding.unread.is_empty()
  claim has_held(state, @reach, old boarding.ahead, net, meeting)

  from = boarding.ahead.first_at(meeting.starts) else return
  receivers = boarding.behind.take_all_at(meeting.starts)
  for done, receiver in receivers {
    invariant @is_sound(state) and @extends(old self)
    invariant every i in 0..done { @reach.arrival(receivers[i].operator) is not none }

    to = receiver.operator
    if @reach.prefers(from, to, meeting.ends) { @pass(state, Hop { net, meeting, from, to }) }
  }
}

fn Search.pass(edit self, state: State, take hop: Hop) {
  proved require @is_sound(state) and hop.meeting.ends == @agenda.now
  proved require @reach.arrival(hop.from) is some(ready) and can_make(state, hop, ready)
  proved require @reach.arrival(hop.to) is none or @reach.arrival(hop.to) == @agenda.now
  claim @is_sound(state) and @extends(old self) and @reach.arrival(old hop.to) is not none

  if @reach.arrival(hop.to) is none {
    @agenda.add(Event { time: hop.meeting.ends, kind: :operator_reached, id: hop.to })
  }

  @reach.last_hops[hop.to] = hop
}

// Returns true if `to` hasn't been reached, or was only reached at this time, by someone who got
// the message after `from` did. Breaking ties in that way keeps routes short.
fn Reach.prefers(self, from: Str, to: Str, time: Minute) -> Bool {
  claim if @arrival(to) is none { result }
  claim if result { @arrival(to) is none or @arrival(to) == time }

  if to == @origin { return false }
  known = @last_hops.get(to) else return true
  known.meeting.ends == time and known.from != from and @rank(from) < @rank(known.from)
}

fn Reach.rank(self, operator: Str) -> (Minute, Str) {
  (@arrival(operator) else panic("every hop starts at an operator who was reached"), operator)
}

// Plans the net's next meeting that it doesn't skip, unless one is due sooner.
fn Search.plan(edit self, state: State, net_id: Str, edit boarding: Boarding) {
  proved require boarding.is_sound(state, net_id, self)
  proved require if boarding.due is some(time) {
    @agenda.has(Event { time, kind: :meeting_ends, id: net_id }) and @agenda.now < time
  }

  proved require every hop: Hop {
    if hop.net == net_id and boarding.ahead.has(hop.from) and @reach.wants(state, hop) {
      @agenda.now < hop.meeting.ends
    }
  }

  claim boarding.is_on_track(state, net_id, self) and @has_only_planned_since(old self)
  claim identical(boarding, Boarding { ..old boarding, due: boarding.due })

  prove every hop: Hop {
    if hop.net == net_id and boarding.ahead.has(hop.from) and @reach.wants(state, hop) {
      is_to_come(boarding.net, hop.meeting, @agenda.now) and not boarding.skips(hop.meeting)
    }
  }

  time = boarding.next_end(@agenda.now) else return
  if boarding.due is some(due) and due <= time { return }
  boarding.due = time
  @agenda.add(Event { time, kind: :meeting_ends, id: net_id })
}

fn Boarding.next_end(self, now: Minute) -> Minute? {
  claim if result is some(ends) { now < ends }
  claim every meeting: Meeting {
    if is_to_come(@net, meeting, now) and not @skips(meeting) {
      result is some(ends) and ends <= meeting.ends
    }
  }

  var first: Minute? = none
  for slot in @net.slots {
    var after = now
    if @lull is some(lull) {
      back = max(lull.ahead.back_for(slot) else continue, lull.behind.back_for(slot) else continue)
      after = max(now, back + slot.minutes - 1)
    }

    ends = slot.next_meeting(after).ends
    first = min(ends, first else ends)
  }

  first
}

// ## What holds during a search

// No hop that ends before this time would get the message to anyone sooner.
spec fn Reach.is_complete_before(self, state: State, time: Minute) -> Bool {
  every hop: Hop {
    if @arrival(hop.from) is some(ready)
        and can_make(state, hop, ready)
        and hop.meeting.ends < time {
      @has_by(hop.to, hop.meeting.ends)
    }
  }
}

// The hop would get the message to someone who hasn't been reached.
spec fn Reach.wants(self, state: State, hop: Hop) -> Bool {
  @arrival(hop.from) is some(ready) and can_make(state, hop, ready) and @arrival(hop.to) is none
}

spec fn Search.is_sound(self, state: State) -> Bool {
  @reach.is_sound(state)
    and (every operator: Text {
      if @reach.arrival(operator) is some(time) { time <= @agenda.now }
    })
    and every event: Event {
      if @agenda.has(event) and event.kind is :operator_reached {
        @reach.arrival(event.id) == event.time
      }
    }
}

// It's at the same time, and has only added events and reached operators, who have yet to board.
spec fn Search.extends(self, earlier: Search) -> Bool {
  (@reach.origin, @reach.since) == (earlier.reach.origin, earlier.reach.since)
    and @agenda.now == earlier.agenda.now
    and (every event: Event {
      if earlier.agenda.has(event) { @agenda.has(event) }
    })
    and every id: Text {
      @reach.arrival(id) == earlier.reach.arrival(id)
        or (earlier.reach.arrival(id) is none and @will_board(id))
    }
}

// It has only added meetings that end later.
spec fn Search.has_only_planned_since(self, earlier: Search) -> Bool {
  identical(@reach, earlier.reach) and @agenda.now == earlier.agenda.now and every event: Event {
    @agenda.has(event) == earlier.agenda.has(event)
      or (@agenda.has(event) and event.kind is :meeting_ends and @agenda.now < event.time)
  }
}

spec fn Search.will_board(self, id: Text) -> Bool {
  @reach.arrival(id) is some(time) and @agenda.has(Event { time, kind: :operator_reached, id })
}

spec fn has_boarded(boarded: Boardings, operator: Text, net: Text) -> Bool {
  boarded.get(net) is some(entry) and if entry is some(boarding) { boarding.ahead.has(operator) }
}

spec fn Search.has_boarded_all(self, state: State, boarded: Boardings, visiting: Text?) -> Bool {
  every operator: Text {
    every net: Text {
      if @reach.arrival(operator) is not none and takes_part(state, operator, net) {
        visiting == operator or @will_board(operator) or has_boarded(boarded, operator, net)
      }
    }
  }
}

spec fn takes_part(state: State, operator: Text, net: Text) -> Bool {
  attends(state, operator, net) and can_take_claim(state, operator)
}

spec fn are_on_track(state: State, boarded: Boardings, search: Search) -> Bool {
  every net: Text {
    match boarded.get(net) {
      some(some(boarding)) => boarding.is_on_track(state, net, search)
      some(none) => is_finished(state, search.reach, net)
      none => true
    }
  }
}

spec fn is_finished(state: State, reach: Reach, net: Text) -> Bool {
  state.nets.row(net) is none or not takes_claims(state, net) or every operator: Text {
    if takes_part(state, operator, net) { reach.arrival(operator) is not none }
  }
}

spec fn Boarding.is_on_track(self, state: State, id: Text, search: Search) -> Bool {
  @is_sound(state, id, search)
    and @is_due_in_time(state, id, search.reach)
    and if @due is some(time) {
      search.agenda.has(Event { time, kind: :meeting_ends, id }) and every meeting: Meeting {
        if @lull is none and is_to_come(@net, meeting, search.agenda.now) { time <= meeting.ends }
      }
    }
}

// It agrees with the board, those ahead have been reached, and nobody who hasn't is left out.
spec fn Boarding.is_sound(self, state: State, id: Text, search: Search) -> Bool {
  state.nets.row(id) == @net
    and takes_claims(state, id)
    and @has_true_lull(search.agenda.now)
    and are_on(state, id, @ahead)
    and are_on(state, id, @behind)
    and were_reached_before(search.reach, @ahead, search.agenda.now + 1)
    and every operator: Text {
      if takes_part(state, operator, id) and search.reach.arrival(operator) is none {
        @behind.has(operator) or @unread.has(operator)
      }
    }
}

spec fn is_on(state: State, net: Text, operator: Text, presence: Presence) -> Bool {
  can_take_claim(state, operator) and every starts: Minute {
    presence.includes(starts) == will_be_at(state, operator, net, starts)
  }
}

spec fn are_on(state: State, net: Text, group: Group) -> Bool {
  every member in group.members { is_on(state, net, member.operator, member.presence) }
}

spec fn were_reached_before(reach: Reach, group: Group, time: Int) -> Bool {
  every member in group.members {
    reach.arrival(member.operator) is some(ready) and ready < time
  }
}

// The search will be back at this net in time for each hop that's wanted from those ahead.
spec fn Boarding.is_due_in_time(self, state: State, id: Text, reach: Reach) -> Bool {
  (if @due is some(time) { were_reached_before(reach, @ahead, time) }) and every hop: Hop {
    if hop.net == id and @ahead.has(hop.from) and reach.wants(state, hop) {
      @due is some(time) and time <= hop.meeting.ends
    }
  }
}

spec fn is_to_come(net: Net, meeting: Meeting, now: Minute) -> Bool {
  (any slot in net.slots { slot.gives(meeting) }) and now < meeting.ends
}

spec fn Boarding.skips(self, meeting: Meeting) -> Bool {
  @lull is some(lull) and not (lull.ahead.allows(meeting) and lull.behind.allows(meeting))
}

spec fn Boarding.has_true_lull(self, now: Minute) -> Bool {
  if @lull is some(lull) {
    @unread.is_empty() and every meeting: Meeting {
      if is_to_come(@net, meeting, now) and @behind.attends(meeting) {
        lull.behind.allows(meeting) and if @ahead.attends(meeting) { lull.ahead.allows(meeting) }
      }
    }
  }
}

// No more hops are wanted at this meeting from those ahead.
spec fn has_held(state: State, reach: Reach, ahead: Group, net: Text, meeting: Meeting) -> Bool {
  every hop: Hop {
    if hop.net == net and hop.meeting == meeting and ahead.has(hop.from) {
      not reach.wants(state, hop)
    }
  }
}
