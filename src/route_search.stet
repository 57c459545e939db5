// The search that makes a Reach. It goes forward in time, by an agenda with two kinds of event.
// When an operator is reached, they become a carrier of the message on each of their nets. When a
// meeting ends, everyone at it is reached if a carrier was there. So a meeting is looked at once at
// most, however many operators are waiting, and only an open one costs a pass over the roster.
part of routing

type Search { reach: Reach, agenda: Agenda }

// A net on which the message may yet be passed. Most operators are reached before their net next
// meets, so their days and time away aren't read until it does.
data NetProgress {
  net: Net,
  carriers: Group = Group(),   // who has the message, in the order that they got it
  unreached: Group = Group(),  // who is left to reach
  unread: List<Text>,          // who else may be
  lull: Lull? = none,
  due: Minute? = none,  // the end of the next meeting to look at
}

// How soon each group may next be on the air. Once a meeting has reached nobody, the search uses
// this to skip those that either group will miss, which may be a year of them.
data Lull { carriers: Outlook, unreached: Outlook }

// By net. It's none once there's nobody left to reach there.
type ProgressByNet = Map<Text, Box<NetProgress>?>

pub fn Reach.new(state: State, origin: Str, since: Minute) -> Reach {
  claim result.origin == origin and result.since == since
  claim result.is_sound(state) and result.is_complete(state)

  var search = Search { reach: Reach { origin, since }, agenda: Agenda(since) }
  var by_net: ProgressByNet = Map()
  search.agenda.add(Event { time: since, kind: :operator_reached, id: origin })
  loop {
    invariant search.is_sound(state) and are_on_track(state, by_net, search)
    invariant search.reach.origin == origin and search.reach.since == since
    invariant search.has_all_carriers(state, by_net, none)
    invariant search.reach.is_complete_before(state, search.agenda.now)

    prove every hop: Hop {
      if search.reach.wants(state, hop) {
        any event: Event { search.agenda.has(event) and event.time <= hop.meeting.ends }
      }
    }

    Event { time, kind, id } = search.agenda.next() else return search.reach
    match kind {
      :operator_reached => search.add_to_nets(state, edit by_net, id)

      // A sooner meeting may have been planned since.
      :meeting_ends => if edit by_net.get(id) is some(some(progress)) and progress.due == time {
        search.finish_meeting(state, id, edit progress.value)
        if progress.unreached.members.is_empty() { by_net[id] = none }
      }
    }
  }
}

// Makes an operator who was just reached a carrier on each of their nets.
fn Search.add_to_nets(edit self, state: State, edit by_net: ProgressByNet, operator: Str) {
  proved require @is_sound(state) and are_on_track(state, by_net, self)
  proved require @reach.arrival(operator) == @agenda.now and @agenda.is_between_meetings()
  proved require @has_all_carriers(state, by_net, operator)
  claim @has_only_planned_since(old self) and are_on_track(state, by_net, self)
  claim @has_all_carriers(state, by_net, none)

  if not can_take_claim(state, operator) { return }
  presences = profiles.presences_of(state, operator)
  for done, (net, presence) in presences {
    invariant @has_only_planned_since(old self) and are_on_track(state, by_net, self)
    invariant @has_all_carriers(state, by_net, operator)
    invariant every i in 0..done { is_carrier_on(by_net, operator, presences[i].0) }

    if not by_net.has(net) { by_net[net] = @start_net(state, net) }
    if edit by_net.get(net) is some(some(progress)) {
      @add_carrier(state, net, edit progress.value, operator, presence)
    }
  }
}

fn Search.start_net(self, state: State, net_id: Str) -> Box<NetProgress>? {
  claim match result {
    some(progress) => progress.is_on_track(state, net_id, self)
    none => is_finished(state, @reach, net_id)
  }

  var unread = profiles.roster_of(state, net_id)
  unread.retain(operator => @reach.arrival(operator) is none)
  if unread.is_empty() or not takes_claims(state, net_id) { return none }
  net = try state.nets.get(net_id)
  Box.of(NetProgress { net, unread })
}

fn Search.add_carrier(
  edit self,
  state: State,
  net_id: Str,
  edit progress: NetProgress,
  operator: Str,
  presence: Presence,
) {
  proved require progress.is_on_track(state, net_id, self)
    and is_on(state, net_id, operator, presence)
  proved require @reach.arrival(operator) == @agenda.now and @agenda.is_between_meetings()
  claim progress.is_on_track(state, net_id, self) and @has_only_planned_since(old self)
  claim every other: Text {
    progress.carriers.has(other) == (other == operator or (old progress.carriers).has(other))
  }

  // No meeting that began a day ago is still on the air.
  var member = Member(operator, presence)
  if edit progress.lull is some(lull) {
    lull.carriers.include(edit member, @agenda.now - schedule.day)
  }

  progress.carriers.add(member)
  if progress.lull is not none or progress.due is none { @plan(state, net_id, edit progress) }
}

// Passes the message on at the net's meeting that ends now, and plans the next.
fn Search.finish_meeting(edit self, state: State, net_id: Str, edit progress: NetProgress) {
  proved require @is_sound(state) and progress.is_sound(state, net_id, self)
  proved require progress.due == @agenda.now and progress.is_due_in_time(state, net_id, @reach)
  claim @is_sound(state) and @extends(old self) and progress.is_on_track(state, net_id, self)
  claim progress.carriers.has_members_of(old progress.carriers) and progress.unread.is_empty()

  now = @agenda.now
  @read_roster(state, net_id, edit progress)
  progress.due = none
  waiting = progress.unreached.members.size
  if waiting == 0 { return }
  meetings = open_meetings_ending(state, net_id, progress.net, now)
  for done, meeting in meetings {
    invariant @is_sound(state) and @extends(old self) and progress.is_sound(state, net_id, self)
    invariant progress.carriers.has_members_of(old progress.carriers) and progress.unread.is_empty()
    invariant every i in 0..done {
      is_used_up(state, @reach, old progress.carriers, net_id, meetings[i])
    }

    @pass_at(state, net_id, edit progress, meeting)
  }

  if progress.unreached.members.is_empty() { return }

  // A lull doesn't skip this meeting, so it has run out, and would skip little more. If someone was
  // reached, there's no new one, since it would be updated for each carrier who's about to be
  // added. If nobody was, a new one looks on from now. That takes a pass over the roster, which a
  // full or cancelled meeting mustn't cost, so one of those leaves the lull as it is.
  if not meetings.is_empty() {
    progress.lull = none
    if progress.unreached.members.size == waiting { progress.start_lull(now) }
  }

  @plan(state, net_id, edit progress)
}

fn NetProgress.start_lull(edit self, now: Minute) {
  proved require @unread.is_empty()
  claim @carriers.has_members_of(old @carriers) and @unreached.has_members_of(old @unreached)
  claim (@net, @unread, @due) == old (@net, @unread, @due) and @has_true_lull(now)

  // The two groups can't meet before `together`, but only while their members stay the same. A new
  // carrier may meet the unreached sooner, and `add_carrier` only brings forward the carriers'
  // outlook. So that's the one that starts from `together`. The other has to hold for any carrier,
  // and nobody joins the unreached, so it starts from the next meeting and is never updated.
  since = schedule.next_start(@net.slots, now)
  together = @carriers.apart_until(@unreached, since)
  @lull = Lull { carriers: @carriers.outlook(together), unreached: @unreached.outlook(since) }
}

fn Search.read_roster(self, state: State, net_id: Str, edit progress: NetProgress) {
  proved require progress.is_sound(state, net_id, self)
  claim progress.is_sound(state, net_id, self) and progress.unread.is_empty()
  claim identical(progress.carriers, old progress.carriers)

  first =
    progress.carriers.members.first() else panic("a meeting is only due once its net has a carrier")
  while progress.unread.pop() is some(operator) {
    invariant progress.is_sound(state, net_id, self)

    if @reach.prefers(first.operator, operator, @agenda.now) and can_take_claim(state, operator) {
      presence = profiles.presence_of(state, operator, net_id) else panic("they're on its roster")
      progress.unreached.add(Member(operator, presence))
    }
  }
}

// The first carrier who's at the meeting passes the message to everyone there who's unreached.
fn Search.pass_at(edit self, state: State, net: Str, edit progress: NetProgress, meeting: Meeting) {
  proved require @is_sound(state)
    and progress.is_sound(state, net, self)
    and progress.unread.is_empty()
  proved require is_open(state, net, meeting) and meeting.ends == @agenda.now
  proved require were_reached_before(@reach, progress.carriers, meeting.ends)
  claim @is_sound(state) and @extends(old self) and progress.is_sound(state, net, self)
  claim progress.carriers.has_members_of(old progress.carriers) and progress.unread.is_empty()
  claim is_used_up(state, @reach, old progress.carriers, net, meeting)

  from = progress.carriers.first_at(meeting.starts) else return
  receivers = progress.unreached.take_all_at(meeting.starts)
  for done, receiver in receivers {
    invariant @is_sound(state) and @extends(old self)
    invariant every i in 0..done { @reach.arrival(receivers[i].operator) is not none }

    to = receiver.operator
    if @reach.prefers(from, to, meeting.ends) { @pass(state, Hop { net, meeting, from, to }) }
  }
}

fn Search.pass(edit self, state: State, take hop: Hop) {
  proved require @is_sound(state) and hop.meeting.ends == @agenda.now
  proved require @reach.arrival(hop.from) is some(ready) and can_make(state, hop, ready)
  proved require @reach.arrival(hop.to) is none or @reach.arrival(hop.to) == @agenda.now
  claim @is_sound(state) and @extends(old self) and @reach.arrival(old hop.to) is not none

  if @reach.arrival(hop.to) is none {
    @agenda.add(Event { time: hop.meeting.ends, kind: :operator_reached, id: hop.to })
  }

  @reach.last_hops[hop.to] = hop
}

// Returns true if `to` hasn't been reached, or was only reached at this time, by someone who got
// the message after `from` did. Breaking ties in that way keeps routes short.
fn Reach.prefers(self, from: Str, to: Str, time: Minute) -> Bool {
  claim if @arrival(to) is none { result }
  claim if result { @arrival(to) is none or @arrival(to) == time }

  if to == @origin { return false }
  known = @last_hops.get(to) else return true
  known.meeting.ends == time and known.from != from and @rank(from) < @rank(known.from)
}

fn Reach.rank(self, operator: Str) -> (Minute, Str) {
  (@arrival(operator) else panic("every hop starts at an operator who was reached"), operator)
}

// Plans the net's next meeting that it doesn't skip, unless one is due sooner.
fn Search.plan(edit self, state: State, net_id: Str, edit progress: NetProgress) {
  proved require progress.is_sound(state, net_id, self)
  proved require if progress.due is some(time) {
    @agenda.has(Event { time, kind: :meeting_ends, id: net_id }) and @agenda.now < time
  }

  proved require every hop: Hop {
    if hop.net == net_id and progress.carriers.has(hop.from) and @reach.wants(state, hop) {
      @agenda.now < hop.meeting.ends
    }
  }

  claim progress.is_on_track(state, net_id, self) and @has_only_planned_since(old self)
  claim identical(progress, NetProgress { ..old progress, due: progress.due })

  prove every hop: Hop {
    if hop.net == net_id and progress.carriers.has(hop.from) and @reach.wants(state, hop) {
      is_to_come(progress.net, hop.meeting, @agenda.now) and not progress.skips(hop.meeting)
    }
  }

  time = progress.next_end(@agenda.now) else return
  if progress.due is some(due) and due <= time { return }
  progress.due = time
  @agenda.add(Event { time, kind: :meeting_ends, id: net_id })
}

fn NetProgress.next_end(self, now: Minute) -> Minute? {
  claim if result is some(ends) { now < ends }
  claim every meeting: Meeting {
    if is_to_come(@net, meeting, now) and not @skips(meeting) {
      result is some(ends) and ends <= meeting.ends
    }
  }

  var first: Minute? = none
  for slot in @net.slots {
    var after = now
    if @lull is some(lull) {
      back =
        max(lull.carriers.back_for(slot) else continue, lull.unreached.back_for(slot) else continue)
      after = max(now, back + slot.minutes - 1)
    }

    ends = slot.next_meeting(after).ends
    first = min(ends, first else ends)
  }

  first
}

// ## What holds during a search

// No hop that ends before this time would get the message to anyone sooner.
spec fn Reach.is_complete_before(self, state: State, time: Minute) -> Bool {
  every hop: Hop {
    if @arrival(hop.from) is some(ready)
        and can_make(state, hop, ready)
        and hop.meeting.ends < time {
      @has_by(hop.to, hop.meeting.ends)
    }
  }
}

// The hop would get the message to someone who hasn't been reached.
spec fn Reach.wants(self, state: State, hop: Hop) -> Bool {
  @arrival(hop.from) is some(ready) and can_make(state, hop, ready) and @arrival(hop.to) is none
}

spec fn Search.is_sound(self, state: State) -> Bool {
  @reach.is_sound(state)
    and (every operator: Text {
      if @reach.arrival(operator) is some(time) { time <= @agenda.now }
    })
    and every event: Event {
      if @agenda.has(event) and event.kind is :operator_reached {
        @reach.arrival(event.id) == event.time
      }
    }
}

// It's at the same time, and has only added events and reached operators, who are still queued.
spec fn Search.extends(self, earlier: Search) -> Bool {
  (@reach.origin, @reach.since) == (earlier.reach.origin, earlier.reach.since)
    and @agenda.now == earlier.agenda.now
    and (every event: Event {
      if earlier.agenda.has(event) { @agenda.has(event) }
    })
    and every id: Text {
      @reach.arrival(id) == earlier.reach.arrival(id)
        or (earlier.reach.arrival(id) is none and @is_queued(id))
    }
}

// It has only added meetings that end later.
spec fn Search.has_only_planned_since(self, earlier: Search) -> Bool {
  identical(@reach, earlier.reach) and @agenda.now == earlier.agenda.now and every event: Event {
    @agenda.has(event) == earlier.agenda.has(event)
      or (@agenda.has(event) and event.kind is :meeting_ends and @agenda.now < event.time)
  }
}

spec fn Search.is_queued(self, id: Text) -> Bool {
  @reach.arrival(id) is some(time) and @agenda.has(Event { time, kind: :operator_reached, id })
}

spec fn is_carrier_on(by_net: ProgressByNet, operator: Text, net: Text) -> Bool {
  by_net.get(net) is some(entry) and if entry is some(progress) { progress.carriers.has(operator) }
}

spec fn Search.has_all_carriers(
  self,
  state: State,
  by_net: ProgressByNet,
  being_added: Text?,
) -> Bool {
  every operator: Text {
    every net: Text {
      if @reach.arrival(operator) is not none and takes_part(state, operator, net) {
        being_added == operator or @is_queued(operator) or is_carrier_on(by_net, operator, net)
      }
    }
  }
}

spec fn takes_part(state: State, operator: Text, net: Text) -> Bool {
  attends(state, operator, net) and can_take_claim(state, operator)
}

spec fn are_on_track(state: State, by_net: ProgressByNet, search: Search) -> Bool {
  every net: Text {
    match by_net.get(net) {
      some(some(progress)) => progress.is_on_track(state, net, search)
      some(none) => is_finished(state, search.reach, net)
      none => true
    }
  }
}

spec fn is_finished(state: State, reach: Reach, net: Text) -> Bool {
  state.nets.row(net) is none or not takes_claims(state, net) or every operator: Text {
    if takes_part(state, operator, net) { reach.arrival(operator) is not none }
  }
}

spec fn NetProgress.is_on_track(self, state: State, id: Text, search: Search) -> Bool {
  @is_sound(state, id, search)
    and @is_due_in_time(state, id, search.reach)
    and if @due is some(time) {
      search.agenda.has(Event { time, kind: :meeting_ends, id }) and every meeting: Meeting {
        if @lull is none and is_to_come(@net, meeting, search.agenda.now) { time <= meeting.ends }
      }
    }
}

// It agrees with the board, its carriers have been reached, and nobody who hasn't is left out.
spec fn NetProgress.is_sound(self, state: State, id: Text, search: Search) -> Bool {
  state.nets.row(id) == @net
    and takes_claims(state, id)
    and @has_true_lull(search.agenda.now)
    and are_on(state, id, @carriers)
    and are_on(state, id, @unreached)
    and were_reached_before(search.reach, @carriers, search.agenda.now + 1)
    and every operator: Text {
      if takes_part(state, operator, id) and search.reach.arrival(operator) is none {
        @unreached.has(operator) or @unread.has(operator)
      }
    }
}

spec fn is_on(state: State, net: Text, operator: Text, presence: Presence) -> Bool {
  can_take_claim(state, operator) and every starts: Minute {
    presence.includes(starts) == will_be_at(state, operator, net, starts)
  }
}

spec fn are_on(state: State, net: Text, group: Group) -> Bool {
  every member in group.members { is_on(state, net, member.operator, member.presence) }
}

spec fn were_reached_before(reach: Reach, group: Group, time: Int) -> Bool {
  every member in group.members {
    reach.arrival(member.operator) is some(ready) and ready < time
  }
}

// The search will be back at this net in time for each hop that's wanted from its carriers.
spec fn NetProgress.is_due_in_time(self, state: State, id: Text, reach: Reach) -> Bool {
  (if @due is some(time) { were_reached_before(reach, @carriers, time) }) and every hop: Hop {
    if hop.net == id and @carriers.has(hop.from) and reach.wants(state, hop) {
      @due is some(time) and time <= hop.meeting.ends
    }
  }
}

spec fn is_to_come(net: Net, meeting: Meeting, now: Minute) -> Bool {
  (any slot in net.slots { slot.gives(meeting) }) and now < meeting.ends
}

spec fn NetProgress.skips(self, meeting: Meeting) -> Bool {
  @lull is some(lull) and not (lull.carriers.allows(meeting) and lull.unreached.allows(meeting))
}

spec fn NetProgress.has_true_lull(self, now: Minute) -> Bool {
  if @lull is some(lull) {
    @unread.is_empty() and every meeting: Meeting {
      if is_to_come(@net, meeting, now) and @unreached.has_anyone_at(meeting) {
        lull.unreached.allows(meeting)
          and if @carriers.has_anyone_at(meeting) { lull.carriers.allows(meeting) }
      }
    }
  }
}

// No more hops are wanted at this meeting from these carriers.
spec fn is_used_up(
  state: State,
  reach: Reach,
  carriers: Group,
  net: Text,
  meeting: Meeting,
) -> Bool {
  every hop: Hop {
    if hop.net == net and hop.meeting == meeting and carriers.has(hop.from) {
      not reach.wants(state, hop)
    }
  }
}
