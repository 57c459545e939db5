// Some of a net's operators, and how soon any of them may be on the air.
import ./presence { Period, Presence }
import ./schedule { Meeting, Minute, Slot, weekday_of }

const forever = Int.max_value()

// This many looks at members' periods cost about as much as planning a meeting or two.
const max_lookups = 400

// ## Members

// `absence` is the last one that was looked up. Keeping it saves reading their periods again for
// each meeting, which would be most of the work on a large roster.
pub type Member {
  pub readonly operator: Text,
  pub readonly presence: Presence,
  absence: Period = Period { from: 0, until: 0 },
}
  claim @presence.away.covers(@absence)

pub fn Member.new(take operator: Text, take presence: Presence) -> Member {
  Member { operator, presence }
}

// Returns a time until which they stay away, or this one if they aren't away then.
fn Member.back_from(edit self, time: Minute) -> Minute {
  claim result >= time and (result > time) == @presence.away.has(time)
  claim @presence.away.covers(Period { from: time, until: result }) and @is_same(old self)

  if not @absence.from <= time < @absence.until {
    @absence = Period { from: time, until: @presence.away.back_from(time) }
  }

  @absence.until
}

fn Member.is_at(edit self, starts: Minute) -> Bool {
  claim result == @presence.includes(starts) and @is_same(old self)

  @presence.days.has(starts) and @back_from(starts) == starts
}

pub spec fn Member.is_same(self, other: Member) -> Bool {
  @operator == other.operator and @presence == other.presence
}

pub spec fn Member.is_among(self, members: [Member]) -> Bool {
  any other in members { @is_same(other) }
}

// ## Groups

pub type Group { pub readonly members: List<Member> = [] }

pub fn Group.new() -> Group { Group {} }

pub spec fn Group.has_members_of(self, other: Group) -> Bool {
  @members.size == other.members.size
    and every i in 0..@members.size { @members[i].is_same(other.members[i]) }
}

pub spec fn Group.has(self, operator: Text) -> Bool {
  any member in @members { member.operator == operator }
}

pub spec fn Group.has_anyone_at(self, meeting: Meeting) -> Bool {
  any member in @members { member.presence.includes(meeting.starts) }
}

pub fn Group.add(edit self, take member: Member) { @members.push(member) }

// Returns the first of those who will be at a meeting with this start.
pub fn Group.first_at(edit self, starts: Minute) -> Text? {
  claim @has_members_of(old self)
  claim match result {
    some(operator) => any member in @members {
      member.operator == operator and member.presence.includes(starts)
    }
    none => every member in @members { not member.presence.includes(starts) }
  }

  for edit member in @members {
    if member.is_at(starts) { return member.operator }
  }

  none
}

// Removes all who will be, and returns them.
pub fn Group.take_all_at(edit self, starts: Minute) -> List<Member> {
  claim every member in result {
    member.presence.includes(starts) and member.is_among(old @members)
  }

  claim every member in @members { member.is_among(old @members) }
  claim every member in old @members {
    member.is_among(if member.presence.includes(starts) { result } else { @members })
  }

  var present = List<Member>()
  for i in reverse 0..@members.size {
    invariant every later in i..@members.size { not @members[later].presence.includes(starts) }
    invariant every member in old @members { member.is_among(present) or member.is_among(@members) }

    if @members[i].is_at(starts) { present.push(@members.swap_remove(i)) }
  }

  present
}

// Returns a time until which all of one group or all of the other are away. That saves planning
// meetings that would come to nothing. It may be wasted if someone joins a group first, so large
// groups don't look as far ahead.
pub fn Group.apart_until(self, other: Group, from: Minute) -> Minute {
  claim every meeting: Meeting {
    if from <= meeting.starts < result {
      not (@has_anyone_at(meeting) and other.has_anyone_at(meeting))
    }
  }

  var time = from
  for _ in 0..max_lookups / max(@members.size + other.members.size, 1) {
    later = other.all_away_until(@all_away_until(time))
    if later == time { break }
    time = later
  }

  time
}

fn Group.all_away_until(self, from: Minute) -> Minute {
  claim from <= result and every meeting: Meeting {
    if from <= meeting.starts < result { not @has_anyone_at(meeting) }
  }

  var first = forever
  for member in @members { first = min(first, member.presence.away.back_from(from)) }

  first
}

// ## Outlooks

// For each weekday, a time before which nobody will be at a meeting that starts on it.
pub type Outlook { back: [Minute; 7] = [forever; 7] }

pub spec fn Outlook.allows(self, meeting: Meeting) -> Bool {
  @back[weekday_of(meeting.starts)] <= meeting.starts
}

pub fn Group.outlook(edit self, since: Minute) -> Outlook {
  claim @has_members_of(old self)
  claim every meeting: Meeting {
    if since <= meeting.starts and @has_anyone_at(meeting) { result.allows(meeting) }
  }

  var outlook = Outlook {}
  for edit member in @members { outlook.include(edit member, since) }

  outlook
}

pub fn Outlook.include(edit self, edit member: Member, since: Minute) {
  claim member.is_same(old member)
  claim every meeting: Meeting {
    if (old self).allows(meeting)
        or (since <= meeting.starts and member.presence.includes(meeting.starts)) {
      @allows(meeting)
    }
  }

  for i in 0..7 {
    if since < @back[i] and member.presence.days.chosen[i] {
      @back[i] = min(@back[i], member.back_from(since))
    }
  }
}

// Returns a time before which it allows none of the slot's meetings, or none if it never does.
pub fn Outlook.back_for(self, slot: Slot) -> Minute? {
  claim every meeting: Meeting {
    if slot.gives(meeting) and @allows(meeting) { result is some(time) and time <= meeting.starts }
  }

  back = @back[slot.start / schedule.day]
  if back == forever { none } else { back }
}
