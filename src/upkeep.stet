// Ends claims, and keeps the rest up to date as the board changes.
import server/http
import ./custody { Message, Miss }
import ./nets { Net }
import ./routing { Hop }
import ./schedule { Meeting, Minute }
import ./state { State }

// An edit of a net or its roster may have to end all of its claims in one change.
pub const may_end_many_claims = http.Options { cpu: 5s }

// Going away ends an operator's claims on all of their nets. Those are limited, but data from
// before that limit may have 30 full nets' worth, so this and `max_change_bytes` leave room for
// that many.
pub const may_end_claims_on_many_nets = http.Options { cpu: 60s, memory: 4 << 30 }
pub const max_change_bytes = 1 << 30

// A job does this as each claimed meeting ends. Routes don't wait for it, in case it's late.
pub fn save_miss(edit state: State, id: Str, now: Minute) {
  if state.messages.get(id)?.has_missed_hop(now) == true { _ = end_claim(edit state, id, now) }
}

// Ends the message's claim, if it has one, and gives its place back. Returns the message.
pub fn end_claim(edit state: State, id: Str, now: Minute) -> Message {
  claim has_only_lost_claims(old state, state) and state.claim_of(id) is none

  var message = state.messages.get(id) else panic("a message is never removed")
  hop = message.claimed_hop() else return message
  message.end_claim(now)
  save(edit state, id, message, hop)
  message
}

// Saves a message that was claimed for this hop. It gives its place back, unless it's still claimed
// or has been passed at that meeting.
pub fn save(edit state: State, id: Str, message: Message, hop: Hop) {
  if not message.uses_meeting(hop.net, hop.meeting.starts) {
    state.places.remove((hop.net, hop.meeting.starts, id))
  }

  state.messages.put(id, message)
}

// Call this after changing a net or its roster. Claims end first, so that a miss keeps its times.
pub fn update_claims(edit state: State, net_id: Str, now: Minute) {
  claim has_only_freed_places(old state, state)
    and has_spared_claims_with_room(old state, state, now)
  claim every id: Text { has_updated_claim(old state, state, id, net_id, now) }

  end_broken_claims(edit state, net_id, now)
  move_ends(edit state, net_id, now)
}

// A claim on this net has either ended, or can still be made, perhaps with a new end.
spec fn has_updated_claim(
  before: State,
  after: State,
  id: Text,
  net_id: Text,
  now: Minute,
) -> Bool {
  if before.messages.row(id) is some(was) and was.status is :claimed(hop) and hop.net == net_id {
    message = after.messages.row(id) else return false
    :claimed(kept) = message.status else return has_ended_claim(was, message, hop, now)
    after.lists(kept)
      and after.fits_quota(kept)
      and (message == was
        or (message == was.with_end(kept.meeting.ends)
          and now < min(hop.meeting.ends, kept.meeting.ends)))
  } else {
    after.messages.row(id) == before.messages.row(id)
  }
}

// Call this after changing an operator's time away. It only looks at their own hops, since their
// nets may have far more claims than one change could read.
pub fn end_claims_during_absence(edit state: State, operator: Str, now: Minute) {
  claim has_only_lost_claims(old state, state)
    and has_only_ended_absent_claims(old state, state, now)
  claim every id: Text {
    if state.claim_of(id) is some(hop) and (hop.from == operator or hop.to == operator) {
      state.has_both(hop)
    }
  }

  claimed = state.messages.all_with_key(it => it.party, operator).keys()
  for done, id in claimed {
    invariant has_only_lost_claims(old state, state)
    invariant has_only_ended_absent_claims(old state, state, now)
    invariant every i in 0..done {
      if state.claim_of(claimed[i]) is some(hop) { state.has_both(hop) }
    }

    hop = state.messages.get(id)?.claimed_hop() else panic("the index only has claimed messages")
    if not routing.both_will_come(state, hop) { _ = end_claim(edit state, id, now) }
  }
}

// Gives each claim its meeting's new end, unless that or the old one has come.
fn move_ends(edit state: State, net_id: Str, now: Minute) {
  claim identical(state, State { ..old state, messages: state.messages })
  claim every id: Text { has_moved_end(old state, state, id, net_id, now) }

  net = state.nets.get(net_id) else panic("a net is never removed")
  claimed = state.messages.all_with_key(it => it.net, net_id).keys()
  for done, id in claimed {
    invariant every other: Text {
      if claimed[..done].has(other) {
        has_moved_end(old state, state, other, net_id, now)
      } else {
        state.messages.row(other) == (old state).messages.row(other)
      }
    }

    message = state.messages.get(id) else panic("a message is never removed")
    hop = message.claimed_hop() else panic("the index only has claimed messages")
    if message.has_missed_hop(now) or net.has_meeting(hop.meeting) { continue }
    meeting = net.unended_meeting(hop.meeting.starts, now) else continue
    state.messages.put(id, message.with_end(meeting.ends))
  }
}

spec fn has_moved_end(before: State, after: State, id: Text, net_id: Text, now: Minute) -> Bool {
  if before.messages.row(id) is some(was)
      and was.status is :claimed(hop)
      and hop.net == net_id
      and now < hop.meeting.ends
      and before.nets.row(net_id) is some(net)
      and not (any slot in net.slots { slot.gives(hop.meeting) })
      and net.unended_meeting(hop.meeting.starts, now) is some(meeting) {
    after.messages.row(id) == was.with_end(meeting.ends)
      and after.claim_of(id) == Hop { ..hop, meeting }
      and now < meeting.ends
      and any slot in net.slots { slot.gives(meeting) }
  } else {
    after.messages.row(id) == before.messages.row(id)
      and if before.claim_of(id) is some(hop)
          and hop.net == net_id
          and stays_listed(before, hop, now) {
            before.lists(hop)
          }
  }
}

// Ends the claims that can no longer be made, so that their messages are routed again. If a meeting
// is over its quota, the newest messages go.
fn end_broken_claims(edit state: State, net_id: Str, now: Minute) {
  claim has_only_lost_claims(old state, state)
    and has_spared_sound_claims(old state, state, net_id, now)
  claim has_spared_claims_with_room(old state, state, now)
  claim every id: Text {
    if state.claim_of(id) is some(hop) and hop.net == net_id {
      stays_listed(state, hop, now) and state.fits_quota(hop)
    }
  }

  standing = end_unlisted_claims(edit state, net_id, now)
  free_places(edit state, net_id, standing, now)
  end_repeat_claims(edit state, net_id, standing, now)
}

// Ends the claims whose meetings won't be held, or will lack either operator. Returns the rest,
// oldest message first.
fn end_unlisted_claims(edit state: State, net_id: Str, now: Minute) -> List<Standing> {
  claim has_only_lost_claims(old state, state)
    and has_spared_sound_claims(old state, state, net_id, now)
  claim has_spared_listed_claims(old state, state, now)
  claim every kept in result { kept.describes(state, net_id) }
  claim every id: Text {
    if state.claim_of(id) is some(hop) and hop.net == net_id {
      stays_listed(state, hop, now) and any kept in result { kept.id == id }
    }
  }

  net = state.nets.get(net_id) else panic("a net is never removed")
  claimed = state.messages.all_with_key(it => it.net, net_id).keys()
  var standing = List<Standing>()
  for done, id in claimed {
    invariant has_only_lost_claims(old state, state)
    invariant has_spared_sound_claims(old state, state, net_id, now)
    invariant has_spared_listed_claims(old state, state, now)
    invariant every kept in standing { kept.describes(old state, net_id) }
    invariant every i in 0..done {
      if state.claim_of(claimed[i]) is some(hop) {
        stays_listed(state, hop, now) and any kept in standing { kept.id == claimed[i] }
      }
    }

    message = state.messages.get(id) else panic("a message is never removed")
    hop = message.claimed_hop() else panic("the index only has claimed messages")
    if still_meets(net, hop.meeting, now)
        and not net.is_cancelled(hop.meeting.starts)
        and routing.both_will_come(state, hop) {
      keeps_place = message.was_passed_at(net_id, hop.meeting.starts)
      standing.push(Standing { id, meeting: hop.meeting, keeps_place })
    } else {
      _ = end_claim(edit state, id, now)
    }
  }

  prove every id: Text {
    if state.claim_of(id) is some(hop) and hop.net == net_id {
      claimed.has(id) and stays_listed(state, hop, now) and any kept in standing { kept.id == id }
    }
  }

  standing
}

// Returns true if the meeting is on the schedule, or `move_ends` will give its claims a new end.
fn still_meets(net: Net, meeting: Meeting, now: Minute) -> Bool {
  claim result == stays_scheduled(net, meeting, now)

  net.has_meeting(meeting)
    or (now < meeting.ends and net.unended_meeting(meeting.starts, now) is not none)
}

// Ends the claims that would free a place at a meeting that's over its quota, until it fits.
fn free_places(edit state: State, net_id: Str, standing: [Standing], now: Minute) {
  proved require every kept in standing { kept.describes(state, net_id) }
  claim has_only_lost_claims(old state, state)
    and has_spared_sound_claims(old state, state, net_id, now)
  claim has_spared_claims_with_room(old state, state, now)
  claim every kept in standing {
    kept.describes(state, net_id)
      and if state.claim_of(kept.id) is some(hop) { state.fits_quota(hop) or kept.keeps_place }
  }

  net = state.nets.get(net_id) else panic("a net is never removed")
  for done, Standing { id, meeting, keeps_place } in reverse standing {
    invariant has_only_lost_claims(old state, state)
    invariant has_spared_sound_claims(old state, state, net_id, now)
    invariant every starts: Minute {
      state.places.count_in(:under((net_id, starts)))
        >= min((old state).places.count_in(:under((net_id, starts))), net.quota)
    }

    invariant every other: Text {
      if (old state).claim_of(other) is some(hop) and state.claim_of(other) is none {
        hop.net == net_id
          and state.places.row((net_id, hop.meeting.starts, other)) is none
          and (old state).places.count_in(:under((net_id, hop.meeting.starts))) > net.quota
      }
    }

    invariant every i in done..standing.size {
      if state.claim_of(standing[i].id) is some(hop) {
        state.fits_quota(hop) or standing[i].keeps_place
      }
    }

    if not keeps_place and routing.places_taken(state, net_id, meeting) > net.quota {
      spec earlier = state
      _ = end_claim(edit state, id, now)

      // Without this, the next step takes a long search.
      prove identical(state.places, earlier.places)
        or state.places.differs_only_at(earlier.places, (net_id, meeting.starts, id))
      prove every starts: Minute {
        state.places.count_in(:under((net_id, starts)))
          >= earlier.places.count_in(:under((net_id, starts)))
            - if starts == meeting.starts { 1 } else { 0 }
      }
    }
  }
}

// Ends the claims that are left at a meeting whose handovers alone are over its quota.
fn end_repeat_claims(edit state: State, net_id: Str, standing: [Standing], now: Minute) {
  proved require every kept in standing { kept.describes(state, net_id) }
  claim has_only_lost_claims(old state, state)
    and has_spared_sound_claims(old state, state, net_id, now)
  claim has_spared_claims_with_room(old state, state, now)
    and identical(state.places, old state.places)
  claim every kept in standing {
    if kept.keeps_place and state.claim_of(kept.id) is some(hop) { state.fits_quota(hop) }
  }

  net = state.nets.get(net_id) else panic("a net is never removed")
  for Standing { id, meeting, keeps_place } in standing {
    invariant has_spared_sound_claims(old state, state, net_id, now)
    invariant identical(state.places, old state.places)

    if keeps_place and routing.places_taken(state, net_id, meeting) > net.quota {
      _ = end_claim(edit state, id, now)
    }
  }
}

// A claim that only the quota can end. If its message has already been passed at that meeting, it
// keeps its place, so ending the claim makes no room.
data Standing { id: Text, meeting: Meeting, keeps_place: Bool }

spec fn Standing.describes(self, state: State, net_id: Text) -> Bool {
  if state.messages.row(@id) is some(message) and message.status is :claimed(hop) {
    (hop.net, hop.meeting) == (net_id, @meeting)
      and @keeps_place == message.was_passed_at(net_id, @meeting.starts)
  }
}

// The hop is listed, or will be once it has its meeting's new end.
spec fn stays_listed(state: State, hop: Hop, now: Minute) -> Bool {
  state.nets.row(hop.net) is some(net)
    and stays_scheduled(net, hop.meeting, now)
    and not net.cancelled.has(hop.meeting.starts)
    and state.has_both(hop)
}

spec fn stays_scheduled(net: Net, meeting: Meeting, now: Minute) -> Bool {
  (any slot in net.slots { slot.gives(meeting) })
    or (now < meeting.ends and any other: Meeting {
      (any slot in net.slots { slot.gives(other) })
        and other.starts == meeting.starts
        and now < other.ends
    })
}

spec fn has_spared_listed_claims(before: State, after: State, now: Minute) -> Bool {
  every id: Text {
    if before.claim_of(id) is some(hop) and stays_listed(before, hop, now) {
      after.claim_of(id) == hop
    }
  }
}

// A claim that's still listed has only ended if others fill its meeting.
spec fn has_spared_claims_with_room(before: State, after: State, now: Minute) -> Bool {
  every id: Text {
    if before.claim_of(id) is some(hop)
        and after.claim_of(id) is none
        and stays_listed(before, hop, now) {
      own = if after.places.row((hop.net, hop.meeting.starts, id)) is none { 0 } else { 1 }
      after.nets.row(hop.net) is some(net)
        and after.places.count_in(:under((hop.net, hop.meeting.starts))) - own >= net.quota
    }
  }
}

// Nothing has changed, except that some claims have ended and given back their places.
spec fn has_only_lost_claims(before: State, after: State) -> Bool {
  has_only_freed_places(before, after) and every id: Text {
    after.claim_of(id) is none or after.claim_of(id) == before.claim_of(id)
  }
}

// Only messages have changed, and given back the places that they no longer use.
spec fn has_only_freed_places(before: State, after: State) -> Bool {
  identical(after, State { ..before, messages: after.messages, places: after.places })
    and (every net: Text {
      every starts: Minute {
        every id: Text {
          after.places.row((net, starts, id))
            == if before.messages.row(id)?.uses_meeting(net, starts) == true
                and after.messages.row(id)?.uses_meeting(net, starts) != true {
                  none
                } else {
                  before.places.row((net, starts, id))
                }
        }
      }
    })
    and every net: Text {
      every starts: Minute {
        after.places.count_in(:under((net, starts)))
          <= before.places.count_in(:under((net, starts)))
      }
    }
}

// A message has only changed if its claim on this net couldn't be made.
spec fn has_spared_sound_claims(before: State, after: State, net_id: Text, now: Minute) -> Bool {
  every id: Text {
    after.messages.row(id) == before.messages.row(id)
      or (before.messages.row(id) is some(was)
        and was.status is :claimed(hop)
        and hop.net == net_id
        and not (stays_listed(before, hop, now) and before.fits_quota(hop))
        and after.messages.row(id) is some(message)
        and has_ended_claim(was, message, hop, now))
  }
}

// The same, for a claim on any net that one of its operators won't be there for.
spec fn has_only_ended_absent_claims(before: State, after: State, now: Minute) -> Bool {
  every id: Text {
    after.messages.row(id) == before.messages.row(id)
      or (before.messages.row(id) is some(was)
        and was.status is :claimed(hop)
        and not before.has_both(hop)
        and after.messages.row(id) is some(message)
        and has_ended_claim(was, message, hop, now))
  }
}

// It's a miss if the meeting had ended, or the claim had had a wrong count.
spec fn has_ended_claim(was: Message, message: Message, hop: Hop, now: Minute) -> Bool {
  message.status is :waiting
    and message.differs_only_in_claims(was)
    and message.misses
      == if hop.meeting.ends <= now or was.wrong_counts > 0 {
        was.misses + [Miss { hop, wrong_counts: was.wrong_counts }]
      } else {
        was.misses
      }
}
