// Ends claims, and keeps the rest up to date. Whatever rules out a hop ends its claim in the same
// change to the store, so that every waiting claim can be made.
//
// - A release or a missed meeting ends one claim, by `end_claim`. Everything below uses that too.
// - After a change to an operator's time away, `end_claims_during_absence` goes over their claims.
// - After a change to a net or its roster, `update_claims` goes over the net's, in four steps:
//   1. `end_unlisted_claims` ends those whose meeting won't be held, or will lack an operator. That
//      comes first because the places that it frees may be enough for a lower quota.
//   2. `free_places` ends the newest messages' claims at each meeting that's still over its quota.
//   3. `end_repeat_claims` ends those that would free no place, if the meeting is over it even so.
//   4. `move_ends` gives the rest their meetings' new ends. That comes last, so that a claim which
//      becomes a miss keeps the times that it had.
//
// The steps that end claims each prove what they've put right, and that they've ended no others.
// Together, those prove the rules on claims in `State.rules`.
part upkeep_specs

import server/http
import ./custody { Message, Miss }
import ./nets { Net }
import ./routing { Hop }
import ./schedule { Meeting, Minute }
import ./state { State }

// ## Ending one claim

// A job does this as each claimed meeting ends. Routes don't wait for it, in case it's late.
pub fn save_miss(edit state: State, id: Str, now: Minute) {
  if state.messages.get(id)?.has_missed_hop(now) == true { _ = end_claim(edit state, id, now) }
}

// Ends the message's claim, if it has one, and gives its place back. Returns the message.
pub fn end_claim(edit state: State, id: Str, now: Minute) -> Message {
  claim no_claim_is_new(old state, state) and state.claim_of(id) is none

  var message = state.messages.get(id) else panic("a message is never removed")
  hop = message.claimed_hop() else return message
  message.end_claim(now)
  save_message(edit state, id, message, hop)
  message
}

// Saves a message that was claimed for this hop. It gives its place back, unless it's still claimed
// or has been passed at that meeting.
pub fn save_message(edit state: State, id: Str, message: Message, hop: Hop) {
  if not message.uses_meeting(hop.net, hop.meeting.starts) {
    state.places.remove((hop.net, hop.meeting.starts, id))
  }

  state.messages.put(id, message)
}

// ## After a change to an operator's time away

// Going away ends an operator's claims on all of their nets. Those are limited, but data from
// before that limit may have 30 full nets' worth, so this and `max_change_bytes` leave room for
// that many.
pub const may_end_claims_on_many_nets = http.Options { cpu: 60s, memory: 4 << 30 }
pub const max_change_bytes = 1 << 30

// This only looks at their own hops, since their nets may have far more claims than one change
// could read.
pub fn end_claims_during_absence(edit state: State, operator: Str, now: Minute) {
  claim no_claim_is_new(old state, state) and absence_explains_each_change(old state, state, now)
  claim every id: Text {
    if state.claim_of(id) is some(hop) and (hop.from == operator or hop.to == operator) {
      state.has_both(hop)
    }
  }

  claimed = state.messages.all_with_key(it => it.party, operator).keys()
  for done, id in claimed {
    invariant no_claim_is_new(old state, state)
    invariant absence_explains_each_change(old state, state, now)
    invariant every i in 0..done {
      if state.claim_of(claimed[i]) is some(hop) { state.has_both(hop) }
    }

    hop = state.messages.get(id)?.claimed_hop() else panic("the index only has claimed messages")
    if not routing.both_will_come(state, hop) { _ = end_claim(edit state, id, now) }
  }
}

// ## After a change to a net or its roster

// An edit of a net or its roster may have to end all of its claims in one change.
pub const may_end_many_claims = http.Options { cpu: 5s }

// Leaves each of the net's claims ended, or able to be made.
pub fn update_claims(edit state: State, net_id: Str, now: Minute) {
  claim places_follow_messages(old state, state)
    and quota_took_no_more_than_needed(old state, state, now)
  claim every id: Text { claim_is_up_to_date(old state, state, id, net_id, now) }

  end_broken_claims(edit state, net_id, now)
  move_ends(edit state, net_id, now)
}

// Ends the claims that can no longer be made, so that their messages are routed again. If a meeting
// is over its quota, the newest messages go.
fn end_broken_claims(edit state: State, net_id: Str, now: Minute) {
  claim no_claim_is_new(old state, state)
    and only_broken_claims_ended(old state, state, net_id, now)
  claim quota_took_no_more_than_needed(old state, state, now)
  claim every id: Text {
    if state.claim_of(id) is some(hop) and hop.net == net_id {
      stays_listed(state, hop, now) and state.fits_quota(hop)
    }
  }

  standing = end_unlisted_claims(edit state, net_id, now)
  free_places(edit state, net_id, standing, now)
  end_repeat_claims(edit state, net_id, standing, now)
}

// A claim that only the quota can end. If its message has already been passed at that meeting, it
// keeps its place, so ending the claim makes no room.
data Standing { id: Text, meeting: Meeting, keeps_place: Bool }

// Ends the claims whose meetings won't be held, or will lack either operator. Returns the rest,
// oldest message first.
fn end_unlisted_claims(edit state: State, net_id: Str, now: Minute) -> List<Standing> {
  claim no_claim_is_new(old state, state)
    and only_broken_claims_ended(old state, state, net_id, now)
  claim listed_claims_stand(old state, state, now)
  claim every kept in result { kept.describes(state, net_id) }
  claim every id: Text {
    if state.claim_of(id) is some(hop) and hop.net == net_id {
      stays_listed(state, hop, now) and any kept in result { kept.id == id }
    }
  }

  net = state.nets.get(net_id) else panic("a net is never removed")
  claimed = state.messages.all_with_key(it => it.net, net_id).keys()
  var standing = List<Standing>()
  for done, id in claimed {
    invariant no_claim_is_new(old state, state)
    invariant only_broken_claims_ended(old state, state, net_id, now)
    invariant listed_claims_stand(old state, state, now)
    invariant every kept in standing { kept.describes(old state, net_id) }
    invariant every i in 0..done {
      if state.claim_of(claimed[i]) is some(hop) {
        stays_listed(state, hop, now) and any kept in standing { kept.id == claimed[i] }
      }
    }

    message = state.messages.get(id) else panic("a message is never removed")
    hop = message.claimed_hop() else panic("the index only has claimed messages")
    if still_meets(net, hop.meeting, now)
        and not net.is_cancelled(hop.meeting.starts)
        and routing.both_will_come(state, hop) {
      keeps_place = message.was_passed_at(net_id, hop.meeting.starts)
      standing.push(Standing { id, meeting: hop.meeting, keeps_place })
    } else {
      _ = end_claim(edit state, id, now)
    }
  }

  prove every id: Text {
    if state.claim_of(id) is some(hop) and hop.net == net_id {
      claimed.has(id) and stays_listed(state, hop, now) and any kept in standing { kept.id == id }
    }
  }

  standing
}

// Returns true if the meeting is on the schedule, or `move_ends` will give its claims a new end.
fn still_meets(net: Net, meeting: Meeting, now: Minute) -> Bool {
  claim result == stays_scheduled(net, meeting, now)

  net.has_meeting(meeting)
    or (now < meeting.ends and net.unended_meeting(meeting.starts, now) is not none)
}

// Ends the claims that would free a place at a meeting that's over its quota, until it fits.
fn free_places(edit state: State, net_id: Str, standing: [Standing], now: Minute) {
  proved require every kept in standing { kept.describes(state, net_id) }
  claim no_claim_is_new(old state, state)
    and only_broken_claims_ended(old state, state, net_id, now)
  claim quota_took_no_more_than_needed(old state, state, now)
  claim every kept in standing {
    kept.describes(state, net_id)
      and if state.claim_of(kept.id) is some(hop) { state.fits_quota(hop) or kept.keeps_place }
  }

  net = state.nets.get(net_id) else panic("a net is never removed")
  for done, Standing { id, meeting, keeps_place } in reverse standing {
    invariant no_claim_is_new(old state, state)
    invariant only_broken_claims_ended(old state, state, net_id, now)
    invariant every starts: Minute {
      state.places.count_in(:under((net_id, starts)))
        >= min((old state).places.count_in(:under((net_id, starts))), net.quota)
    }

    invariant every other: Text {
      if (old state).claim_of(other) is some(hop) and state.claim_of(other) is none {
        hop.net == net_id
          and state.places.row((net_id, hop.meeting.starts, other)) is none
          and (old state).places.count_in(:under((net_id, hop.meeting.starts))) > net.quota
      }
    }

    invariant every i in done..standing.size {
      if state.claim_of(standing[i].id) is some(hop) {
        state.fits_quota(hop) or standing[i].keeps_place
      }
    }

    if not keeps_place and routing.places_taken(state, net_id, meeting) > net.quota {
      spec earlier = state
      _ = end_claim(edit state, id, now)

      // Without this, the next step takes a long search.
      prove identical(state.places, earlier.places)
        or state.places.differs_only_at(earlier.places, (net_id, meeting.starts, id))
      prove every starts: Minute {
        state.places.count_in(:under((net_id, starts)))
          >= earlier.places.count_in(:under((net_id, starts)))
            - if starts == meeting.starts { 1 } else { 0 }
      }
    }
  }
}

// Ends the claims that are left at a meeting whose handovers alone are over its quota.
fn end_repeat_claims(edit state: State, net_id: Str, standing: [Standing], now: Minute) {
  proved require every kept in standing { kept.describes(state, net_id) }
  claim no_claim_is_new(old state, state)
    and only_broken_claims_ended(old state, state, net_id, now)
  claim quota_took_no_more_than_needed(old state, state, now)
    and identical(state.places, old state.places)
  claim every kept in standing {
    if kept.keeps_place and state.claim_of(kept.id) is some(hop) { state.fits_quota(hop) }
  }

  net = state.nets.get(net_id) else panic("a net is never removed")
  for Standing { id, meeting, keeps_place } in standing {
    invariant only_broken_claims_ended(old state, state, net_id, now)
    invariant identical(state.places, old state.places)

    if keeps_place and routing.places_taken(state, net_id, meeting) > net.quota {
      _ = end_claim(edit state, id, now)
    }
  }
}

// Gives each claim its meeting's new end, unless that or the old one has come.
fn move_ends(edit state: State, net_id: Str, now: Minute) {
  claim identical(state, State { ..old state, messages: state.messages })
  claim every id: Text { end_follows_schedule(old state, state, id, net_id, now) }

  net = state.nets.get(net_id) else panic("a net is never removed")
  claimed = state.messages.all_with_key(it => it.net, net_id).keys()
  for done, id in claimed {
    invariant every other: Text {
      if claimed[..done].has(other) {
        end_follows_schedule(old state, state, other, net_id, now)
      } else {
        state.messages.row(other) == (old state).messages.row(other)
      }
    }

    message = state.messages.get(id) else panic("a message is never removed")
    hop = message.claimed_hop() else panic("the index only has claimed messages")
    if message.has_missed_hop(now) or net.has_meeting(hop.meeting) { continue }
    meeting = net.unended_meeting(hop.meeting.starts, now) else continue
    state.messages.put(id, message.with_end(meeting.ends))
  }
}
