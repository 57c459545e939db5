// The terms that upkeep's claims are written in. None of this runs.
part of upkeep

// ## Whether a hop can still be made

// The hop is listed, as `State.lists` defines that, or will be once it has its meeting's new end.
spec fn stays_listed(state: State, hop: Hop, now: Minute) -> Bool {
  state.nets.row(hop.net) is some(net)
    and stays_scheduled(net, hop.meeting, now)
    and not net.cancelled.has(hop.meeting.starts)
    and state.has_both(hop)
}

spec fn stays_scheduled(net: Net, meeting: Meeting, now: Minute) -> Bool {
  (any slot in net.slots { slot.gives(meeting) })
    or (now < meeting.ends and any other: Meeting {
      (any slot in net.slots { slot.gives(other) })
        and other.starts == meeting.starts
        and now < other.ends
    })
}

// If its message is still claimed, it's true of that claim.
spec fn Standing.describes(self, state: State, net_id: Text) -> Bool {
  if state.messages.row(@id) is some(message) and message.status is :claimed(hop) {
    (hop.net, hop.meeting) == (net_id, @meeting)
      and @keeps_place == message.was_passed_at(net_id, @meeting.starts)
  }
}

// ## What a step may touch

// Only messages have changed, and given back the places that they no longer use.
spec fn places_follow_messages(before: State, after: State) -> Bool {
  identical(after, State { ..before, messages: after.messages, places: after.places })
    and (every net: Text {
      every starts: Minute {
        every id: Text {
          after.places.row((net, starts, id))
            == if before.messages.row(id)?.uses_meeting(net, starts) == true
                and after.messages.row(id)?.uses_meeting(net, starts) != true {
                  none
                } else {
                  before.places.row((net, starts, id))
                }
        }
      }
    })
    and every net: Text {
      every starts: Minute {
        after.places.count_in(:under((net, starts)))
          <= before.places.count_in(:under((net, starts)))
      }
    }
}

// Besides that, each claim is as it was, or has ended. This is true of every step but `move_ends`.
spec fn no_claim_is_new(before: State, after: State) -> Bool {
  places_follow_messages(before, after) and every id: Text {
    after.claim_of(id) is none or after.claim_of(id) == before.claim_of(id)
  }
}

// ## Which claims a step may end

// A message has only changed if its claim on this net was unlisted, or at a meeting over its quota.
spec fn only_broken_claims_ended(before: State, after: State, net_id: Text, now: Minute) -> Bool {
  every id: Text {
    after.messages.row(id) == before.messages.row(id)
      or (before.messages.row(id) is some(was)
        and was.status is :claimed(hop)
        and hop.net == net_id
        and not (stays_listed(before, hop, now) and before.fits_quota(hop))
        and after.messages.row(id) is some(message)
        and records_ending(was, message, hop, now))
  }
}

// That would let all of a meeting's claims go when it's one over. This adds that a listed claim has
// only ended if other messages still fill its meeting.
spec fn quota_took_no_more_than_needed(before: State, after: State, now: Minute) -> Bool {
  every id: Text {
    if before.claim_of(id) is some(hop)
        and after.claim_of(id) is none
        and stays_listed(before, hop, now) {
      own = if after.places.row((hop.net, hop.meeting.starts, id)) is none { 0 } else { 1 }
      after.nets.row(hop.net) is some(net)
        and after.places.count_in(:under((hop.net, hop.meeting.starts))) - own >= net.quota
    }
  }
}

// No listed claim has ended at all, as is the case until quotas are looked at.
spec fn listed_claims_stand(before: State, after: State, now: Minute) -> Bool {
  every id: Text {
    if before.claim_of(id) is some(hop) and stays_listed(before, hop, now) {
      after.claim_of(id) == hop
    }
  }
}

// A message has only changed if one of its claim's operators won't be there, on whichever net.
spec fn absence_explains_each_change(before: State, after: State, now: Minute) -> Bool {
  every id: Text {
    after.messages.row(id) == before.messages.row(id)
      or (before.messages.row(id) is some(was)
        and was.status is :claimed(hop)
        and not before.has_both(hop)
        and after.messages.row(id) is some(message)
        and records_ending(was, message, hop, now))
  }
}

// ## What becomes of one message

// Its claim has ended, as a miss if the meeting was over or there had been a wrong count.
spec fn records_ending(was: Message, message: Message, hop: Hop, now: Minute) -> Bool {
  message.status is :waiting
    and message.differs_only_in_claims(was)
    and message.misses
      == if hop.meeting.ends <= now or was.wrong_counts > 0 {
        was.misses + [Miss { hop, wrong_counts: was.wrong_counts }]
      } else {
        was.misses
      }
}

// A claim on this net has taken its meeting's new end, if there is one and neither end has come.
spec fn end_follows_schedule(
  before: State,
  after: State,
  id: Text,
  net_id: Text,
  now: Minute,
) -> Bool {
  if before.messages.row(id) is some(was)
      and was.status is :claimed(hop)
      and hop.net == net_id
      and now < hop.meeting.ends
      and before.nets.row(net_id) is some(net)
      and not (any slot in net.slots { slot.gives(hop.meeting) })
      and net.unended_meeting(hop.meeting.starts, now) is some(meeting) {
    after.messages.row(id) == was.with_end(meeting.ends)
      and after.claim_of(id) == Hop { ..hop, meeting }
      and now < meeting.ends
      and any slot in net.slots { slot.gives(meeting) }
  } else {
    after.messages.row(id) == before.messages.row(id)
      and if before.claim_of(id) is some(hop)
          and hop.net == net_id
          and stays_listed(before, hop, now) {
            before.lists(hop)
          }
  }
}

// A claim on this net has either ended, or can still be made, perhaps with a new end.
spec fn claim_is_up_to_date(
  before: State,
  after: State,
  id: Text,
  net_id: Text,
  now: Minute,
) -> Bool {
  if before.messages.row(id) is some(was) and was.status is :claimed(hop) and hop.net == net_id {
    message = after.messages.row(id) else return false
    :claimed(kept) = message.status else return records_ending(was, message, hop, now)
    after.lists(kept)
      and after.fits_quota(kept)
      and (message == was
        or (message == was.with_end(kept.meeting.ends)
          and now < min(hop.meeting.ends, kept.meeting.ends)))
  } else {
    after.messages.row(id) == before.messages.row(id)
  }
}
