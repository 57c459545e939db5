// The rules that `State.rules` checks after every change, by subject. They're written apart from
// the code that makes the changes, so that one slip can't be in both.
part of state

// ## Operators and nets

fn keep_operator_rules(before: State, after: State, edit tx: Tx) {
  kept_call_signs = tx.keeps_rule(
    "a call sign never changes",
    after.operators.all_old_rows(before.operators, _ => false),
  )
  proved require kept_call_signs

  volunteered = after.coverage.all_changes(before.coverage, ((_, id), _, _) => id == tx.user_id)
    and after.attendance.all_changes(before.attendance, ((id, _), _, row) => {
      row is none or id == tx.user_id
    })

  kept_volunteered = tx.keeps_rule("nobody is volunteered by someone else", volunteered)
  proved require kept_volunteered

  are_own_dates = after.away.all_changes(before.away, (id, _, _) => id == tx.user_id)
  kept_dates = tx.keeps_rule("only an operator says when they're away", are_own_dates)
  proved require kept_dates

  // Taking someone off a roster also ends their claims there.
  left_freely = after.attendance.all_changes(before.attendance, ((id, net), _, row) => {
    row is not none or id == tx.user_id or after.nets.get(net)?.manager == tx.user_id
  })

  kept_rosters = tx.keeps_rule("only its manager takes someone else off a roster", left_freely)
  proved require kept_rosters
}

fn keep_net_rules(before: State, after: State, edit tx: Tx) {
  by_manager = after.nets.all_old_rows(before.nets, net => net.manager == tx.user_id)
    and after.nets.all_new_values(before.nets, net => net.manager, manager => manager == tx.user_id)
  kept_by_manager = tx.keeps_rule("only its manager can change a net", by_manager)
  proved require kept_by_manager

  // Chains of custody name it.
  nets_stay = after.nets.all_changes(before.nets, (_, _, net) => net is not none)
  kept_nets = tx.keeps_rule("a net is never removed", nets_stay)
  proved require kept_nets
}

// ## Custody

fn keep_custody_rules(before: State, after: State, edit tx: Tx) {
  history_stands = after.messages.all_changes(before.messages, (_, was, now) => match (was, now) {
    (none, some(message)) => message.sender == tx.user_id and message.is_new()
    (some(earlier), some(message)) => message.continues(earlier)
    (_, none) => false
  })

  kept_history = tx.keeps_rule("a message and its history are never rewritten", history_stands)
  proved require kept_history

  // Message's own claim covers the word count.
  by_receiver = after.messages.all_changes(before.messages, (_, was, now) => {
    (some(earlier), some(message)) = (was, now) else return true
    if message.hop_count() == earlier.hop_count() { return true }
    hop = earlier.claimed_hop() else return false
    message.hop_count() == earlier.hop_count() + 1
      and message.holder() == hop.to
      and tx.user_id == hop.to
      and hop.meeting.starts <= minute_of(tx.now) < hop.meeting.ends
  })

  kept_by_receiver =
    tx.keeps_rule("custody only passes to a hop's receiver, on the air", by_receiver)
  proved require kept_by_receiver

  by_deliverer = after.messages.all_changes(before.messages, (_, was, now) => {
    (some(earlier), some(message)) = (was, now) else return true
    message.holder() is not none
      or message == earlier
      or (earlier.holder() == tx.user_id and profiles.covers(after, tx.user_id, message.town))
  })

  kept_by_deliverer =
    tx.keeps_rule("only a holder who covers its town delivers a message", by_deliverer)
  proved require kept_by_deliverer
}

// ## Claims

fn keep_claim_rules(before: State, after: State, edit tx: Tx) {
  // A claim whose meeting isn't over may also take that meeting's new end.
  claims_can_be_made = after.messages.all_changes(before.messages, (_, was, now) => {
    hop = now?.claimed_hop() else return true
    if was?.claimed_hop() == hop { return true }
    is_new_end = was?.claimed_hop() is some(earlier)
      and hop.is_same_but_for_end(earlier)
      and minute_of(tx.now) < earlier.meeting.ends
    (hop.from == tx.user_id or is_new_end)
      and routing.both_will_come(after, hop)
      and after.nets.get(hop.net) is some(net)
      and net.has_meeting(hop.meeting)
      and not net.is_cancelled(hop.meeting.starts)
      and minute_of(tx.now) < hop.meeting.ends
  })

  kept_claims = tx.keeps_rule("a holder only claims a hop that can be made", claims_can_be_made)
  proved require kept_claims

  // Without this, a change could keep every other rule by ending all of the claims.
  claims_stand = after.messages.all_changes(before.messages, (id, was, now) => {
    (some(earlier), some(message)) = (was, now) else return true
    hop = earlier.claimed_hop() else return true
    net = after.nets.get(hop.net) else return true
    stands = message.claimed_hop()?.is_same_but_for_end(hop) == true
    was_passed = message.hop_count() > earlier.hop_count()
    is_out_of_tries = message.misses.get(earlier.misses.size)?.wrong_counts == 3
    stands
      or was_passed
      or is_out_of_tries
      or may_be_release(before, after, net, hop, tx.user_id)
      or is_over_or_called_off(net, hop.meeting, minute_of(tx.now))
      or not routing.both_will_come(after, hop)
      or is_crowded_out(after, net, hop, id)
  })

  kept_standing = tx.keeps_rule("a claim only ends for a reason", claims_stand)
  proved require kept_standing
}

// A holder may release their claim, but not as part of editing its net, their days or their time
// away. Here and below, `net` is as it is after the change.
fn may_be_release(before: State, after: State, net: Net, hop: Hop, user_id: Str) -> Bool {
  user_id == hop.from
    and before.nets.get(hop.net) == net
    and before.attendance.get((hop.from, hop.net)) == after.attendance.get((hop.from, hop.net))
    and before.away.get(hop.from) == after.away.get(hop.from)
}

fn is_over_or_called_off(net: Net, claimed: Meeting, now: Minute) -> Bool {
  claimed.ends <= now
    or is_moved_or_cut_short(net, claimed, now)
    or net.is_cancelled(claimed.starts)
}

// Its start has left the schedule, or its new end has come.
fn is_moved_or_cut_short(net: Net, claimed: Meeting, now: Minute) -> Bool {
  net.unended_meeting(claimed.starts, now) is none
}

// Other messages than this one take up the meeting's whole quota.
fn is_crowded_out(after: State, net: Net, hop: Hop, id: Str) -> Bool {
  own = if after.places.has((hop.net, hop.meeting.starts, id)) { 1 } else { 0 }
  after.places.count_under((hop.net, hop.meeting.starts)) - own >= net.quota
}

// ## Misses and wrong counts

// Each of these three rules closes a gap that the others leave.
// - The first is about the list of misses. None is made up, and a claim that outlasts its meeting
//   has to become one.
// - The second is about a claim that's still there after the change. Its tries can't be reset, as
//   they would be if its receiver moved their wrong counts into a miss and kept the claim.
// - Those two would let a claim end early, or be passed, with its wrong counts forgotten. So the
//   third is about their total, which only changes when a receiver gives one more.
fn keep_miss_and_count_rules(before: State, after: State, edit tx: Tx) {
  misses_are_true = after.messages.all_changes(before.messages, (_, was, now) => {
    (some(earlier), some(message)) = (was, now) else return true
    hop = earlier.claimed_hop() else return message.misses == earlier.misses
    miss = Miss { hop, wrong_counts: earlier.wrong_counts }
    if message != earlier and hop.meeting.ends <= minute_of(tx.now) {
      return message.misses == earlier.misses + [miss]
    }

    message.misses == earlier.misses
      or (miss.wrong_counts > 0 and message.misses == earlier.misses + [miss])
      or (tx.user_id == hop.to
        and earlier.wrong_counts == 2
        and message.misses == earlier.misses + [Miss { hop, wrong_counts: 3 }])
  })

  kept_misses =
    tx.keeps_rule("a miss is a claim that outlasted its meeting or was miscounted", misses_are_true)
  proved require kept_misses

  // Only the holder can follow a miss with a new claim. Message keeps each claim to three tries.
  tries_stay_used = after.messages.all_changes(before.messages, (_, was, now) => {
    (some(earlier), some(message)) = (was, now) else return true
    hop = message.claimed_hop() else return true
    if message.misses != earlier.misses {
      return tx.user_id == hop.from and message.wrong_counts == 0
    }

    message.wrong_counts == earlier.wrong_counts
      or (tx.user_id == hop.to and message.wrong_counts == earlier.wrong_counts + 1)
  })

  kept_tries =
    tx.keeps_rule("only its receiver uses a claim's tries, and none is given back", tries_stay_used)
  proved require kept_tries

  counts_stay = after.messages.all_changes(before.messages, (_, was, now) => {
    (some(earlier), some(message)) = (was, now) else return true
    added = message.all_wrong_counts() - earlier.all_wrong_counts()
    added == 0 or (added == 1 and earlier.claimed_hop()?.to == tx.user_id)
  })

  kept_counts = tx.keeps_rule("a wrong count stays on its message's record, once", counts_stay)
  proved require kept_counts
}

// ## Places

// The quota takes three rules. The first two see that the places count the right messages.
fn keep_place_rules(before: State, after: State, edit tx: Tx) {
  are_counted = after.messages.all_changes(before.messages, (id, was, now) => {
    hop = now?.claimed_hop() else return true
    was?.claimed_hop()?.is_same_but_for_end(hop) == true
      or after.places.has((hop.net, hop.meeting.starts, id))
  })
    and after.places.all_changes(before.places, ((net, starts, id), _, place) => {
      place is not none or after.messages.get(id)?.uses_meeting(net, starts) != true
    })

  kept_counted = tx.keeps_rule("a message has a place at each meeting that it uses", are_counted)
  proved require kept_counted

  // A place that was left behind would turn other messages away from a meeting that has room.
  are_used = after.places.all_changes(before.places, ((net, starts, id), _, place) => {
    place is none or after.messages.get(id)?.uses_meeting(net, starts) == true
  })
    and after.messages.all_changes(before.messages, (id, was, now) => {
      hop = was?.claimed_hop() else return true
      now?.uses_meeting(hop.net, hop.meeting.starts) == true
        or not after.places.has((hop.net, hop.meeting.starts, id))
    })

  kept_used = tx.keeps_rule("a place belongs to a message that uses its meeting", are_used)
  proved require kept_used

  within_quota = after.places.all_changes(before.places, ((net_id, starts, _), _, place) => {
    place is none
      or (after.nets.get(net_id) is some(net)
        and after.places.count_under((net_id, starts)) <= net.quota)
  })

  kept_quota = tx.keeps_rule("no place is given beyond a meeting's quota", within_quota)
  proved require kept_quota
}
