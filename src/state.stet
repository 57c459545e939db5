// The stored data, and the rules that every change to it has to follow.
import server/saved_state { Tx }
import server/store
import ./custody { Message, Miss }
import ./messages { MessageIndexes }
import ./nets { Net, NetIndexes }
import ./operators { Operator, OperatorIndexes }
import ./presence { Away }
import ./profiles { Attendance, AttendanceIndexes, Coverage, CoverageIndexes, will_be_at }
import ./routing { Hop }
import ./schedule { Minute, minute_of }

// One message's share of a meeting's quota. Its key says all that there is to say.
pub data Place {}

pub type State {
  // By member id. An operator is never removed, since chains of custody name them.
  pub operators: store.Table<Text, Operator, store.InMemory, OperatorIndexes> = store.Table(),
  pub nets: store.Table<Text, Net, store.InMemory, NetIndexes> = store.Table(),

  // By operator and net.
  pub attendance: store.Table<(Text, Text), Attendance, store.InMemory, AttendanceIndexes> =
    store.Table(),

  pub away: store.Table<Text, Away> = store.Table(),  // by operator

  // By town and operator.
  pub coverage: store.Table<(Text, Text), Coverage, store.InMemory, CoverageIndexes> =
    store.Table(),

  pub messages: store.Table<Text, Message, store.InMemory, MessageIndexes> = store.Table(),

  // By net, the start of the meeting, and message.
  pub places: store.Table<(Text, Minute, Text), Place> = store.Table(),
}

pub State is store.Tables

pub const database = saved_state.Database<State>.new()

pub State is saved_state.Stored {
  keeps_members = true

  // This runs after every change, whichever route or job made it. If a rule is broken, nothing is
  // saved.
  fn rules(before: State, after: State, edit tx: Tx) {
    // A new table won't compile until it's listed here.
    State { operators, nets, attendance, away, coverage, messages, places } = after

    kept_call_signs = tx.keeps_rule(
      "a call sign never changes",
      operators.all_old_rows(before.operators, _ => false),
    )
    proved require kept_call_signs

    by_manager = nets.all_old_rows(before.nets, net => net.manager == tx.user_id)
      and nets.all_new_values(before.nets, net => net.manager, manager => manager == tx.user_id)
    kept_by_manager = tx.keeps_rule("only its manager can change a net", by_manager)
    proved require kept_by_manager

    // Chains of custody name it.
    nets_stay = nets.all_changes(before.nets, (_, _, net) => net is not none)
    kept_nets = tx.keeps_rule("a net is never removed", nets_stay)
    proved require kept_nets

    volunteered = coverage.all_changes(before.coverage, ((_, id), _, _) => id == tx.user_id)
      and attendance.all_changes(before.attendance, ((id, _), _, row) => {
        row is none or id == tx.user_id
      })

    kept_volunteered = tx.keeps_rule("nobody is volunteered by someone else", volunteered)
    proved require kept_volunteered

    are_own_dates = away.all_changes(before.away, (id, _, _) => id == tx.user_id)
    kept_dates = tx.keeps_rule("only an operator says when they're away", are_own_dates)
    proved require kept_dates

    // Taking someone off a roster also ends their claims there.
    left_freely = attendance.all_changes(before.attendance, ((id, net), _, row) => {
      row is not none or id == tx.user_id or nets.get(net)?.manager == tx.user_id
    })

    kept_rosters = tx.keeps_rule("only its manager takes someone else off a roster", left_freely)
    proved require kept_rosters

    history_stands = messages.all_changes(before.messages, (_, was, now) => match (was, now) {
      (none, some(message)) => message.sender == tx.user_id and message.is_new()
      (some(earlier), some(message)) => message.continues(earlier)
      (_, none) => false
    })

    kept_history = tx.keeps_rule("a message and its history are never rewritten", history_stands)
    proved require kept_history

    // Message's own claim covers the word count.
    by_receiver = messages.all_changes(before.messages, (_, was, now) => {
      (some(earlier), some(message)) = (was, now) else return true
      if message.hop_count() == earlier.hop_count() { return true }
      hop = earlier.claimed_hop() else return false
      message.hop_count() == earlier.hop_count() + 1
        and message.holder() == hop.to
        and tx.user_id == hop.to
        and hop.meeting.starts <= minute_of(tx.now) < hop.meeting.ends
    })

    kept_by_receiver =
      tx.keeps_rule("custody only passes to a hop's receiver, on the air", by_receiver)
    proved require kept_by_receiver

    by_deliverer = messages.all_changes(before.messages, (_, was, now) => {
      (some(earlier), some(message)) = (was, now) else return true
      message.holder() is not none
        or message == earlier
        or (earlier.holder() == tx.user_id and profiles.covers(after, tx.user_id, message.town))
    })

    kept_by_deliverer =
      tx.keeps_rule("only a holder who covers its town delivers a message", by_deliverer)
    proved require kept_by_deliverer

    // A claim whose meeting isn't over may also take that meeting's new end.
    claims_can_be_made = messages.all_changes(before.messages, (_, was, now) => {
      hop = now?.claimed_hop() else return true
      if was?.claimed_hop() == hop { return true }
      is_new_end = was?.claimed_hop() is some(earlier)
        and hop.is_same_but_for_end(earlier)
        and minute_of(tx.now) < earlier.meeting.ends
      (hop.from == tx.user_id or is_new_end)
        and routing.both_will_come(after, hop)
        and nets.get(hop.net) is some(net)
        and net.has_meeting(hop.meeting)
        and not net.is_cancelled(hop.meeting.starts)
        and minute_of(tx.now) < hop.meeting.ends
    })

    kept_claims = tx.keeps_rule("a holder only claims a hop that can be made", claims_can_be_made)
    proved require kept_claims

    // Without this, a change could keep every other rule by ending all of the claims. A holder may
    // release theirs, but not as part of editing its net, their days or their time away.
    claims_stand = messages.all_changes(before.messages, (id, was, now) => {
      (some(earlier), some(message)) = (was, now) else return true
      hop = earlier.claimed_hop() else return true
      net = nets.get(hop.net) else return true
      others = places.count_under((hop.net, hop.meeting.starts))
        - if places.has((hop.net, hop.meeting.starts, id)) { 1 } else { 0 }
      message.claimed_hop()?.is_same_but_for_end(hop) == true
        or (tx.user_id == hop.from
          and before.nets.get(hop.net) == net
          and before.attendance.get((hop.from, hop.net)) == attendance.get((hop.from, hop.net))
          and before.away.get(hop.from) == away.get(hop.from))
        or message.hop_count() > earlier.hop_count()
        or message.misses.get(earlier.misses.size)?.wrong_counts == 3
        or hop.meeting.ends <= minute_of(tx.now)
        or net.unended_meeting(hop.meeting.starts, minute_of(tx.now)) is none
        or net.is_cancelled(hop.meeting.starts)
        or not routing.both_will_come(after, hop)
        or others >= net.quota
    })

    kept_standing = tx.keeps_rule("a claim only ends for a reason", claims_stand)
    proved require kept_standing

    misses_are_true = messages.all_changes(before.messages, (_, was, now) => {
      (some(earlier), some(message)) = (was, now) else return true
      hop = earlier.claimed_hop() else return message.misses == earlier.misses
      miss = Miss { hop, wrong_counts: earlier.wrong_counts }
      if message != earlier and hop.meeting.ends <= minute_of(tx.now) {
        return message.misses == earlier.misses + [miss]
      }

      message.misses == earlier.misses
        or (miss.wrong_counts > 0 and message.misses == earlier.misses + [miss])
        or (tx.user_id == hop.to
          and earlier.wrong_counts == 2
          and message.misses == earlier.misses + [Miss { hop, wrong_counts: 3 }])
    })

    kept_misses = tx.keeps_rule(
      "a miss is a claim that outlasted its meeting or was miscounted",
      misses_are_true,
    )
    proved require kept_misses

    // Only the holder can follow a miss with a new claim. Message keeps each claim to three tries.
    tries_stay_used = messages.all_changes(before.messages, (_, was, now) => {
      (some(earlier), some(message)) = (was, now) else return true
      hop = message.claimed_hop() else return true
      if message.misses != earlier.misses {
        return tx.user_id == hop.from and message.wrong_counts == 0
      }

      message.wrong_counts == earlier.wrong_counts
        or (tx.user_id == hop.to and message.wrong_counts == earlier.wrong_counts + 1)
    })

    kept_tries = tx.keeps_rule(
      "only its receiver uses a claim's tries, and none is given back",
      tries_stay_used,
    )
    proved require kept_tries

    // Wherever a change moves them, their total only changes when a receiver gives one more.
    counts_stay = messages.all_changes(before.messages, (_, was, now) => {
      (some(earlier), some(message)) = (was, now) else return true
      added = message.all_wrong_counts() - earlier.all_wrong_counts()
      added == 0 or (added == 1 and earlier.claimed_hop()?.to == tx.user_id)
    })

    kept_counts = tx.keeps_rule("a wrong count stays on its message's record, once", counts_stay)
    proved require kept_counts

    // The quota takes three rules. The first two see that the places count the right messages.
    are_counted = messages.all_changes(before.messages, (id, was, now) => {
      hop = now?.claimed_hop() else return true
      was?.claimed_hop()?.is_same_but_for_end(hop) == true
        or places.has((hop.net, hop.meeting.starts, id))
    })
      and places.all_changes(before.places, ((net, starts, id), _, place) => {
        place is not none or messages.get(id)?.uses_meeting(net, starts) != true
      })

    kept_counted = tx.keeps_rule("a message has a place at each meeting that it uses", are_counted)
    proved require kept_counted

    // A place that was left behind would turn other messages away from a meeting that has room.
    are_used = places.all_changes(before.places, ((net, starts, id), _, place) => {
      place is none or messages.get(id)?.uses_meeting(net, starts) == true
    })
      and messages.all_changes(before.messages, (id, was, now) => {
        hop = was?.claimed_hop() else return true
        now?.uses_meeting(hop.net, hop.meeting.starts) == true
          or not places.has((hop.net, hop.meeting.starts, id))
      })

    kept_used = tx.keeps_rule("a place belongs to a message that uses its meeting", are_used)
    proved require kept_used

    within_quota = places.all_changes(before.places, ((net_id, starts, _), _, place) => {
      place is none
        or (nets.get(net_id) is some(net) and places.count_under((net_id, starts)) <= net.quota)
    })

    kept_quota = tx.keeps_rule("no place is given beyond a meeting's quota", within_quota)
    proved require kept_quota

    // The rules above only look at the rows that changed. These are about all of them, and are
    // proved but never run.
    if not tx.skips_proof {
      proved require if before.has_exact_places() { after.has_exact_places() }
      proved require if before.has_sound_claims() { after.has_sound_claims() }
    }
  }
}

// ## What's true of the whole board

// A meeting's places are those of the messages that are claimed for it or were passed at it.
pub spec fn State.has_exact_places(self) -> Bool {
  every net: Text {
    every starts: Minute {
      every id: Text {
        (@places.row((net, starts, id)) is not none)
          == (@messages.row(id) is some(message) and message.uses_meeting(net, starts))
      }
    }
  }
}

// The hop's meeting is on its net's schedule and isn't cancelled, and both operators will be at it.
pub spec fn State.lists(self, hop: Hop) -> Bool {
  @nets.row(hop.net) is some(net)
    and (any slot in net.slots { slot.gives(hop.meeting) })
    and not net.cancelled.has(hop.meeting.starts)
    and @has_both(hop)
}

pub spec fn State.has_both(self, hop: Hop) -> Bool {
  will_be_at(self, hop.from, hop.net, hop.meeting.starts)
    and will_be_at(self, hop.to, hop.net, hop.meeting.starts)
}

pub spec fn State.fits_quota(self, hop: Hop) -> Bool {
  @nets.row(hop.net) is some(net)
    and @places.count_in(:under((hop.net, hop.meeting.starts))) <= net.quota
}

pub spec fn State.claim_of(self, id: Text) -> Hop? {
  if @messages.row(id) is some(message) and message.status is :claimed(hop) { hop } else { none }
}

// However nets and rosters have changed since, each waiting claim can still be made.
pub spec fn State.has_sound_claims(self) -> Bool {
  every id: Text {
    if @claim_of(id) is some(hop) { @lists(hop) and @fits_quota(hop) }
  }
}

pub proof fn new_board_is_sound() {
  claim State {}.has_exact_places() and State {}.has_sound_claims()
}
