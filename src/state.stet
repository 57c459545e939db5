// The stored data, and the rules that every change to it has to follow.
part state_rules

import server/saved_state { Tx }
import server/store
import ./custody { Message, Miss }
import ./messages { MessageIndexes }
import ./nets { Net, NetIndexes }
import ./operators { Operator, OperatorIndexes }
import ./presence { Away }
import ./profiles { Attendance, AttendanceIndexes, Coverage, CoverageIndexes, will_be_at }
import ./routing { Hop }
import ./schedule { Meeting, Minute, minute_of }

// One message's share of a meeting's quota. Its key says all that there is to say.
pub data Place {}

pub type State {
  // By member id. An operator is never removed, since chains of custody name them.
  pub operators: store.Table<Text, Operator, store.InMemory, OperatorIndexes> = store.Table(),
  pub nets: store.Table<Text, Net, store.InMemory, NetIndexes> = store.Table(),

  // By operator and net.
  pub attendance: store.Table<(Text, Text), Attendance, store.InMemory, AttendanceIndexes> =
    store.Table(),

  pub away: store.Table<Text, Away> = store.Table(),  // by operator

  // By town and operator.
  pub coverage: store.Table<(Text, Text), Coverage, store.InMemory, CoverageIndexes> =
    store.Table(),

  pub messages: store.Table<Text, Message, store.InMemory, MessageIndexes> = store.Table(),

  // By net, the start of the meeting, and message.
  pub places: store.Table<(Text, Minute, Text), Place> = store.Table(),
}

pub State is store.Tables

pub const database = saved_state.Database<State>.new()

pub State is saved_state.Stored {
  keeps_members = true

  // This runs after every change, whichever route or job made it. If a rule is broken, nothing is
  // saved.
  fn rules(before: State, after: State, edit tx: Tx) {
    // A new table won't compile until it's listed here.
    State { operators: _, nets: _, attendance: _, away: _, coverage: _, messages: _, places: _ } =
      after

    keep_operator_rules(before, after, edit tx)
    keep_net_rules(before, after, edit tx)
    keep_custody_rules(before, after, edit tx)
    keep_claim_rules(before, after, edit tx)
    keep_miss_and_count_rules(before, after, edit tx)
    keep_place_rules(before, after, edit tx)

    // The rules above only look at the rows that changed. These are about all of them, and are
    // proved but never run.
    if not tx.skips_proof {
      proved require if before.has_exact_places() { after.has_exact_places() }
      proved require if before.has_sound_claims() { after.has_sound_claims() }
    }
  }
}

// ## What's true of the whole board

// A meeting's places are those of the messages that are claimed for it or were passed at it.
pub spec fn State.has_exact_places(self) -> Bool {
  every net: Text {
    every starts: Minute {
      every id: Text {
        (@places.row((net, starts, id)) is not none)
          == (@messages.row(id) is some(message) and message.uses_meeting(net, starts))
      }
    }
  }
}

// The hop's meeting is on its net's schedule and isn't cancelled, and both operators will be at it.
pub spec fn State.lists(self, hop: Hop) -> Bool {
  @nets.row(hop.net) is some(net)
    and (any slot in net.slots { slot.gives(hop.meeting) })
    and not net.cancelled.has(hop.meeting.starts)
    and @has_both(hop)
}

pub spec fn State.has_both(self, hop: Hop) -> Bool {
  will_be_at(self, hop.from, hop.net, hop.meeting.starts)
    and will_be_at(self, hop.to, hop.net, hop.meeting.starts)
}

pub spec fn State.fits_quota(self, hop: Hop) -> Bool {
  @nets.row(hop.net) is some(net)
    and @places.count_in(:under((hop.net, hop.meeting.starts))) <= net.quota
}

pub spec fn State.claim_of(self, id: Text) -> Hop? {
  if @messages.row(id) is some(message) and message.status is :claimed(hop) { hop } else { none }
}

// However nets and rosters have changed since, each waiting claim can still be made.
pub spec fn State.has_sound_claims(self) -> Bool {
  every id: Text {
    if @claim_of(id) is some(hop) { @lists(hop) and @fits_quota(hop) }
  }
}

pub proof fn new_board_is_sound() {
  claim State {}.has_exact_places() and State {}.has_sound_claims()
}
