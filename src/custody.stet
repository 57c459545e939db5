// A message, and the ways in which it can change hands. Only this module can change one.
import bytes { Bytes }
import unicode
import server/store
import ./routing { Hop }
import ./schedule { Meeting, Minute, minute_of }

// A word is whatever lies between white space, as in the "check" of a radiogram.
pub fn count_words(text: Str) -> Int { unicode.words(text).size }

// What the receiver of a hop has to copy off the air, and so mustn't be shown beforehand.
pub data Contents { addressee: Text, text: Text, word_count: Int }

// Each handover or miss makes a message's row longer.
const max_hops_tried = 1_000

// How many word counts a receiver may give for one claim.
const max_tries = 3

pub type WrongCounts = Int where 0 <= it <= max_tries

// `word_count` is the one that the receiver gave, after `wrong_counts` others.
pub data Handover { hop: Hop, at: Moment, word_count: Int, wrong_counts: WrongCounts = 0 }

// A claim that ended with no handover, once its meeting was over or it had had a wrong count.
pub data Miss { hop: Hop, wrong_counts: WrongCounts }

pub Miss is Bytes {
  version = 2
  fn upgrade(take old: Hop) -> Miss { Miss { hop: old, wrong_counts: 0 } }
}

pub type Status = waiting | claimed(Hop) | delivered(Moment)

pub type Message {
  pub readonly sender: Text,
  pub readonly sent_at: Moment,
  pub readonly town: Text,
  contents: Contents,
  pub readonly status: Status = :waiting,
  pub readonly wrong_counts: WrongCounts = 0,  // of the present claim
  handovers: List<Handover> = [],
  pub readonly misses: List<Miss> = [],
}
  // The chain of custody has no gaps, and everyone in it copied the right number of words.
  claim every i, handover in @handovers {
    handover.hop.from == (if i == 0 { @sender } else { @handovers[i - 1].hop.to })
      and handover.word_count == @contents.word_count
  }
  // Only the holder has a claim.
  claim if @status is :claimed(hop) { hop.from == (@handovers.last()?.hop.to else @sender) }
  // A claim always has a try left, and the next one starts with all of them.
  claim if @status is :claimed(_) { @wrong_counts < max_tries } else { @wrong_counts == 0 }

pub Message is Equal
pub Message is store.Row

pub type Refusal = not_holder | already_claimed | not_claimed | not_receiver | not_on_air

pub type Confirmation = passed | wrong_count(tries_left: Int)

pub fn Message.new(sender: Str, sent_at: Moment, town: Str, addressee: Str, text: Str) -> Message {
  claim result.holder() == sender and result.town == town
  claim result.contents == Contents { addressee, text, word_count: count_words(text) }

  contents = Contents { addressee, text, word_count: count_words(text) }
  Message { sender, sent_at, town, contents }
}

// The holder isn't stored, so there's no way to have two, or one that the chain doesn't end with.
pub fn Message.holder(self) -> Text? {
  claim (result is none) == (@status is :delivered(_))

  if @status is :delivered(_) { none } else { @last_holder() }
}

pub fn Message.last_holder(self) -> Text { @handovers.last()?.hop.to else @sender }

pub fn Message.claimed_hop(self) -> Hop? {
  if @status is :claimed(hop) { hop } else { none }
}

// Returns true if the message was passed at this meeting, or has a claim to be.
pub fn Message.uses_meeting(self, net: Str, starts: Minute) -> Bool {
  (@status is :claimed(hop) and hop.is_at(net, starts)) or @was_passed_at(net, starts)
}

pub fn Message.was_passed_at(self, net: Str, starts: Minute) -> Bool {
  @handovers.any(handover => handover.hop.is_at(net, starts))
}

// Returns the hop that's claimed at this meeting, or else the last that was made there, and when.
pub fn Message.hop_at(self, net: Str, starts: Minute) -> (Hop, Moment?)? {
  claim (result is not none) == @uses_meeting(net, starts)
  claim match result {
    some((hop, none)) => @claimed_hop() == hop and hop.is_at(net, starts)
    some((hop, some(at))) => @claimed_hop()?.is_at(net, starts) != true
      and hop.is_at(net, starts)
      and any i, handover in @handovers {
        (handover.hop, handover.at) == (hop, at)
          and every later in i + 1..@handovers.size { not @handovers[later].hop.is_at(net, starts) }
      }
    none => true
  }

  if @status is :claimed(hop) and hop.is_at(net, starts) { return (hop, none) }
  handover = try @handovers.last_where(handover => handover.hop.is_at(net, starts))
  (handover.hop, handover.at)
}

pub fn Message.is_new(self) -> Bool {
  @status is :waiting and @handovers.is_empty() and @misses.is_empty()
}

// Returns true if this is the same message, with nothing taken from its history.
pub fn Message.continues(self, earlier: Message) -> Bool {
  (@sender, @sent_at, @town) == (earlier.sender, earlier.sent_at, earlier.town)
    and @contents == earlier.contents
    and @handovers.first_items(earlier.handovers.size) == earlier.handovers
    and @misses.first_items(earlier.misses.size) == earlier.misses
    and (earlier.status is not :delivered(_) or self == earlier)
}

pub fn Message.hop_count(self) -> Int { @handovers.size }
pub fn Message.hops_tried(self) -> Int { @handovers.size + @misses.size }
pub fn Message.is_out_of_hops(self) -> Bool { @hops_tried() >= max_hops_tried }

pub fn Message.all_wrong_counts(self) -> Int {
  @wrong_counts
    + @handovers.sum(handover => Int(handover.wrong_counts))
    + @misses.sum(miss => Int(miss.wrong_counts))
}

// The handovers are private too, since they have the word count.
pub data Record { contents: Contents, handovers: List<Handover> }

// Returns true if the operator holds the message, or once did.
pub fn Message.has_been_held_by(self, operator: Str) -> Bool {
  claim result
    == (operator == @sender or any handover in @handovers { handover.hop.to == operator })

  operator == @sender or @handovers.any(handover => handover.hop.to == operator)
}

// This and `word_count_for` are the only ways to read the message. main.stet limits who calls them.
pub fn Message.record_for(self, reader: Str) -> Record? {
  claim (result is not none)
    == (reader == @sender or any handover in @handovers { handover.hop.to == reader })
  claim if result is some(record) {
    record.contents == @contents and record.handovers == @handovers
  }

  if not @has_been_held_by(reader) { return none }
  Record { contents: @contents, handovers: @handovers }
}

pub fn Message.word_count_for(self, reader: Str) -> Int? {
  claim result == @record_for(reader)?.contents.word_count

  if @has_been_held_by(reader) { @contents.word_count } else { none }
}

// The two are the same but for their addressees, texts and word counts.
pub spec fn Message.looks_like(self, other: Message) -> Bool {
  (@sender, @sent_at, @town) == (other.sender, other.sent_at, other.town)
    and (@status, @wrong_counts, @misses) == (other.status, other.wrong_counts, other.misses)
    and @handovers.size == other.handovers.size
    and every i, handover in @handovers {
      Handover { ..handover, word_count: 0 } == Handover { ..other.handovers[i], word_count: 0 }
    }
}

// The two are the same but for their present claims and their misses.
pub spec fn Message.differs_only_in_claims(self, other: Message) -> Bool {
  (@sender, @sent_at, @town) == (other.sender, other.sent_at, other.town)
    and (@contents, @handovers) == (other.contents, other.handovers)
}

// The operator is the claimed hop's receiver, and is on the air.
pub spec fn Message.awaits(self, operator: Text, now: Moment) -> Bool {
  @status is :claimed(hop)
    and operator == hop.to
    and hop.meeting.starts <= minute_of(now) < hop.meeting.ends
}

// They have also copied the right count.
pub spec fn Message.accepts(self, operator: Text, word_count: Int, now: Moment) -> Bool {
  @awaits(operator, now) and word_count == @contents.word_count
}

// The caller has to make sure that the hop is on offer, and take its place at the meeting.
pub fn Message.claim_hop(edit self, hop: Hop) {
  claim succeeds == (old @status is :waiting and old @holder() == hop.from)
  claim identical(
    self,
    if succeeds { Message { ..old self, status: :claimed(hop) } } else { old self },
  )

  if @holder() != hop.from { fail Refusal.not_holder }
  if @status is :claimed(_) { fail Refusal.already_claimed }
  @status = :claimed(hop)
}

// Returns the message with a new end for its claimed hop's meeting. Its wrong counts stand.
pub fn Message.with_end(take self, ends: Minute) -> Message {
  if @status is :claimed(hop) {
    @status = :claimed(Hop { ..hop, meeting: Meeting { ..hop.meeting, ends } })
  }

  self
}

pub fn Message.has_missed_hop(self, now: Minute) -> Bool {
  @status is :claimed(hop) and hop.meeting.ends <= now
}

// The message stays with its holder. The caller has to give back its place at the meeting.
pub fn Message.end_claim(edit self, now: Minute) {
  require @status is :claimed(_)
  claim @status is :waiting and @holder() == old @holder()

  if @status is :claimed(hop) and (@has_missed_hop(now) or @wrong_counts > 0) {
    @end_as_miss(hop, @wrong_counts)
  } else {
    @clear_claim()
  }
}

fn Message.end_as_miss(edit self, take hop: Hop, wrong_counts: WrongCounts) {
  @misses.push(Miss { hop, wrong_counts })
  @clear_claim()
}

fn Message.clear_claim(edit self) {
  @status = :waiting
  @wrong_counts = 0
}

// A miss is saved by a job, which may run late. This is the message as it will be once it has.
pub fn Message.as_of(take self, now: Minute) -> Message {
  claim not result.has_missed_hop(now) and result.holder() == old @holder()
  claim result
    == if old @status is :claimed(hop) and hop.meeting.ends <= now {
      miss = Miss { hop, wrong_counts: old @wrong_counts }
      Message { ..old self, status: :waiting, wrong_counts: 0, misses: old @misses + [miss] }
    } else {
      old self
    }

  if @has_missed_hop(now) { @end_claim(now) }
  self
}

// Passes custody to the receiver of the claimed hop, or uses one of their tries. If that was the
// last, the hop is missed, and the caller has to give back its place at the meeting.
pub fn Message.confirm(edit self, receiver: Str, word_count: Int, now: Moment) -> Confirmation {
  claim succeeds == (old self).awaits(receiver, now)
  claim if fails { identical(self, old self) }
  claim if succeeds {
    (result is :passed) == (old self).accepts(receiver, word_count, now)
  }

  claim if succeeds and old @status is :claimed(hop) {
    match result {
      :passed => @holder() == receiver
        and @handovers
          == old @handovers
            + [Handover { hop, at: now, word_count, wrong_counts: old @wrong_counts }]
      :wrong_count(tries_left) => tries_left == 2 - old @wrong_counts
        and @handovers == old @handovers
        and if tries_left > 0 {
          @status == old @status and @wrong_counts == old @wrong_counts + 1
        } else {
          @status is :waiting and @misses == old @misses + [Miss { hop, wrong_counts: 3 }]
        }
    }
  }

  :claimed(hop) = @status else fail Refusal.not_claimed
  if receiver != hop.to { fail Refusal.not_receiver }
  if not hop.meeting.starts <= minute_of(now) < hop.meeting.ends { fail Refusal.not_on_air }
  if word_count == @contents.word_count {
    handover = Handover { hop, at: now, word_count, wrong_counts: @wrong_counts }
    @clear_claim()
    @handovers.push(handover)
    return :passed
  }

  wrong_counts = @wrong_counts + 1
  tries_left = max_tries - wrong_counts
  if tries_left == 0 { @end_as_miss(hop, wrong_counts) } else { @wrong_counts = wrong_counts }
  :wrong_count(tries_left)
}

// The caller has to make sure that the operator delivers to the town.
pub fn Message.deliver(edit self, operator: Str, now: Moment) {
  claim succeeds == (old @status is :waiting and old @holder() == operator)
  claim if succeeds { @holder() is none } else { identical(self, old self) }

  if @holder() != operator { fail Refusal.not_holder }
  if @status is :claimed(_) { fail Refusal.already_claimed }
  @status = :delivered(now)
}
