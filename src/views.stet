// How messages and hops are shown to clients, who know operators by their call signs.
import format { Flat }
import json { Json }
import time { Timestamp }
import ./custody { Contents, Handover, Message, Miss, Record }
import ./itinerary
import ./operators { call_sign_of }
import ./routing { Hop, Route }
import ./schedule { Minute, minute_of, moment_of }
import ./state { State }

pub fn timestamp(minute: Minute) -> Timestamp {
  // This covers 1970 to beyond the year 9000.
  claim if 0 <= minute < 4_000_000_000 { result.moment().micros() == minute * 60_000_000 }

  Timestamp.of(moment_of(minute))
}

// Returns none unless the time is on the minute.
pub fn whole_minute(given: Timestamp) -> Minute? {
  minute = minute_of(given.moment())
  if timestamp(minute) == given { minute } else { none }
}

pub spec fn is_call_sign(state: State, operator: Text, shown: Text) -> Bool {
  state.operators.row(operator)?.call_sign == shown
}

pub data HopView {
  net: Text,
  net_name: Text,
  frequency: Text,
  starts: Timestamp,
  ends: Timestamp,
  from: Text,
  to: Text,
}

pub spec fn HopView.shows(self, state: State, hop: Hop) -> Bool {
  @net == hop.net
    and state.nets.row(hop.net) is some(net)
    and (@net_name, @frequency) == (net.name, net.frequency)
    and (@starts, @ends) == (timestamp(hop.meeting.starts), timestamp(hop.meeting.ends))
    and is_call_sign(state, hop.from, @from)
    and is_call_sign(state, hop.to, @to)
}

spec fn show_hops(state: State, shown: [HopView], hops: [Hop]) -> Bool {
  shown.size == hops.size and every i, hop in hops { shown[i].shows(state, hop) }
}

pub fn hop_view(state: State, hop: Hop) -> HopView {
  claim result.shows(state, hop)

  net = state.nets.get(hop.net) else panic("a net is never removed")
  HopView {
    net: hop.net,
    net_name: net.name,
    frequency: net.frequency,
    starts: timestamp(hop.meeting.starts),
    ends: timestamp(hop.meeting.ends),
    from: call_sign_of(state, hop.from),
    to: call_sign_of(state, hop.to),
  }
}

type StatusName = waiting | claimed | delivered

// All that a receiver may know before they've copied the message.
pub data Summary {
  id: Text,
  sender: Text,
  sent_at: Timestamp,
  town: Text,
  status: StatusName,
  holder: Text?,
  claimed_hop: HopView?,
}

pub Summary is Json { writes_null = true }

pub fn summary(state: State, id: Str, message: Message) -> Summary {
  claim result.id == id and result.town == message.town
  claim is_call_sign(state, message.sender, result.sender)
  claim match message.status {
    :waiting => result.status is :waiting and result.claimed_hop is none
    :claimed(hop) =>
      result.status is :claimed and result.claimed_hop is some(shown) and shown.shows(state, hop)
    :delivered(_) => result.status is :delivered and result.claimed_hop is none
  }

  claim match message.holder() {
    some(holder) => result.holder is some(shown) and is_call_sign(state, holder, shown)
    none => result.holder is none
  }

  Summary {
    id,
    sender: call_sign_of(state, message.sender),
    sent_at: Timestamp.of(message.sent_at),
    town: message.town,
    status: match message.status {
      :waiting => :waiting
      :claimed(_) => :claimed
      :delivered(_) => :delivered
    },
    holder: message.holder().map(holder => call_sign_of(state, holder)),
    claimed_hop: message.claimed_hop().map(hop => hop_view(state, hop)),
  }
}

data RouteView { hops: List<HopView>, deliverer: Text, arrives: Timestamp }

fn route_view(state: State, route: Route) -> RouteView {
  claim show_hops(state, result.hops, route.hops)
  claim is_call_sign(state, route.deliverer, result.deliverer)
  claim result.arrives == timestamp(route.arrives)

  RouteView {
    hops: route.hops.map(hop => hop_view(state, hop)),
    deliverer: call_sign_of(state, route.deliverer),
    arrives: timestamp(route.arrives),
  }
}

type LinkKind = sent | received | delivered

// One line of the chain of custody. Only a `received` has the last three fields.
data Link {
  event: LinkKind,
  operator: Text,
  at: Timestamp,
  hop: HopView? = none,
  word_count: Int? = none,
  wrong_counts: Int? = none,
}

spec fn Link.is_event(self, state: State, event: LinkKind, operator: Text, at: Moment) -> Bool {
  @event == event and is_call_sign(state, operator, @operator) and @at == Timestamp.of(at)
}

spec fn Link.shows(self, state: State, handover: Handover) -> Bool {
  @is_event(state, :received, handover.hop.to, handover.at)
    and @hop is some(shown)
    and shown.shows(state, handover.hop)
    and @word_count == handover.word_count
    and @wrong_counts == handover.wrong_counts
}

fn chain(state: State, message: Message, record: Record) -> List<Link> {
  claim result.size == record.handovers.size + if message.holder() is none { 2 } else { 1 }
  claim result[0].is_event(state, :sent, message.sender, message.sent_at)
  claim every i, handover in record.handovers { result[i + 1].shows(state, handover) }
  claim if message.status is :delivered(at) {
    result[result.size - 1].is_event(state, :delivered, message.last_holder(), at)
  }

  sender = call_sign_of(state, message.sender)
  var links: List<Link> = [
    Link { event: :sent, operator: sender, at: Timestamp.of(message.sent_at) },
  ]
  for done, handover in record.handovers {
    invariant every i in 0..done { links[i + 1].shows(state, record.handovers[i]) }

    links.push(Link {
      event: :received,
      operator: call_sign_of(state, handover.hop.to),
      at: Timestamp.of(handover.at),
      hop: hop_view(state, handover.hop),
      word_count: handover.word_count,
      wrong_counts: handover.wrong_counts,
    })
  }

  if message.status is :delivered(at) {
    operator = call_sign_of(state, message.last_holder())
    links.push(Link { event: :delivered, operator, at: Timestamp.of(at) })
  }

  links
}

data MissView { hop: Flat<HopView>, wrong_counts: Int }

fn miss_view(state: State, miss: Miss) -> MissView {
  MissView { hop: Flat(hop_view(state, miss.hop)), wrong_counts: miss.wrong_counts }
}

pub data Detail {
  summary: Flat<Summary>,
  addressee: Text,
  text: Text,
  word_count: Int,
  wrong_counts: Int,
  route: RouteView?,
  custody: List<Link>,
  missed_hops: List<MissView>,
}

pub Detail is Json { writes_null = true }

pub fn detail(state: State, id: Str, message: Message, record: Record, now: Minute) -> Detail {
  proved require not message.has_missed_hop(now)
  claim result.summary.value == summary(state, id, message)
  claim Contents { addressee: result.addressee, text: result.text, word_count: result.word_count }
    == record.contents
  claim match itinerary.remaining_route(state, message, now) {
    some(route) => result.route == route_view(state, route)
    none => result.route is none
  }

  claim result.custody == chain(state, message, record)
  claim result.wrong_counts == message.wrong_counts
  claim result.missed_hops.size == message.misses.size
  claim every i, miss in message.misses {
    result.missed_hops[i].hop.value.shows(state, miss.hop)
      and result.missed_hops[i].wrong_counts == miss.wrong_counts
  }

  Detail {
    summary: Flat(summary(state, id, message)),
    addressee: record.contents.addressee,
    text: record.contents.text,
    word_count: record.contents.word_count,
    wrong_counts: message.wrong_counts,
    route: itinerary.remaining_route(state, message, now).map(route => route_view(state, route)),
    custody: chain(state, message, record),
    missed_hops: message.misses.map(miss => miss_view(state, miss)),
  }
}
