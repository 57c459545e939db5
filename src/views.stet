// How messages and hops are shown to clients, who know operators by their call signs.
import format { Flat }
import json { Json }
import time { Timestamp }
import ./custody { Message, Record }
import ./operators { call_sign_of }
import ./profiles
import ./routing { Hop, Route }
import ./schedule { Minute, moment_of }
import ./state { State }

pub fn timestamp(minute: Minute) -> Timestamp { Timestamp.of(moment_of(minute)) }

pub data HopView {
  net: Text,
  net_name: Text,
  frequency: Text,
  starts: Timestamp,
  ends: Timestamp,
  from: Text,
  to: Text,
}

pub fn hop_view(state: State, hop: Hop) -> HopView {
  net = state.nets.get(hop.net) else panic("a net is never removed")
  HopView {
    net: hop.net,
    net_name: net.name,
    frequency: net.frequency,
    starts: timestamp(hop.meeting.starts),
    ends: timestamp(hop.meeting.ends),
    from: call_sign_of(state, hop.from),
    to: call_sign_of(state, hop.to),
  }
}

type StatusName = waiting | claimed | delivered

// All that a receiver may know before they've copied the message.
pub data Summary {
  id: Text,
  sender: Text,
  sent_at: Timestamp,
  town: Text,
  status: StatusName,
  holder: Text?,
  claimed_hop: HopView?,
}

pub Summary is Json { writes_null = true }

pub fn summary(state: State, id: Str, message: Message) -> Summary {
  Summary {
    id,
    sender: call_sign_of(state, message.sender),
    sent_at: Timestamp.of(message.sent_at),
    town: message.town,
    status: match message.status {
      :waiting => :waiting
      :claimed(_) => :claimed
      :delivered(_) => :delivered
    },
    holder: message.holder().map(holder => call_sign_of(state, holder)),
    claimed_hop: message.claimed_hop().map(hop => hop_view(state, hop)),
  }
}

data RouteView { hops: List<HopView>, deliverer: Text, arrives: Timestamp }

fn route_view(state: State, route: Route) -> RouteView {
  RouteView {
    hops: route.hops.map(hop => hop_view(state, hop)),
    deliverer: call_sign_of(state, route.deliverer),
    arrives: timestamp(route.arrives),
  }
}

type LinkKind = sent | received | delivered

// One line of the chain of custody. Only a `received` has the last two fields.
data Link {
  event: LinkKind,
  operator: Text,
  at: Timestamp,
  hop: HopView? = none,
  word_count: Int? = none,
}

fn chain(state: State, message: Message, record: Record) -> List<Link> {
  sender = call_sign_of(state, message.sender)
  var links: List<Link> = [
    Link { event: :sent, operator: sender, at: Timestamp.of(message.sent_at) },
  ]
  for handover in record.handovers {
    links.push(Link {
      event: :received,
      operator: call_sign_of(state, handover.hop.to),
      at: Timestamp.of(handover.at),
      hop: hop_view(state, handover.hop),
      word_count: handover.word_count,
    })
  }

  if message.status is :delivered(at) {
    operator = call_sign_of(state, message.last_holder())
    links.push(Link { event: :delivered, operator, at: Timestamp.of(at) })
  }

  links
}

pub data Detail {
  summary: Flat<Summary>,
  addressee: Text,
  text: Text,
  word_count: Int,
  route: RouteView?,
  custody: List<Link>,
  missed_hops: List<HopView>,
}

pub Detail is Json { writes_null = true }

pub fn detail(state: State, id: Str, message: Message, record: Record, now: Minute) -> Detail {
  Detail {
    summary: Flat(summary(state, id, message)),
    addressee: record.contents.addressee,
    text: record.contents.text,
    word_count: record.contents.word_count,
    route: remaining_route(state, message, now).map(route => route_view(state, route)),
    custody: chain(state, message, record),
    missed_hops: message.misses.map(hop => hop_view(state, hop)),
  }
}

// A claimed hop stands, and the rest of the route starts from its receiver.
fn remaining_route(state: State, message: Message, now: Minute) -> Route? {
  town_key = profiles.town_key(message.town)
  match message.status {
    :waiting => routing.earliest_route(state, message.last_holder(), now, town_key)
    :claimed(hop) => {
      onward = try routing.earliest_route(state, hop.to, hop.meeting.ends, town_key)
      Route { ..onward, hops: [hop] + onward.hops }
    }
    :delivered(_) => none
  }
}
