// What a search for a route has yet to look at, in order of time.
import ./schedule { Minute }

// Meetings come first, since whoever gets the message at this time can't pass it on until later.
pub type Kind = meeting_ends | operator_reached

// `id` is the net's or the operator's.
pub data Event { time: Minute, kind: Kind, id: Text }

fn is_before(a: Event, b: Event) -> Bool {
  if a.time != b.time { return a.time < b.time }
  if a.kind != b.kind { a.kind is :meeting_ends } else { a.id < b.id }
}

pub type Agenda { pub readonly now: Minute, events: Heap<Event> = Heap() }
  claim is_heap(@events.items(), is_before)
  claim every event in @events.items() { @now <= event.time }

pub spec fn Agenda.has(self, event: Event) -> Bool { @events.items().has(event) }

pub spec fn Agenda.is_between_meetings(self) -> Bool {
  every event: Event {
    if @has(event) and event.kind is :meeting_ends { @now < event.time }
  }
}

pub fn Agenda.new(now: Minute) -> Agenda {
  claim result.now == now and every event: Event { not result.has(event) }

  Agenda { now }
}

pub fn Agenda.add(edit self, event: Event) {
  proved require @now <= event.time
  claim @now == old @now
  claim every other: Event { @has(other) == (other == event or (old self).has(other)) }

  @events.push(event, is_before)
}

// Removes the first event, and moves on to its time.
pub fn Agenda.next(edit self) -> Event? {
  claim @now >= old @now and @now == (result?.time else old @now)
  claim every other: Event { (old self).has(other) == (result == other or @has(other)) }
  claim if result?.kind == :operator_reached { @is_between_meetings() }
  claim if result is none {
    every other: Event { not @has(other) }
  }

  event = try @events.pop(is_before)
  @now = event.time
  event
}
