// A meeting's traffic list, from which net control calls the stations in turn.
import error
import json { Json }
import time { Timestamp }
import server/http { Request, SignedIn }
import server/verbs { Verbs }
import ./custody { Message }
import ./operators { call_sign_of }
import ./paging { Page, Paging }
import ./schedule { Minute, minute_of }
import ./state { State, database }
import ./views

pub fn add_routes(edit router: http.Router<Text>) { router.read("GET /nets/:id/traffic", list) }

data MeetingQuery is http.Query { starts: Timestamp }

pub data Item {
  id: Text,
  sender: Text,
  town: Text,
  word_count: Int?,  // only for a reader who has held the message
  from: Text,
  to: Text,
  passed_at: Timestamp?,
}

pub Item is Json { writes_null = true }

fn list(
  caller: SignedIn<Text>,
  request: Request,
  id: Str,
  meeting: MeetingQuery,
  paging: Paging,
) -> Page<Item> {
  now = minute_of(Clock.now())
  database.read(request, state => list_for(state, id, meeting.starts, caller.id, paging, now))
}

// A meeting's places are those of just the messages to list, and their ids put the oldest first.
fn list_for(
  state: State,
  net: Str,
  time: Timestamp,
  reader: Str,
  paging: Paging,
  now: Minute,
) -> Page<Item> {
  if error.found(state.nets.get(net)).manager != reader
      and not state.attendance.has((reader, net)) {
    fail error.forbidden("you aren't on this net", code: "not_on_net")
  }

  starts = views.whole_minute(time) else return Page { items: [], next: none }
  places = state.places.all().under((net, starts))
  page = places.page(paging.from, paging.limit, ((_, _, id), _) => {
    message = state.messages.get(id) else panic("a message is never removed")
    item_for(state, id, message.as_of(now), net, starts, reader)
  })

  Page { items: page.items, next: page.next }
}

pub fn item_for(
  state: State,
  id: Str,
  message: Message,
  net: Str,
  starts: Minute,
  reader: Str,
) -> Item? {
  (hop, passed_at) = try message.hop_at(net, starts)
  Item {
    id,
    sender: call_sign_of(state, message.sender),
    town: message.town,
    word_count: message.word_count_for(reader),
    from: call_sign_of(state, hop.from),
    to: call_sign_of(state, hop.to),
    passed_at: passed_at.map(at => Timestamp.of(at)),
  }
}
