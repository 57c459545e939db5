// A meeting's traffic list, from which net control calls the stations in turn.
import error
import json { Json }
import time { Timestamp }
import server/http { Request, SignedIn }
import server/verbs { Verbs }
import ./custody { Message }
import ./operators { call_sign_of }
import ./paging { Page, Paging }
import ./profiles { attends }
import ./schedule { Minute, minute_of }
import ./state { State, database }
import ./views { is_call_sign }

pub fn add_routes(edit router: http.Router<Text>) { router.read("GET /nets/:id/traffic", list) }

data MeetingQuery is http.Query { starts: Timestamp }

pub data Item {
  id: Text,
  sender: Text,
  town: Text,
  word_count: Int?,  // only for a reader who has held the message
  from: Text,
  to: Text,
  passed_at: Timestamp?,
}

pub Item is Json { writes_null = true }

fn list(
  caller: SignedIn<Text>,
  request: Request,
  id: Str,
  meeting: MeetingQuery,
  paging: Paging,
) -> Page<Item> {
  claim before list_for(_, net, starts, reader, _, minute) {
    net == id
      and starts == meeting.starts
      and reader == caller.id
      and any Clock.now() returned time { minute == minute_of(time) }
  }

  claim if succeeds { list_for returned result }

  now = minute_of(Clock.now())
  database.read(request, state => list_for(state, id, meeting.starts, caller.id, paging, now))
}

// A meeting's places are those of just the messages to list, and their ids put the oldest first.
fn list_for(
  state: State,
  net: Str,
  time: Timestamp,
  reader: Str,
  paging: Paging,
  now: Minute,
) -> Page<Item> {
  claim succeeds
    == (state.nets.row(net) is some(row) and (row.manager == reader or attends(state, reader, net)))
  claim if succeeds {
    every item in result.items {
      views.whole_minute(time) is some(starts)
        and state.messages.row(item.id) is some(message)
        and item_for(state, item.id, message.as_of(now), net, starts, reader) == item
    }
  }

  if error.found(state.nets.get(net)).manager != reader
      and not state.attendance.has((reader, net)) {
    fail error.forbidden("you aren't on this net", code: "not_on_net")
  }

  starts = views.whole_minute(time) else return Page { items: [], next: none }
  places = state.places.all().under((net, starts))
  page = places.page(paging.from, paging.limit, ((_, _, id), _) => {
    find_item(state, id, net, starts, reader, now)
  })

  Page { items: page.items, next: page.next }
}

fn find_item(state: State, id: Str, net: Str, starts: Minute, reader: Str, now: Minute) -> Item? {
  claim state.messages.row(id) is some(message)
    and result == item_for(state, id, message.as_of(now), net, starts, reader)
  claim if result is some(item) { item.id == id }

  message = state.messages.get(id) else panic("a message is never removed")
  item_for(state, id, message.as_of(now), net, starts, reader)
}

pub fn item_for(
  state: State,
  id: Str,
  message: Message,
  net: Str,
  starts: Minute,
  reader: Str,
) -> Item? {
  claim (result is not none) == message.uses_meeting(net, starts)
  claim if result is some(item) {
    item.id == id
      and is_call_sign(state, message.sender, item.sender)
      and item.town == message.town
      and item.word_count == message.word_count_for(reader)
      and message.hop_at(net, starts) is some((hop, passed_at))
      and is_call_sign(state, hop.from, item.from)
      and is_call_sign(state, hop.to, item.to)
      and item.passed_at == passed_at.map(at => Timestamp.of(at))
  }

  (hop, passed_at) = try message.hop_at(net, starts)
  Item {
    id,
    sender: call_sign_of(state, message.sender),
    town: message.town,
    word_count: message.word_count_for(reader),
    from: call_sign_of(state, hop.from),
    to: call_sign_of(state, hop.to),
    passed_at: passed_at.map(at => Timestamp.of(at)),
  }
}
