// The routes for sending a message and following it.
import error
import json { Json }
import server/http { Created, Reply, Request, Response, SignedIn }
import server/store
import server/verbs { Verbs }
import ./custody { Message, count_words }
import ./nets { Name }
import ./paging { Page, Paging }
import ./schedule { Minute, minute_of, moment_of }
import ./searches
import ./state { State, database }
import ./views { Detail, Summary }

const max_sent = 50_000
const max_undelivered = 1_000

pub data MessageIndexes {
  sender: store.Index<Text>,
  awaited_by: store.Index<Text>,  // the sender, until it's delivered
  holder: store.Index<Text>,

  // These four are about the claimed hop.
  net: store.Index<Text>,
  receiver: store.Index<Text>,
  party: store.Index<Text>,  // both of its operators
  claim_ends: store.Due,
}

pub MessageIndexes is store.Indexes<Text, Message> {
  fn add_keys(edit self, _id: Text, message: Message) {
    @sender.add(message.sender)
    if message.holder() is some(holder) {
      @awaited_by.add(message.sender)
      @holder.add(holder)
    }

    if message.claimed_hop() is some(hop) {
      // Ending a claim rewrites its message, so one with a long history counts as several.
      weight = 1 + message.hops_tried() / 10
      @net.add_amount(hop.net, weight)
      @receiver.add(hop.to)
      @party.add_amount(hop.from, weight)
      @party.add_amount(hop.to, weight)
      @claim_ends.add(moment_of(hop.meeting.ends))
    }
  }
}

pub fn add_routes(edit router: http.Router<Text>) {
  router.write("POST /messages", send)
  router.read("GET /messages", list_sent)
  router.with(searches.may_search, group => group.read("GET /messages/:id", show))
}

type Addressee = Text where count_words(it) > 0 and it.size <= 500, "must have 1 to 500 bytes"
type Body = Text where count_words(it) > 0 and it.size <= 2_000, "must have 1 to 2,000 bytes"

data MessageForm is Json { town: Name, addressee: Addressee, text: Body }

fn send(caller: SignedIn<Text>, request: Request, form: MessageForm) -> Response {
  claim before Message.new(_, _, town, addressee, text) {
    town == form.town and addressee == form.addressee and text == form.text
  }

  database.write(request, caller, (state, tx) => {
    if state.messages.count_by(it => it.sender, tx.user_id) >= max_sent
        or state.messages.count_by(it => it.awaited_by, tx.user_id) >= max_undelivered {
      fail error.conflict("you have sent too many messages", code: "too_many_messages")
    }

    id = tx.new_id()
    message = Message(tx.user_id, tx.now, form.town, form.addressee, form.text)
    state.messages.insert(id, message)
    Created(views.summary(state, id, message)).respond()
  })
}

// The newest comes first.
fn list_sent(caller: SignedIn<Text>, request: Request, paging: Paging) -> Page<Summary> {
  now = minute_of(Clock.now())
  database.read(request, state => {
    page = state.messages
      .all_with_key(it => it.sender, caller.id)
      .reversed()
      .page(
        paging.from,
        paging.limit,
        (id, message) => views.summary(state, id, message.as_of(now)),
      )
    Page { items: page.items, next: page.next }
  })
}

fn show(caller: SignedIn<Text>, request: Request, id: Str) -> Detail {
  claim before detail_for(_, asked, reader, minute) {
    asked == id
      and reader == caller.id
      and any Clock.now() returned time { minute == minute_of(time) }
  }

  claim if succeeds { detail_for returned result }

  now = minute_of(Clock.now())
  searches.in_turn(() => database.read(request, state => detail_for(state, id, caller.id, now)))
}

pub fn detail_for(state: State, id: Str, reader: Str, now: Minute) -> Detail {
  claim if state.messages.row(id)?.as_of(now) is some(message)
      and message.record_for(reader) is some(record) {
    succeeds and result == views.detail(state, id, message, record, now)
  } else {
    fails
  }

  message = error.found(state.messages.get(id)).as_of(now)
  views.detail(state, id, message, error.found(message.record_for(reader)), now)
}
