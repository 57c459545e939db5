// The routes for carrying messages: claiming a hop that's on offer, confirming it, and delivering.
part relay_proof

import error
import json { Json }
import time { Timestamp }
import server/http { Request, Response, SignedIn }
import server/jobs
import server/verbs { Verbs }
import ./custody { Message, Refusal }
import ./itinerary
import ./offers
import ./operators
import ./paging { Page, Paging }
import ./profiles
import ./routing { Hop }
import ./schedule { Minute, minute_of }
import ./searches
import ./state { Place, State, database }
import ./upkeep
import ./views { Summary }

pub fn add_routes(edit router: http.Router<Text>) {
  router.with(searches.may_search, group => group.write("POST /messages/:id/claim", claim_hop))
  router.write("DELETE /messages/:id/claim", release_hop)
  router.read("GET /incoming", list_incoming)
  router.write("POST /messages/:id/confirm", confirm)
  router.write("POST /messages/:id/deliver", deliver)
  router.background(
    () => jobs.when_due(
      database,
      s => s.messages.times(it => it.claim_ends),
      (state, tx, id) => upkeep.save_miss(edit state, id, minute_of(tx.now)),
    )
  )
}

// To anyone who has had no part in a message, it doesn't exist.
fn find(state: State, id: Str, operator: Str) -> Message {
  message = error.found(state.messages.get(id))
  is_receiver = message.claimed_hop()?.to == operator
  if not is_receiver and not message.has_been_held_by(operator) { fail error.not_found() }
  message
}

fn find_held(state: State, id: Str, operator: Str) -> Message {
  message = find(state, id, operator)
  if message.holder() != operator { fail refused(:not_holder) }
  message
}

fn refused(refusal: Refusal) -> error.Error {
  match refusal {
    :not_holder => error.forbidden("you don't hold this message", code: "not_holder")
    :not_receiver => error.forbidden("you aren't this hop's receiver", code: "not_receiver")
    :already_claimed => error.conflict("a hop is already claimed", code: "already_claimed")
    :not_claimed => error.conflict("no hop is claimed", code: "not_claimed")
    :not_on_air => error.conflict("the net isn't on the air", code: "not_on_air")
  }
}

fn reply(state: State, id: Str, message: Message) -> Response {
  http.json_of(200, views.summary(state, id, message))
}

// ## Claims

// The holder names the meeting that they were offered, so that they're never given another.
pub data ClaimForm is Json { net: Text, starts: Timestamp, to: Text }

fn ClaimForm.names(self, state: State, hop: Hop) -> Bool {
  claim result
    == (@net == hop.net
      and @starts == views.timestamp(hop.meeting.starts)
      and views.is_call_sign(state, hop.to, @to.upper_ascii()))

  @net == hop.net
    and @starts == views.timestamp(hop.meeting.starts)
    and @to.upper_ascii() == operators.call_sign_of(state, hop.to)
}

// Returns the offered hop with the named receiver, if that's just as soon.
pub fn claimable_hop(state: State, id: Str, operator: Str, call_sign: Str, now: Minute) -> Hop? {
  claim if state.messages.row(id) is some(message)
      and message.holder() == operator
      and operators.named(state, call_sign) is some(to) {
    result == routing.first_hop_to(state, operator, now, profiles.town_key(message.town), to)
  } else {
    result is none
  }

  message = try state.messages.get(id)
  if message.holder() != operator { return none }
  to = try operators.named(state, call_sign)
  routing.first_hop_to(state, operator, now, profiles.town_key(message.town), to)
}

fn claim_hop(caller: SignedIn<Text>, request: Request, id: Str, form: ClaimForm) -> Response {
  claim before claimable_hop(_, asked, holder, call_sign, minute) {
    asked == id
      and holder == caller.id
      and call_sign == form.to
      and any Clock.now() returned time { minute == minute_of(time) }
  }

  claim before book(_, asked, _, named, hop, _) {
    asked == id and named == form and claimable_hop returned hop
  }

  // The search comes first, since other writers would have to wait for it. Its hop may then be gone
  // by the time of the change, so that's checked again.
  now = minute_of(Clock.now())
  claimable = searches.in_turn(() => {
    database.read(request, state => claimable_hop(state, id, caller.id, form.to, now))
  })

  database.write(request, caller, (state, tx) => {
    claim_as(edit state, id, tx.user_id, form, claimable, minute_of(tx.now))
  })
}

pub fn claim_as(
  edit state: State,
  id: Str,
  operator: Str,
  form: ClaimForm,
  claimable: Hop?,
  now: Minute,
) -> Response {
  upkeep.save_miss(edit state, id, now)
  message = book(edit state, id, operator, form, claimable, now)
  reply(state, id, message)
}

// Claims the hop that the search found, and takes a place at its meeting. Returns the message.
fn book(
  edit state: State,
  id: Str,
  holder: Str,
  form: ClaimForm,
  claimable: Hop?,
  now: Minute,
) -> Message {
  claim if succeeds {
    claimable is some(hop)
      and form.names(old state, hop)
      and routing.can_make(old state, hop, now)
      and state.claim_of(id) == hop
      and state.messages.row(id) == result
  }

  var message = find_held(state, id, holder)
  if message.status is :claimed(_) { fail refused(:already_claimed) }
  if message.is_out_of_hops() {
    fail error.conflict("this message has tried too many hops", code: "too_many_hops")
  }

  hop = claimable else fail not_on_offer()
  if not form.names(state, hop) or not routing.can_make_now(state, hop, now) { fail not_on_offer() }

  message.claim_hop(hop) catch refusal { fail refused(refusal) }
  state.places.put((hop.net, hop.meeting.starts, id), Place {})
  state.messages.put(id, message)
  message
}

fn not_on_offer() -> error.Error {
  error.conflict("that hop isn't on offer", code: "not_on_offer")
}

fn release_hop(caller: SignedIn<Text>, request: Request, id: Str) -> Response {
  database.write(request, caller, (state, tx) => {
    release_as(edit state, id, tx.user_id, minute_of(tx.now))
  })
}

pub fn release_as(edit state: State, id: Str, operator: Str, now: Minute) -> Response {
  if find_held(state, id, operator).status is not :claimed(_) { fail refused(:not_claimed) }
  message = upkeep.end_claim(edit state, id, now)
  reply(state, id, message)
}

// ## Receiving and delivering

// Lists the messages whose claimed hop is to the caller.
fn list_incoming(caller: SignedIn<Text>, request: Request, paging: Paging) -> Page<Summary> {
  now = minute_of(Clock.now())
  database.read(request, state => {
    incoming = state.messages.all_with_key(it => it.receiver, caller.id)
    page = incoming.page(paging.from, paging.limit, (id, message) => {
      if message.has_missed_hop(now) { none } else { views.summary(state, id, message) }
    })

    Page { items: page.items, next: page.next }
  })
}

data ConfirmForm is Json { word_count: Size }

// The body of any other refusal, with one more field.
data Mismatch is Json {
  error: Text = "word_count_mismatch",
  message: Text = "the word count is wrong",
  tries_left: Int,
}

// The store discards a change that's answered with a 4xx. So a wrong count is saved, and kept for
// repeats, with this status, and only then turned into a refusal.
const try_used = 202

fn confirm(caller: SignedIn<Text>, request: Request, id: Str, form: ConfirmForm) -> Response {
  claim before Message.confirm(_, _, word_count, _) { word_count == form.word_count }

  response = database.write(request, caller, (state, tx) => {
    confirm_as(edit state, id, tx.user_id, form.word_count, tx.now)
  })

  if response.status != try_used { return response }
  http.json(409, response.bytes()?.utf8() else panic("a Mismatch is JSON"))
}

pub fn confirm_as(
  edit state: State,
  id: Str,
  operator: Str,
  word_count: Int,
  now: Moment,
) -> Response {
  // A count is only answered by using a try, in a change that's saved.
  claim if (old state).messages.row(id) is some(was) and was.awaits(operator, now) {
    succeeds
      and 200 <= result.status < 300
      and state.messages.row(id) is some(message)
      and (message.status is :waiting or message.wrong_counts == was.wrong_counts + 1)
      and message.all_wrong_counts() - was.all_wrong_counts()
        == if was.accepts(operator, word_count, now) { 0 } else { 1 }
  } else {
    fails
  }

  var message = find(state, id, operator)
  hop = message.claimed_hop() else fail refused(:not_claimed)
  confirmation = message.confirm(operator, word_count, now) catch refusal { fail refused(refusal) }
  upkeep.save_message(edit state, id, message, hop)
  match confirmation {
    :passed => reply(state, id, message)
    :wrong_count(tries_left) => http.json_of(try_used, Mismatch { tries_left })
  }
}

fn deliver(caller: SignedIn<Text>, request: Request, id: Str) -> Response {
  database.write(request, caller, (state, tx) => deliver_as(edit state, id, tx.user_id, tx.now))
}

pub fn deliver_as(edit state: State, id: Str, operator: Str, now: Moment) -> Response {
  upkeep.save_miss(edit state, id, minute_of(now))
  var message = find_held(state, id, operator)
  if not profiles.covers(state, operator, message.town) {
    fail error.conflict("you don't deliver to this town", code: "not_your_town")
  }

  message.deliver(operator, now) catch refusal { fail refused(refusal) }
  state.messages.put(id, message)
  reply(state, id, message)
}
