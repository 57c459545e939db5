// The routes for carrying messages: claiming a hop that's on offer, confirming it, and delivering.
import error
import format { Flat }
import json { Json }
import time { Timestamp }
import server/http { Request, Response, SignedIn }
import server/jobs
import server/verbs { Verbs }
import ./custody { Message, Miss, Refusal }
import ./nets { Net }
import ./operators
import ./paging { Page, Paging }
import ./profiles
import ./routing { Hop, Reach, Route }
import ./schedule { Meeting, Minute, minute_of }
import ./searches
import ./state { Place, State, database }
import ./views { HopView, Summary }

// An edit of a net or its roster may have to end all of its claims in one change.
pub const may_end_many_claims = http.Options { cpu: 5s }

// Going away ends an operator's claims on all of their nets. Those are limited, but data from
// before that limit may have 30 full nets' worth, so this and `max_change_bytes` leave room for
// that many.
pub const may_end_claims_on_many_nets = http.Options { cpu: 60s, memory: 4 << 30 }
pub const max_change_bytes = 1 << 30

pub fn add_routes(edit router: http.Router<Text>) {
  router.with(searches.may_search, group => {
    group.read("GET /offers", list_offers)
    group.write("POST /messages/:id/claim", claim_hop)
  })

  router.write("DELETE /messages/:id/claim", release_hop)
  router.read("GET /incoming", list_incoming)
  router.write("POST /messages/:id/confirm", confirm)
  router.write("POST /messages/:id/deliver", deliver)
  router.background(
    () => jobs.when_due(
      database,
      s => s.messages.times(it => it.claim_ends),
      (state, tx, id) => save_miss(edit state, id, minute_of(tx.now)),
    )
  )
}

// To anyone who has had no part in a message, it doesn't exist.
fn find(state: State, id: Str, operator: Str) -> Message {
  message = error.found(state.messages.get(id))
  is_receiver = message.claimed_hop()?.to == operator
  if not is_receiver and not message.has_been_held_by(operator) { fail error.not_found() }
  message
}

fn find_held(state: State, id: Str, operator: Str) -> Message {
  message = find(state, id, operator)
  if message.holder() != operator { fail refused(:not_holder) }
  message
}

fn refused(refusal: Refusal) -> error.Error {
  match refusal {
    :not_holder => error.forbidden("you don't hold this message", code: "not_holder")
    :not_receiver => error.forbidden("you aren't this hop's receiver", code: "not_receiver")
    :already_claimed => error.conflict("a hop is already claimed", code: "already_claimed")
    :not_claimed => error.conflict("no hop is claimed", code: "not_claimed")
    :not_on_air => error.conflict("the net isn't on the air", code: "not_on_air")
  }
}

fn reply(state: State, id: Str, message: Message) -> Response {
  http.json_of(200, views.summary(state, id, message))
}

// ## Offers

// What the holder should do next with a message.
type Action = claim_hop | pass | no_route_onward | deliver | wait_for_route | out_of_hops

data Offer { summary: Flat<Summary>, action: Action, offered_hop: HopView? = none }
Offer is Json { writes_null = true }

// Lists every message that the caller holds, oldest first.
fn list_offers(caller: SignedIn<Text>, request: Request, paging: Paging) -> Page<Offer> {
  claim before offers_for(_, holder, _, minute) {
    holder == caller.id and any Clock.now() returned time { minute == minute_of(time) }
  }

  claim if succeeds { offers_for returned result }

  now = minute_of(Clock.now())
  searches.in_turn(() => database.read(request, state => offers_for(state, caller.id, paging, now)))
}

fn offers_for(state: State, holder: Str, paging: Paging, now: Minute) -> Page<Offer> {
  claim every item in result.items { item.is_for(state, holder, now) }

  held = state.messages.all_with_key(it => it.holder, holder)
  page = held.page(paging.from, paging.limit, (id, message) => (id, message))
  reach = Reach(state, holder, now)
  var others = List<Reach>(), items = List<Offer>()
  for (id, saved) in page.items {
    invariant routing.are_exact(state, others)
    invariant every item in items { item.is_for(state, holder, now) }

    message = saved.as_of(now)
    town_key = profiles.town_key(message.town)
    items.push(match message.claimed_hop() {
      some(hop) => {
        has_route = reach.has_route_from(state, hop.to, town_key, edit others)
        claimed_offer(state, id, message, has_route)
      }
      none => offer(state, id, message, reach.route_to(state, town_key))
    })
  }

  Page { items, next: page.next }
}

// It's about a message that the operator holds, and follows the route that the search finds.
spec fn Offer.is_for(self, state: State, holder: Text, now: Minute) -> Bool {
  id = @summary.value.id
  message = state.messages.row(id)?.as_of(now) else return false
  town_key = profiles.town_key(message.town)
  message.holder() == holder and match message.claimed_hop() {
    some(hop) => self == claimed_offer(state, id, message, @action is :pass)
      and routing.is_told_by_a_search(state, hop.to, town_key, @action is :pass)
    none => self == offer(state, id, message, routing.earliest_route(state, holder, now, town_key))
  }
}

fn claimed_offer(state: State, id: Str, message: Message, has_route: Bool) -> Offer {
  claim result.summary.value == views.summary(state, id, message) and result.offered_hop is none
  claim result.action == if has_route { Action.pass } else { Action.no_route_onward }

  summary = Flat(views.summary(state, id, message))
  Offer { summary, action: if has_route { :pass } else { :no_route_onward } }
}

// This is for a message that isn't claimed.
fn offer(state: State, id: Str, message: Message, route: Route?) -> Offer {
  claim result.summary.value == views.summary(state, id, message)
  claim (result.action is :claim_hop) == (result.offered_hop is not none)
  claim match result.action {
    :pass | :no_route_onward => false
    :wait_for_route => message.hops_tried() < 1_000 and route is none
    :deliver => route?.hops.size == 0
    :out_of_hops => message.hops_tried() >= 1_000 and route?.hops.size != 0
    :claim_hop => message.hops_tried() < 1_000
      and route?.hops.first() is some(hop)
      and result.offered_hop is some(shown)
      and shown.shows(state, hop)
  }

  summary = Flat(views.summary(state, id, message))
  if route?.hops.size == 0 { return Offer { summary, action: :deliver } }
  if message.is_out_of_hops() { return Offer { summary, action: :out_of_hops } }
  hop = route?.hops.first() else return Offer { summary, action: :wait_for_route }
  Offer { summary, action: :claim_hop, offered_hop: views.hop_view(state, hop) }
}

// ## Claims

// The holder names the meeting that they were offered, so that they're never given another.
pub data ClaimForm is Json { net: Text, starts: Timestamp, to: Text }

fn ClaimForm.names(self, state: State, hop: Hop) -> Bool {
  claim result
    == (@net == hop.net
      and @starts == views.timestamp(hop.meeting.starts)
      and views.is_call_sign(state, hop.to, @to.upper_ascii()))

  @net == hop.net
    and @starts == views.timestamp(hop.meeting.starts)
    and @to.upper_ascii() == operators.call_sign_of(state, hop.to)
}

// Returns the offered hop with the named receiver, if that's just as soon.
pub fn claimable_hop(state: State, id: Str, operator: Str, call_sign: Str, now: Minute) -> Hop? {
  claim if state.messages.row(id) is some(message)
      and message.holder() == operator
      and operators.named(state, call_sign) is some(to) {
    result == routing.first_hop_to(state, operator, now, profiles.town_key(message.town), to)
  } else {
    result is none
  }

  message = try state.messages.get(id)
  if message.holder() != operator { return none }
  to = try operators.named(state, call_sign)
  routing.first_hop_to(state, operator, now, profiles.town_key(message.town), to)
}

fn claim_hop(caller: SignedIn<Text>, request: Request, id: Str, form: ClaimForm) -> Response {
  claim before claimable_hop(_, asked, holder, call_sign, minute) {
    asked == id
      and holder == caller.id
      and call_sign == form.to
      and any Clock.now() returned time { minute == minute_of(time) }
  }

  claim before book(_, asked, _, named, hop, _) {
    asked == id and named == form and claimable_hop returned hop
  }

  // The search comes first, since other writers would have to wait for it. Its hop may then be gone
  // by the time of the change, so that's checked again.
  now = minute_of(Clock.now())
  claimable = searches.in_turn(() => {
    database.read(request, state => claimable_hop(state, id, caller.id, form.to, now))
  })

  database.write(request, caller, (state, tx) => {
    claim_as(edit state, id, tx.user_id, form, claimable, minute_of(tx.now))
  })
}

pub fn claim_as(
  edit state: State,
  id: Str,
  operator: Str,
  form: ClaimForm,
  claimable: Hop?,
  now: Minute,
) -> Response {
  save_miss(edit state, id, now)
  message = book(edit state, id, operator, form, claimable, now)
  reply(state, id, message)
}

// Claims the hop that the search found, and takes a place at its meeting. Returns the message.
fn book(
  edit state: State,
  id: Str,
  holder: Str,
  form: ClaimForm,
  claimable: Hop?,
  now: Minute,
) -> Message {
  claim if succeeds {
    claimable is some(hop)
      and form.names(old state, hop)
      and routing.can_make(old state, hop, now)
      and state.claim_of(id) == hop
      and state.messages.row(id) == result
  }

  var message = find_held(state, id, holder)
  if message.status is :claimed(_) { fail refused(:already_claimed) }
  if message.is_out_of_hops() {
    fail error.conflict("this message has tried too many hops", code: "too_many_hops")
  }

  hop = claimable else fail not_on_offer()
  if not form.names(state, hop) or not routing.can_make_now(state, hop, now) { fail not_on_offer() }

  message.claim_hop(hop) catch refusal { fail refused(refusal) }
  state.places.put((hop.net, hop.meeting.starts, id), Place {})
  state.messages.put(id, message)
  message
}

// Nothing calls this. It proves that a holder who's told to claim a hop, and names it, gets it if
// the board hasn't changed.
pub fn an_offer_can_be_claimed(
  edit state: State,
  id: Str,
  holder: Str,
  form: ClaimForm,
  now: Minute,
) -> Bool fails nothing {
  claim result

  message = state.messages.get(id) else return true
  if message.status is :claimed(_) { return true }
  route = routing.earliest_route(state, holder, now, profiles.town_key(message.town))
  if offer(state, id, message, route).action is not :claim_hop { return true }
  hop = route?.hops.first() else return false
  if message.holder() != holder or not form.names(state, hop) { return true }
  claimable = claimable_hop(state, id, holder, form.to, now)
  prove operators.named(state, form.to) == hop.to
  prove claimable == hop
  booked = book(edit state, id, holder, form, claimable, now) catch _ { return false }
  booked.claimed_hop() == hop
}

fn not_on_offer() -> error.Error {
  error.conflict("that hop isn't on offer", code: "not_on_offer")
}

fn release_hop(caller: SignedIn<Text>, request: Request, id: Str) -> Response {
  database.write(request, caller, (state, tx) => {
    release_as(edit state, id, tx.user_id, minute_of(tx.now))
  })
}

pub fn release_as(edit state: State, id: Str, operator: Str, now: Minute) -> Response {
  if find_held(state, id, operator).status is not :claimed(_) { fail refused(:not_claimed) }
  message = end_claim(edit state, id, now)
  reply(state, id, message)
}

// A job does this as each claimed meeting ends. Routes don't wait for it, in case it's late.
fn save_miss(edit state: State, id: Str, now: Minute) {
  if state.messages.get(id)?.has_missed_hop(now) == true { _ = end_claim(edit state, id, now) }
}

// Ends the message's claim, if it has one, and gives its place back. Returns the message.
fn end_claim(edit state: State, id: Str, now: Minute) -> Message {
  claim has_only_lost_claims(old state, state) and state.claim_of(id) is none

  var message = state.messages.get(id) else panic("a message is never removed")
  hop = message.claimed_hop() else return message
  message.end_claim(now)
  save(edit state, id, message, hop)
  message
}

// Saves a message that was claimed for this hop. It gives its place back, unless it's still claimed
// or has been passed at that meeting.
fn save(edit state: State, id: Str, message: Message, hop: Hop) {
  if not message.uses_meeting(hop.net, hop.meeting.starts) {
    state.places.remove((hop.net, hop.meeting.starts, id))
  }

  state.messages.put(id, message)
}

// Call this after changing a net or its roster. Claims end first, so that a miss keeps its times.
pub fn update_claims(edit state: State, net_id: Str, now: Minute) {
  claim has_only_freed_places(old state, state)
    and has_spared_claims_with_room(old state, state, now)
  claim every id: Text { has_updated_claim(old state, state, id, net_id, now) }

  end_broken_claims(edit state, net_id, now)
  move_ends(edit state, net_id, now)
}

// A claim on this net has either ended, or can still be made, perhaps with a new end.
spec fn has_updated_claim(
  before: State,
  after: State,
  id: Text,
  net_id: Text,
  now: Minute,
) -> Bool {
  if before.messages.row(id) is some(was) and was.status is :claimed(hop) and hop.net == net_id {
    message = after.messages.row(id) else return false
    :claimed(kept) = message.status else return has_ended_claim(was, message, hop, now)
    after.lists(kept)
      and after.fits_quota(kept)
      and (message == was
        or (message == was.with_end(kept.meeting.ends)
          and now < min(hop.meeting.ends, kept.meeting.ends)))
  } else {
    after.messages.row(id) == before.messages.row(id)
  }
}

// Call this after changing an operator's time away. It only looks at their own hops, since their
// nets may have far more claims than one change could read.
pub fn end_claims_during_absence(edit state: State, operator: Str, now: Minute) {
  claim has_only_lost_claims(old state, state)
    and has_only_ended_absent_claims(old state, state, now)
  claim every id: Text {
    if state.claim_of(id) is some(hop) and (hop.from == operator or hop.to == operator) {
      state.has_both(hop)
    }
  }

  claimed = state.messages.all_with_key(it => it.party, operator).keys()
  for done, id in claimed {
    invariant has_only_lost_claims(old state, state)
    invariant has_only_ended_absent_claims(old state, state, now)
    invariant every i in 0..done {
      if state.claim_of(claimed[i]) is some(hop) { state.has_both(hop) }
    }

    hop = state.messages.get(id)?.claimed_hop() else panic("the index only has claimed messages")
    if not routing.both_will_come(state, hop) { _ = end_claim(edit state, id, now) }
  }
}

// Gives each claim its meeting's new end, unless that or the old one has come.
fn move_ends(edit state: State, net_id: Str, now: Minute) {
  claim identical(state, State { ..old state, messages: state.messages })
  claim every id: Text { has_moved_end(old state, state, id, net_id, now) }

  net = state.nets.get(net_id) else panic("a net is never removed")
  claimed = state.messages.all_with_key(it => it.net, net_id).keys()
  for done, id in claimed {
    invariant every other: Text {
      if claimed[..done].has(other) {
        has_moved_end(old state, state, other, net_id, now)
      } else {
        state.messages.row(other) == (old state).messages.row(other)
      }
    }

    message = state.messages.get(id) else panic("a message is never removed")
    hop = message.claimed_hop() else panic("the index only has claimed messages")
    if message.has_missed_hop(now) or net.has_meeting(hop.meeting) { continue }
    meeting = net.unended_meeting(hop.meeting.starts, now) else continue
    state.messages.put(id, message.with_end(meeting.ends))
  }
}

spec fn has_moved_end(before: State, after: State, id: Text, net_id: Text, now: Minute) -> Bool {
  if before.messages.row(id) is some(was)
      and was.status is :claimed(hop)
      and hop.net == net_id
      and now < hop.meeting.ends
      and before.nets.row(net_id) is some(net)
      and not (any slot in net.slots { slot.gives(hop.meeting) })
      and net.unended_meeting(hop.meeting.starts, now) is some(meeting) {
    after.messages.row(id) == was.with_end(meeting.ends)
      and after.claim_of(id) == Hop { ..hop, meeting }
      and now < meeting.ends
      and any slot in net.slots { slot.gives(meeting) }
  } else {
    after.messages.row(id) == before.messages.row(id)
      and if before.claim_of(id) is some(hop)
          and hop.net == net_id
          and stays_listed(before, hop, now) {
            before.lists(hop)
          }
  }
}

// Ends the claims that can no longer be made, so that their messages are routed again. If a meeting
// is over its quota, the newest messages go.
fn end_broken_claims(edit state: State, net_id: Str, now: Minute) {
  claim has_only_lost_claims(old state, state)
    and has_spared_sound_claims(old state, state, net_id, now)
  claim has_spared_claims_with_room(old state, state, now)
  claim every id: Text {
    if state.claim_of(id) is some(hop) and hop.net == net_id {
      stays_listed(state, hop, now) and state.fits_quota(hop)
    }
  }

  standing = end_unlisted_claims(edit state, net_id, now)
  free_places(edit state, net_id, standing, now)
  end_repeat_claims(edit state, net_id, standing, now)
}

// Ends the claims whose meetings won't be held, or will lack either operator. Returns the rest,
// oldest message first.
fn end_unlisted_claims(edit state: State, net_id: Str, now: Minute) -> List<Standing> {
  claim has_only_lost_claims(old state, state)
    and has_spared_sound_claims(old state, state, net_id, now)
  claim has_spared_listed_claims(old state, state, now)
  claim every kept in result { kept.describes(state, net_id) }
  claim every id: Text {
    if state.claim_of(id) is some(hop) and hop.net == net_id {
      stays_listed(state, hop, now) and any kept in result { kept.id == id }
    }
  }

  net = state.nets.get(net_id) else panic("a net is never removed")
  claimed = state.messages.all_with_key(it => it.net, net_id).keys()
  var standing = List<Standing>()
  for done, id in claimed {
    invariant has_only_lost_claims(old state, state)
    invariant has_spared_sound_claims(old state, state, net_id, now)
    invariant has_spared_listed_claims(old state, state, now)
    invariant every kept in standing { kept.describes(old state, net_id) }
    invariant every i in 0..done {
      if state.claim_of(claimed[i]) is some(hop) {
        stays_listed(state, hop, now) and any kept in standing { kept.id == claimed[i] }
      }
    }

    message = state.messages.get(id) else panic("a message is never removed")
    hop = message.claimed_hop() else panic("the index only has claimed messages")
    if still_meets(net, hop.meeting, now)
        and not net.is_cancelled(hop.meeting.starts)
        and routing.both_will_come(state, hop) {
      keeps_place = message.was_passed_at(net_id, hop.meeting.starts)
      standing.push(Standing { id, meeting: hop.meeting, keeps_place })
    } else {
      _ = end_claim(edit state, id, now)
    }
  }

  prove every id: Text {
    if state.claim_of(id) is some(hop) and hop.net == net_id {
      claimed.has(id) and stays_listed(state, hop, now) and any kept in standing { kept.id == id }
    }
  }

  standing
}

// Returns true if the meeting is on the schedule, or `move_ends` will give its claims a new end.
fn still_meets(net: Net, meeting: Meeting, now: Minute) -> Bool {
  claim result == stays_scheduled(net, meeting, now)

  net.has_meeting(meeting)
    or (now < meeting.ends and net.unended_meeting(meeting.starts, now) is not none)
}

// Ends the claims that would free a place at a meeting that's over its quota, until it fits.
fn free_places(edit state: State, net_id: Str, standing: [Standing], now: Minute) {
  proved require every kept in standing { kept.describes(state, net_id) }
  claim has_only_lost_claims(old state, state)
    and has_spared_sound_claims(old state, state, net_id, now)
  claim has_spared_claims_with_room(old state, state, now)
  claim every kept in standing {
    kept.describes(state, net_id)
      and if state.claim_of(kept.id) is some(hop) { state.fits_quota(hop) or kept.keeps_place }
  }

  net = state.nets.get(net_id) else panic("a net is never removed")
  for done, Standing { id, meeting, keeps_place } in reverse standing {
    invariant has_only_lost_claims(old state, state)
    invariant has_spared_sound_claims(old state, state, net_id, now)
    invariant every starts: Minute {
      state.places.count_in(:under((net_id, starts)))
        >= min((old state).places.count_in(:under((net_id, starts))), net.quota)
    }

    invariant every other: Text {
      if (old state).claim_of(other) is some(hop) and state.claim_of(other) is none {
        hop.net == net_id
          and state.places.row((net_id, hop.meeting.starts, other)) is none
          and (old state).places.count_in(:under((net_id, hop.meeting.starts))) > net.quota
      }
    }

    invariant every i in done..standing.size {
      if state.claim_of(standing[i].id) is some(hop) {
        state.fits_quota(hop) or standing[i].keeps_place
      }
    }

    if not keeps_place and routing.places_taken(state, net_id, meeting) > net.quota {
      spec earlier = state
      _ = end_claim(edit state, id, now)

      // Without this, the next step takes a long search.
      prove identical(state.places, earlier.places)
        or state.places.differs_only_at(earlier.places, (net_id, meeting.starts, id))
      prove every starts: Minute {
        state.places.count_in(:under((net_id, starts)))
          >= earlier.places.count_in(:under((net_id, starts)))
            - if starts == meeting.starts { 1 } else { 0 }
      }
    }
  }
}

// Ends the claims that are left at a meeting whose handovers alone are over its quota.
fn end_repeat_claims(edit state: State, net_id: Str, standing: [Standing], now: Minute) {
  proved require every kept in standing { kept.describes(state, net_id) }
  claim has_only_lost_claims(old state, state)
    and has_spared_sound_claims(old state, state, net_id, now)
  claim has_spared_claims_with_room(old state, state, now)
    and identical(state.places, old state.places)
  claim every kept in standing {
    if kept.keeps_place and state.claim_of(kept.id) is some(hop) { state.fits_quota(hop) }
  }

  net = state.nets.get(net_id) else panic("a net is never removed")
  for Standing { id, meeting, keeps_place } in standing {
    invariant has_spared_sound_claims(old state, state, net_id, now)
    invariant identical(state.places, old state.places)

    if keeps_place and routing.places_taken(state, net_id, meeting) > net.quota {
      _ = end_claim(edit state, id, now)
    }
  }
}

// A claim that only the quota can end. If its message has already been passed at that meeting, it
// keeps its place, so ending the claim makes no room.
data Standing { id: Text, meeting: Meeting, keeps_place: Bool }

spec fn Standing.describes(self, state: State, net_id: Text) -> Bool {
  if state.messages.row(@id) is some(message) and message.status is :claimed(hop) {
    (hop.net, hop.meeting) == (net_id, @meeting)
      and @keeps_place == message.was_passed_at(net_id, @meeting.starts)
  }
}

// The hop is listed, or will be once it has its meeting's new end.
spec fn stays_listed(state: State, hop: Hop, now: Minute) -> Bool {
  state.nets.row(hop.net) is some(net)
    and stays_scheduled(net, hop.meeting, now)
    and not net.cancelled.has(hop.meeting.starts)
    and state.has_both(hop)
}

spec fn stays_scheduled(net: Net, meeting: Meeting, now: Minute) -> Bool {
  (any slot in net.slots { slot.gives(meeting) })
    or (now < meeting.ends and any other: Meeting {
      (any slot in net.slots { slot.gives(other) })
        and other.starts == meeting.starts
        and now < other.ends
    })
}

spec fn has_spared_listed_claims(before: State, after: State, now: Minute) -> Bool {
  every id: Text {
    if before.claim_of(id) is some(hop) and stays_listed(before, hop, now) {
      after.claim_of(id) == hop
    }
  }
}

// A claim that's still listed has only ended if others fill its meeting.
spec fn has_spared_claims_with_room(before: State, after: State, now: Minute) -> Bool {
  every id: Text {
    if before.claim_of(id) is some(hop)
        and after.claim_of(id) is none
        and stays_listed(before, hop, now) {
      own = if after.places.row((hop.net, hop.meeting.starts, id)) is none { 0 } else { 1 }
      after.nets.row(hop.net) is some(net)
        and after.places.count_in(:under((hop.net, hop.meeting.starts))) - own >= net.quota
    }
  }
}

// Nothing has changed, except that some claims have ended and given back their places.
spec fn has_only_lost_claims(before: State, after: State) -> Bool {
  has_only_freed_places(before, after) and every id: Text {
    after.claim_of(id) is none or after.claim_of(id) == before.claim_of(id)
  }
}

// Only messages have changed, and given back the places that they no longer use.
spec fn has_only_freed_places(before: State, after: State) -> Bool {
  identical(after, State { ..before, messages: after.messages, places: after.places })
    and (every net: Text {
      every starts: Minute {
        every id: Text {
          after.places.row((net, starts, id))
            == if before.messages.row(id)?.uses_meeting(net, starts) == true
                and after.messages.row(id)?.uses_meeting(net, starts) != true {
                  none
                } else {
                  before.places.row((net, starts, id))
                }
        }
      }
    })
    and every net: Text {
      every starts: Minute {
        after.places.count_in(:under((net, starts)))
          <= before.places.count_in(:under((net, starts)))
      }
    }
}

// A message has only changed if its claim on this net couldn't be made.
spec fn has_spared_sound_claims(before: State, after: State, net_id: Text, now: Minute) -> Bool {
  every id: Text {
    after.messages.row(id) == before.messages.row(id)
      or (before.messages.row(id) is some(was)
        and was.status is :claimed(hop)
        and hop.net == net_id
        and not (stays_listed(before, hop, now) and before.fits_quota(hop))
        and after.messages.row(id) is some(message)
        and has_ended_claim(was, message, hop, now))
  }
}

// The same, for a claim on any net that one of its operators won't be there for.
spec fn has_only_ended_absent_claims(before: State, after: State, now: Minute) -> Bool {
  every id: Text {
    after.messages.row(id) == before.messages.row(id)
      or (before.messages.row(id) is some(was)
        and was.status is :claimed(hop)
        and not before.has_both(hop)
        and after.messages.row(id) is some(message)
        and has_ended_claim(was, message, hop, now))
  }
}

// It's a miss if the meeting had ended, or the claim had had a wrong count.
spec fn has_ended_claim(was: Message, message: Message, hop: Hop, now: Minute) -> Bool {
  message.status is :waiting
    and message.differs_only_in_claims(was)
    and message.misses
      == if hop.meeting.ends <= now or was.wrong_counts > 0 {
        was.misses + [Miss { hop, wrong_counts: was.wrong_counts }]
      } else {
        was.misses
      }
}

// ## Receiving and delivering

// Lists the messages whose claimed hop is to the caller.
fn list_incoming(caller: SignedIn<Text>, request: Request, paging: Paging) -> Page<Summary> {
  now = minute_of(Clock.now())
  database.read(request, state => {
    incoming = state.messages.all_with_key(it => it.receiver, caller.id)
    page = incoming.page(paging.from, paging.limit, (id, message) => {
      if message.has_missed_hop(now) { none } else { views.summary(state, id, message) }
    })

    Page { items: page.items, next: page.next }
  })
}

data ConfirmForm is Json { word_count: Size }

// The body of any other refusal, with one more field.
data Mismatch is Json {
  error: Text = "word_count_mismatch",
  message: Text = "the word count is wrong",
  tries_left: Int,
}

// The store discards a change that's answered with a 4xx. So a wrong count is saved, and kept for
// repeats, with this status, and only then turned into a refusal.
const try_used = 202

fn confirm(caller: SignedIn<Text>, request: Request, id: Str, form: ConfirmForm) -> Response {
  claim before Message.confirm(_, _, word_count, _) { word_count == form.word_count }

  response = database.write(request, caller, (state, tx) => {
    confirm_as(edit state, id, tx.user_id, form.word_count, tx.now)
  })

  if response.status != try_used { return response }
  http.json(409, response.bytes()?.utf8() else panic("a Mismatch is JSON"))
}

pub fn confirm_as(
  edit state: State,
  id: Str,
  operator: Str,
  word_count: Int,
  now: Moment,
) -> Response {
  // A count is only answered by using a try, in a change that's saved.
  claim if (old state).messages.row(id) is some(was) and was.awaits(operator, now) {
    succeeds
      and 200 <= result.status < 300
      and state.messages.row(id) is some(message)
      and (message.status is :waiting or message.wrong_counts == was.wrong_counts + 1)
      and message.all_wrong_counts() - was.all_wrong_counts()
        == if was.accepts(operator, word_count, now) { 0 } else { 1 }
  } else {
    fails
  }

  var message = find(state, id, operator)
  hop = message.claimed_hop() else fail refused(:not_claimed)
  confirmation = message.confirm(operator, word_count, now) catch refusal { fail refused(refusal) }
  save(edit state, id, message, hop)
  match confirmation {
    :passed => reply(state, id, message)
    :wrong_count(tries_left) => http.json_of(try_used, Mismatch { tries_left })
  }
}

fn deliver(caller: SignedIn<Text>, request: Request, id: Str) -> Response {
  database.write(request, caller, (state, tx) => deliver_as(edit state, id, tx.user_id, tx.now))
}

pub fn deliver_as(edit state: State, id: Str, operator: Str, now: Moment) -> Response {
  save_miss(edit state, id, minute_of(now))
  var message = find_held(state, id, operator)
  if not profiles.covers(state, operator, message.town) {
    fail error.conflict("you don't deliver to this town", code: "not_your_town")
  }

  message.deliver(operator, now) catch refusal { fail refused(refusal) }
  state.messages.put(id, message)
  reply(state, id, message)
}
