// Tells a holder what to do next with each of their messages.
import format { Flat }
import json { Json }
import server/http { Request, SignedIn }
import server/verbs { Verbs }
import ./custody { Message }
import ./itinerary
import ./paging { Page, Paging }
import ./profiles
import ./routing { Reach, Route }
import ./schedule { Minute, minute_of }
import ./searches
import ./state { State, database }
import ./views { HopView, Summary }

pub fn add_routes(edit router: http.Router<Text>) {
  router.with(searches.may_search, group => group.read("GET /offers", list_offers))
}

// What the holder should do next with a message.
pub type Action = claim_hop | pass | no_route_onward | deliver | wait_for_route | out_of_hops

pub data Offer { summary: Flat<Summary>, action: Action, offered_hop: HopView? = none }
pub Offer is Json { writes_null = true }

// Lists every message that the caller holds, oldest first.
fn list_offers(caller: SignedIn<Text>, request: Request, paging: Paging) -> Page<Offer> {
  claim before offers_for(_, holder, _, minute) {
    holder == caller.id and any Clock.now() returned time { minute == minute_of(time) }
  }

  claim if succeeds { offers_for returned result }

  now = minute_of(Clock.now())
  searches.in_turn(() => database.read(request, state => offers_for(state, caller.id, paging, now)))
}

fn offers_for(state: State, holder: Str, paging: Paging, now: Minute) -> Page<Offer> {
  claim every item in result.items { item.is_for(state, holder, now) }

  held = state.messages.all_with_key(it => it.holder, holder)
  page = held.page(paging.from, paging.limit, (id, message) => (id, message))
  reach = Reach(state, holder, now)
  var others = List<Reach>(), items = List<Offer>()
  for (id, saved) in page.items {
    invariant routing.are_exact(state, others)
    invariant every item in items { item.is_for(state, holder, now) }

    message = saved.as_of(now)
    town_key = profiles.town_key(message.town)
    items.push(match message.claimed_hop() {
      some(hop) => {
        has_route = reach.has_route_from(state, hop.to, town_key, edit others)
        claimed_offer(state, id, message, has_route)
      }
      none => {
        route =
          itinerary.unclaimed_route(state, message, now, () => reach.route_to(state, town_key))
        offer(state, id, message, route)
      }
    })
  }

  Page { items, next: page.next }
}

// It's about a message that the operator holds, and follows the route that it's shown with.
spec fn Offer.is_for(self, state: State, holder: Text, now: Minute) -> Bool {
  id = @summary.value.id
  message = state.messages.row(id)?.as_of(now) else return false
  town_key = profiles.town_key(message.town)
  message.holder() == holder and match message.claimed_hop() {
    some(hop) => self == claimed_offer(state, id, message, @action is :pass)
      and routing.is_told_by_a_search(state, hop.to, town_key, @action is :pass)
    none => self == offer(state, id, message, itinerary.route_on_offer(state, message, now))
  }
}

fn claimed_offer(state: State, id: Str, message: Message, has_route: Bool) -> Offer {
  claim result.summary.value == views.summary(state, id, message) and result.offered_hop is none
  claim result.action == if has_route { Action.pass } else { Action.no_route_onward }

  summary = Flat(views.summary(state, id, message))
  Offer { summary, action: if has_route { :pass } else { :no_route_onward } }
}

// This is for a message that isn't claimed, and its remaining route.
pub fn offer(state: State, id: Str, message: Message, route: Route?) -> Offer {
  proved require if route?.hops.first() is not none { message.hops_tried() < 1_000 }
  claim result.summary.value == views.summary(state, id, message)
  claim (result.action is :claim_hop) == (result.offered_hop is not none)
  claim match result.action {
    :pass | :no_route_onward => false
    :wait_for_route => message.hops_tried() < 1_000 and route is none
    :deliver => route?.hops.size == 0
    :out_of_hops => message.hops_tried() >= 1_000 and route?.hops.size != 0
    :claim_hop => message.hops_tried() < 1_000
      and route?.hops.first() is some(hop)
      and result.offered_hop is some(shown)
      and shown.shows(state, hop)
  }

  summary = Flat(views.summary(state, id, message))
  found = route else return Offer {
    summary,
    action: if message.is_out_of_hops() { :out_of_hops } else { :wait_for_route },
  }

  hop = found.hops.first() else return Offer { summary, action: :deliver }
  Offer { summary, action: :claim_hop, offered_hop: views.hop_view(state, hop) }
}
