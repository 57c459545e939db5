// Proves rule 9 of NOTES.md: a holder who's told to claim a hop, and names it, gets it if the board
// hasn't changed. Nothing calls this code.
part of relay

pub fn an_offer_can_be_claimed(
  edit state: State,
  id: Str,
  holder: Str,
  form: ClaimForm,
  now: Minute,
) -> Bool fails nothing {
  claim result

  message = state.messages.get(id) else return true
  if message.status is :claimed(_) { return true }
  route = itinerary.remaining_route(state, message, now)
  if offers.offer(state, id, message, route).action is not :claim_hop { return true }
  hop = route?.hops.first() else return false
  if message.holder() != holder or not form.names(state, hop) { return true }
  claimable = claimable_hop(state, id, holder, form.to, now)
  prove operators.named(state, form.to) == hop.to
  prove claimable == hop
  booked = book(edit state, id, holder, form, claimable, now) catch _ { return false }
  booked.claimed_hop() == hop
}
