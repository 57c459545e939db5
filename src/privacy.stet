// Proves rule 7 of NOTES.md for the replies that are about a message: they're the same whatever its
// addressee, text and word count are, unless the caller has held it. Nothing calls this code.
import error
import server/http { Response }
import ./custody { Message }
import ./messages
import ./relay { ClaimForm }
import ./schedule { Minute, minute_of }
import ./state { State }
import ./traffic
import ./views

// Every route that takes a message's id. Add a case for each new one.
pub type Ask = show | claim_hop(ClaimForm) | release | confirm(word_count: Int) | deliver

type Outcome = shown(views.Detail) | replied(Response) | refused(error.Error)

fn outcome_of(edit state: State, id: Str, caller: Str, ask: Ask, now: Moment) -> Outcome {
  minute = minute_of(now)
  {
    match ask {
      :show => :shown(messages.detail_for(state, id, caller, minute))
      :claim_hop(form) => {
        claimable = relay.claimable_hop(state, id, caller, form.to, minute)
        :replied(relay.claim_as(edit state, id, caller, form, claimable, minute))
      }
      :release => :replied(relay.release_as(edit state, id, caller, minute))
      :confirm(word_count) => :replied(relay.confirm_as(edit state, id, caller, word_count, now))
      :deliver => :replied(relay.deliver_as(edit state, id, caller, now))
    }
  } catch refusal {
    :refused(refusal)
  }
}

// The one exception is a receiver who confirms the right count, and so becomes the holder.
pub fn words_change_no_reply(
  edit state: State,
  id: Str,
  other: Message,
  caller: Str,
  ask: Ask,
  now: Moment,
) -> ProofOnly<Bool> fails nothing {
  claim result

  message = state.messages.get(id) else return proof_only(true)
  if message.has_been_held_by(caller) { return proof_only(true) }

  var other_state = copy state

  // allow(lost-edit): this copy is only compared.
  other_state.messages.put(id, other)
  outcome = outcome_of(edit state, id, caller, ask, now)
  other_outcome = outcome_of(edit other_state, id, caller, ask, now)
  proof_only(
    not message.looks_like(other)
      or (ask is :confirm(count)
        and (message.accepts(caller, count, now) or other.accepts(caller, count, now)))
      or identical(outcome, other_outcome)
  )
}

// A summary is all that most lists show of a message, as GET /incoming does to its receiver.
pub fn words_change_no_summary(
  state: State,
  id: Str,
  message: Message,
  other: Message,
) -> ProofOnly<Bool> fails nothing {
  claim result

  is_same = views.summary(state, id, message) == views.summary(state, id, other)
  proof_only(is_same or not message.looks_like(other))
}

// A traffic list has word counts too, but only for a reader who has held the message.
pub fn words_change_no_traffic(
  state: State,
  id: Str,
  message: Message,
  other: Message,
  net: Str,
  starts: Minute,
  reader: Str,
) -> ProofOnly<Bool> fails nothing {
  claim result

  if message.has_been_held_by(reader) { return proof_only(true) }
  is_same = traffic.item_for(state, id, message, net, starts, reader)
    == traffic.item_for(state, id, other, net, starts, reader)
  proof_only(is_same or not message.looks_like(other))
}
