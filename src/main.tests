// Tests of the whole server. They find each route by themselves, including any that's added.
import server/access_test { Customer }
import server/request_search
import server/scenarios
import ./scenes {
  add_net, claim_offer, confirm_count, cover, joined, logged_in, message_form, net_form,
  with_server,
}

with scenarios

// A customer is two operators who share a net, which is on the air, and some messages between them.
fn set_up_customer(name: Str) -> Customer {
  (sender, receiver, spare) = (joined("W1{name}"), joined("W2{name}"), logged_in("W1{name}"))
  net = add_net([sender, receiver], net_form("Valley", ["monday 09:00"]))
  _ = sender.put("/nets/{net}", net_form("Valley", ["monday 09:00", "monday 10:00"], quota: 5))
  cover(receiver, ["{name} town"])
  ids = List.filled_by(4, _ => {
    sender.post("/messages", message_form("{name} town", "HELLO {name}")).text_at("id")
  })

  for id in ids { _ = claim_offer(sender, id) }

  _ = sender.delete("/messages/{ids[0]}/claim")
  for id in ids[1..3] { _ = confirm_count(receiver, id, 2) }

  _ = receiver.post("/messages/{ids[1]}/deliver", "")

  cover(sender, ["{name} home"])
  _ = claim_offer(receiver, receiver.post("/messages", message_form("{name} home")).text_at("id"))
  Customer {
    people: [sender, receiver],
    leavers: [(spare, spare.new_request("POST", "/logout", ""))],
  }
}

test "each route keeps strangers apart" {
  set_time_limit(5m)
  access_test.run(with_server, set_up_customer, [
    // Nets and their rosters are public, and anyone may attend one.
    :shared("GET /nets"),
    :shared("GET /nets/:id"),
    :shared("GET /nets/:id/operators"),
    :shared("/me/nets/:id"),
  ])
}

// This fails if a generated request breaks a rule in state.stet, causes a panic or gets a 500.
test "no sequence of requests breaks a rule" (seed: request_search.Seed) {
  request_search.run(with_server, seed, set_up_customer)
}
