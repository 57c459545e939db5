// Tests of the whole server. They find each route by themselves, including any that's added.
import server/access_test { Customer }
import server/request_search
import server/scenarios
import ./scenes { add_net, cover, joined, logged_in, message_form, net_form, with_server }

with scenarios

fn set_up_customer(name: Str) -> Customer {
  (owner, spare) = (joined("W1{name}"), logged_in("W1{name}"))
  _ = add_net([owner], net_form("Valley", ["monday 09:00"], quota: 2))
  cover(owner, ["{name} town"])
  _ = owner.post("/messages", message_form("{name} town", "HELLO {name}"))
  Customer { people: [owner], leavers: [(spare, spare.new_request("POST", "/logout", ""))] }
}

test "each route keeps strangers apart" {
  set_time_limit(5m)
  access_test.run(with_server, set_up_customer, [
    // Nets and their rosters are public, and anyone may attend one.
    :shared("GET /nets"),
    :shared("GET /nets/:id"),
    :shared("GET /nets/:id/operators"),
    :shared("/me/nets/:id"),
  ])
}

// This fails if a generated request breaks a rule in state.stet, causes a panic or gets a 500.
test "no sequence of requests breaks a rule" (seed: request_search.Seed) {
  request_search.run(with_server, seed, set_up_customer)
}
