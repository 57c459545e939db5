import tasks
import server/scenarios { wait }
import ./scenes { Board, claim_form, claim_offer, cover, message_form, with_server }

with scenarios

// ## Offers and claims

test "a holder is told what to do with each message" {
  with_server(() => {
    board = Board()
    cover(board.ann, ["Dover"])
    _ = claim_offer(board.ann, board.send_to_salem())
    for town in ["Salem", "Dover", "Nowhere"] {
      _ = board.ann.post("/messages", message_form(town))
    }

    offers = board.ann.get("/offers")
    for i, action in ["pass", "claim_hop", "deliver", "wait_for_route"] {
      expect offers.text_at("items.{i}.action") == action
    }

    expect offers.text_at("items.0.claimed_hop.to") == "W1BOB"
    expect offers.text_at("items.1.offered_hop.net") == board.valley
    expect board.bob.get("/offers").int_at("items.size") == 0
  })
}

test "only the holder can claim, only once, and only the hop that's on offer" {
  with_server(() => {
    board = Board()
    path = "/messages/{board.send_to_salem()}/claim"
    offered = claim_form(board.valley, "2027-03-01T18:00:00Z", "w1bob")
    for other in [
      claim_form(board.coast, "2027-03-01T18:00:00Z", "W1BOB"),
      claim_form(board.valley, "2027-03-08T18:00:00Z", "W1BOB"),
      claim_form(board.valley, "2027-03-01T18:00:00Z", "W1CAL"),
    ] {
      expect board.ann.post(path, other).text_at("error") == "not_on_offer"
    }

    expect board.bob.post(path, offered).status() == 404
    expect board.ann.post(path, offered).text_at("status") == "claimed"
    expect board.ann.post(path, offered).text_at("error") == "already_claimed"
    expect board.bob.delete(path).text_at("error") == "not_holder"
  })
}

test "an offer can't be claimed once its meeting has ended" {
  with_server(() => {
    board = Board()
    id = board.send_to_salem()
    wait(9h + 30m)
    late = claim_form(board.valley, "2027-03-01T18:00:00Z", "W1BOB")
    expect board.ann.post("/messages/{id}/claim", late).text_at("error") == "not_on_offer"
    expect claim_offer(board.ann, id).text_at("claimed_hop.net_name") == "Coast"
  })
}

test "a full meeting sends other messages another way, until a place is given back" {
  with_server(() => {
    board = Board(valley_quota: 1)
    (first, second) = (board.send_to_salem(), board.send_to_salem())
    _ = claim_offer(board.ann, first)
    expect board.ann.get("/messages/{first}").text_at("route.arrives") == "2027-03-01T20:30:00Z"
    expect board.ann.get("/messages/{second}").text_at("route.hops.0.net_name") == "Coast"

    expect board.ann.delete("/messages/{first}/claim").text_at("status") == "waiting"
    expect board.ann.delete("/messages/{first}/claim").text_at("error") == "not_claimed"
    expect board.ann.get("/messages/{second}").text_at("route.hops.0.net_name") == "Valley"
  })
}

test "when three claims race for two places, two get them" {
  with_server(() => {
    board = Board(valley_quota: 2)
    ids = List.filled_by(3, _ => board.send_to_salem())
    form = claim_form(board.valley, "2027-03-01T18:00:00Z", "W1BOB")
    statuses = simulate(only: [], () => {
      tasks.map_index(3, i => board.ann.post("/messages/{ids[i]}/claim", form).status())
    })

    expect statuses.sorted() == [200, 200, 409]
  })
}
