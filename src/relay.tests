import tasks
import server/scenarios { kill, start, wait }
import ./boards { on_air_with_stand_ins, triangle }
import ./dates { march }
import ./scenes {
  claim_form, claim_offer, confirm_count, cover, deliver_message, net_form, release_claim,
  with_server,
}

with scenarios

// ## Claims

test "only the holder can claim, only once, and only the hop that's on offer" {
  with_server(() => {
    board = triangle()
    path = "/messages/{board.send("Salem")}/claim"
    offered = claim_form(board.valley, "2027-03-01T18:00:00Z", "w1bob")
    for other in [
      claim_form(board.id_of_net("Coast"), "2027-03-01T18:00:00Z", "W1BOB"),
      claim_form(board.valley, "2027-03-08T18:00:00Z", "W1BOB"),
      claim_form(board.valley, "2027-03-01T18:00:00Z", "W1CAL"),
    ] {
      expect board.ann.post(path, other).text_at("error") == "not_on_offer"
    }

    expect board.bob.post(path, offered).status() == 404
    expect board.ann.post(path, offered).text_at("status") == "claimed"
    expect board.ann.post(path, offered).text_at("error") == "already_claimed"
    expect board.bob.delete(path).text_at("error") == "not_holder"
  })
}

test "a holder may name another receiver who delivers to the town, but nobody slower" {
  with_server(() => {
    (board, id) = on_air_with_stand_ins()
    for to in ["W1DEE", "W1ANN", "W1EVE", "W1ZED", "", "W".repeat(60_000)] {
      expect board.claim_valley(id, to).text_at("error") == "not_on_offer"
    }

    for to in ["W1BOB", "w1cal"] {
      expect board.claim_valley(id, to).text_at("claimed_hop.to") == to.upper_ascii()
      expect board.arrival(id) == "2027-03-01T18:30:00Z"
      expect release_claim(board.ann, id).status() == 200
      expect board.ann.get("/offers").text_at("items.0.offered_hop.to") == "W1BOB"
    }
  })
}

test "a holder may name another receiver whose onward route is just as soon" {
  with_server(() => {
    (board, _) = on_air_with_stand_ins()
    id = board.send("Troy")
    expect board.claim_valley(id, "W1BOB").text_at("error") == "not_on_offer"
    for to in ["W1CAL", "W1DEE"] {
      expect board.claim_valley(id, to).status() == 200
      message = board.message(id)
      expect message.text_at("route.hops.1.from") == to
      expect message.text_at("route.hops.1.net") == board.id_of_net("Coast")
      expect message.text_at("route.deliverer") == "W1EVE"
      expect message.text_at("route.arrives") == "2027-03-02T19:30:00Z"
      expect release_claim(board.ann, id).status() == 200
    }
  })
}

test "a holder can't name themselves or another meeting, even if that's just as soon" {
  with_server(() => {
    (board, _) = on_air_with_stand_ins()
    id = board.send("Troy")
    form = net_form("Valley", ["monday 18:00", "monday 20:00"])
    expect board.ann.put("/nets/{board.valley}", form).status() == 200
    expect board.claim_valley(id, "W1ANN").text_at("error") == "not_on_offer"
    for to in ["W1CAL", "W1DEE"] {
      expect board.claim_valley(id, to, march(1, "20:00")).text_at("error") == "not_on_offer"
    }

    // Bob can now pass it to Cal at 20:00, in time for Coast.
    expect board.claim_valley(id, "W1BOB").status() == 200
    expect board.arrival(id) == "2027-03-02T19:30:00Z"
  })
}

test "an offer can't be claimed once its meeting has ended" {
  with_server(() => {
    board = triangle()
    id = board.send("Salem")
    wait(9h + 30m)
    expect board.claim_valley(id, "W1BOB").text_at("error") == "not_on_offer"
    expect claim_offer(board.ann, id).text_at("claimed_hop.net_name") == "Coast"
  })
}

test "a full meeting sends other messages another way, until a place is given back" {
  with_server(() => {
    board = triangle(valley_quota: 1)
    (first, second) = (board.send("Salem"), board.send("Salem"))
    _ = claim_offer(board.ann, first)
    expect board.arrival(first) == "2027-03-01T20:30:00Z"
    expect board.message(second).text_at("route.hops.0.net_name") == "Coast"

    expect release_claim(board.ann, first).text_at("status") == "waiting"
    expect release_claim(board.ann, first).text_at("error") == "not_claimed"
    expect board.message(second).text_at("route.hops.0.net_name") == "Valley"
  })
}

test "when three claims race for two places, two get them" {
  with_server(() => {
    board = triangle(valley_quota: 2)
    ids = List.filled_by(3, _ => board.send("Salem"))
    statuses = simulate(only: [], () => {
      tasks.map_index(3, i => board.claim_valley(ids[i], "W1BOB").status())
    })

    expect statuses.sorted() == [200, 200, 409]
  })
}

// ## Receiving and delivering

test "a message is carried to its town, and its sender sees the chain of custody" {
  with_server(() => {
    board = triangle()
    id = board.send("Salem")
    _ = claim_offer(board.ann, id)
    wait(9h + 5m)
    expect confirm_count(board.bob, id).text_at("holder") == "W1BOB"
    expect board.ann.get("/offers").int_at("items.size") == 0
    expect board.bob.get("/incoming").int_at("items.size") == 0
    expect deliver_message(board.bob, id).text_at("error") == "not_your_town"

    _ = claim_offer(board.bob, id)
    wait(2h)
    expect confirm_count(board.cal, id).text_at("holder") == "W1CAL"
    expect deliver_message(board.ann, id).text_at("error") == "not_holder"
    expect deliver_message(board.cal, id).text_at("status") == "delivered"
    expect deliver_message(board.cal, id).text_at("error") == "not_holder"

    kill()
    start([])
    message = board.message(id)
    expect message.json_at("holder") == "null" and message.json_at("route") == "null"
    links = List.filled_by(message.int_at("custody.size"), i => {
      message.text_at("custody.{i}.event") + " " + message.text_at("custody.{i}.operator")
    })

    expect links == ["sent W1ANN", "received W1BOB", "received W1CAL", "delivered W1CAL"]
    expect message.text_at("custody.1.at").starts_with("2027-03-01T18:05")
    expect message.text_at("custody.2.hop.net_name") == "Hill"
    expect message.int_at("custody.2.word_count") == 4
  })
}

test "a receiver is shown no words until they've confirmed the right count, on the air" {
  with_server(() => {
    board = triangle()
    id = board.send("Salem")
    _ = claim_offer(board.ann, id)
    incoming = board.bob.get("/incoming")
    expect incoming.text_at("items.0.id") == id
    expect not incoming.contains("SUNDAY") and not incoming.contains("word_count")
    expect board.bob.get("/messages/{id}").status() == 404
    expect confirm_count(board.bob, id).text_at("error") == "not_on_air"

    wait(9h)
    expect confirm_count(board.bob, id, 5).text_at("error") == "word_count_mismatch"
    expect confirm_count(board.bob, id, -4).status() == 400
    expect confirm_count(board.ann, id).text_at("error") == "not_receiver"
    expect confirm_count(board.cal, id).status() == 404
    expect board.message(id).text_at("holder") == "W1ANN"

    expect confirm_count(board.bob, id).status() == 200
    expect board.bob.get("/messages/{id}").text_at("text") == "HOME SUNDAY X LOVE"
  })
}

test "a message that's been passed keeps its place, even if it's claimed there again and released" {
  with_server(() => {
    board = triangle(valley_quota: 2)
    id = board.send("Salem")
    _ = claim_offer(board.ann, id)
    wait(9h)
    _ = confirm_count(board.bob, id)

    cover(board.ann, ["Salem"])
    expect claim_offer(board.bob, id).text_at("claimed_hop.net_name") == "Valley"
    expect release_claim(board.bob, id).status() == 200

    cover(board.ann, [])
    expect claim_offer(board.ann, board.send("Salem")).text_at("claimed_hop.net_name") == "Valley"
    expect claim_offer(board.ann, board.send("Salem")).text_at("claimed_hop.net_name") == "Coast"
  })
}

test "when two confirmations race with a release, just one of them works" {
  with_server(() => {
    board = triangle()
    id = board.send("Salem")
    _ = claim_offer(board.ann, id)
    wait(9h)
    statuses = simulate(only: [], () => tasks.map_index(3, i => {
      if i == 0 {
        release_claim(board.ann, id).status()
      } else {
        confirm_count(board.bob, id).status()
      }
    }))

    expect statuses.count(status => status == 200) == 1
    holders = [board.ann, board.bob].map(client => client.get("/offers").int_at("items.size"))
    expect holders == if statuses[0] == 200 { [1, 0] } else { [0, 1] }
  })
}

test "whatever fails, an acknowledged handover is kept, and a retry doesn't repeat it" {
  with_server(() => {
    board = triangle()
    id = board.send("Salem")
    _ = claim_offer(board.ann, id)
    wait(9h)
    bob = board.bob.with_header("idempotency-key", "copied")
    first = simulate(() => confirm_count(bob, id))
    if first.end is :status(200) { expect board.message(id).text_at("holder") == "W1BOB" }

    holders = [board.ann, board.bob].map(client => client.get("/offers").int_at("items.size"))
    expect holders.sum() == 1
    expect confirm_count(bob, id).status() == 200
    expect board.message(id).int_at("custody.size") == 2
  })
}
