// What becomes of claims when their net or its roster is edited.
import tasks
import server/scenarios { move_clock, wait }
import ./boards { Board, claimed_for_bob, on_air_with_stand_ins, triangle }
import ./scenes { claim_offer, confirm_count, cover, net_form, with_server }

with scenarios

test "a claim outlasts an edit of its net, unless its meeting is moved" {
  with_server(() => {
    board = triangle()
    id = board.send("Salem")
    _ = claim_offer(board.ann, id)
    path = "/nets/{board.valley}"
    expect board.bob.put(path, net_form("Mine", [])).text_at("error") == "not_manager"
    expect board.ann.put(path, net_form("Vale", ["monday 17:30", "monday 18:00"])).status() == 200
    expect board.message(id).text_at("claimed_hop.net_name") == "Vale"

    _ = board.ann.put(path, net_form("Vale", ["monday 18:05"], minutes: 15))
    expect board.is_waiting(id)
    expect claim_offer(board.ann, id).text_at("claimed_hop.ends") == "2027-03-01T18:20:00Z"

    wait(9h + 10m)
    _ = board.ann.put(path, net_form("Vale", []))
    expect board.message(id).text_at("route.hops.0.net_name") == "Coast"
  })
}

// Bob has given one wrong count, and at 18:25 the meeting was made 45 minutes long. It's now 18:40.
fn running_late() -> (Board, Text) {
  (board, id) = claimed_for_bob()
  _ = confirm_count(board.bob, id, 3)
  wait(20m)
  _ = board.edit_valley(minutes: 45)
  wait(15m)
  (board, id)
}

test "a claim takes a longer meeting's end, and keeps its place and its wrong counts" {
  with_server(() => {
    (board, id) = running_late()
    message = board.message(id)
    expect message.text_at("status") == "claimed" and message.int_at("wrong_counts") == 1
    expect message.text_at("claimed_hop.ends") == "2027-03-01T18:45:00Z"
    expect message.int_at("missed_hops.size") == 0

    other = board.send("Salem")
    expect claim_offer(board.ann, other).text_at("claimed_hop.starts") == "2027-03-08T18:00:00Z"
    expect confirm_count(board.bob, id).text_at("holder") == "W1BOB"

    // Next week's claim takes a new end too, and the handover doesn't.
    _ = board.edit_valley(minutes: 60)
    expect board.message(other).text_at("claimed_hop.ends") == "2027-03-08T19:00:00Z"
    expect board.message(id).text_at("custody.1.hop.ends") == "2027-03-01T18:45:00Z"
  })
}

test "a silent receiver misses a longer meeting at its new end" {
  with_server(() => {
    (board, id) = running_late()
    wait(4m)
    expect board.message(id).text_at("status") == "claimed"

    // It's been saved, so it stays missed even if the clock is set back.
    wait(1m + 5s)
    move_clock(-3m)
    _ = board.edit_valley(minutes: 60)
    message = board.message(id)
    expect message.text_at("status") == "waiting" and message.int_at("missed_hops.size") == 1
    expect message.text_at("missed_hops.0.ends") == "2027-03-01T18:45:00Z"
    expect message.int_at("missed_hops.0.wrong_counts") == 1
  })
}

test "a claim takes a shorter meeting's end, or ends without a miss if that has come" {
  with_server(() => {
    (board, id) = claimed_for_bob()
    wait(15m)
    _ = board.edit_valley(minutes: 25)
    expect board.message(id).text_at("claimed_hop.ends") == "2027-03-01T18:25:00Z"

    wait(1m)
    _ = board.edit_valley(minutes: each(10, 21))
    expect board.is_waiting(id)
    expect board.ann.get("/offers").text_at("items.0.offered_hop.starts") == "2027-03-08T18:00:00Z"
  })
}

test "a longer meeting doesn't undo a miss, even if its job hasn't run" {
  with_server(() => {
    (board, id) = claimed_for_bob()
    move_clock(25m)
    _ = board.edit_valley(minutes: 45)
    message = board.message(id)
    expect message.text_at("status") == "waiting"
    expect message.text_at("missed_hops.0.ends") == "2027-03-01T18:30:00Z"
    expect board.claim_valley(id, "W1BOB").text_at("claimed_hop.ends") == "2027-03-01T18:45:00Z"
  })
}

test "an edit of both length and quota keeps the claims that fit" {
  with_server(() => {
    (board, id) = on_air_with_stand_ins()
    _ = board.edit_valley(quota: 2)
    newer = board.send("Salem")
    for sent in [id, newer] { _ = claim_offer(board.ann, sent) }

    _ = board.edit_valley(quota: 1, minutes: 45)
    expect board.message(id).text_at("claimed_hop.ends") == "2027-03-01T18:45:00Z"
    expect board.message(newer).text_at("status") == "waiting"
  })
}

test "wrong counts that race with a longer meeting are all counted" {
  with_server(() => {
    (board, id) = claimed_for_bob()
    _ = simulate(only: [], () => tasks.map_index(3, i => {
      if i == 0 { _ = board.edit_valley(minutes: 45) } else { _ = confirm_count(board.bob, id, i) }
    }))

    message = board.message(id)
    expect message.text_at("claimed_hop.ends") == "2027-03-01T18:45:00Z"
    expect message.int_at("wrong_counts") == 2
  })
}

test "a lower quota takes back the newest messages' claims, but not a handover" {
  with_server(() => {
    board = triangle()
    ids = List.filled_by(4, _ => board.send("Salem"))
    for id in ids { _ = claim_offer(board.ann, id) }

    wait(9h)
    _ = confirm_count(board.bob, ids[3])
    _ = claim_offer(board.bob, ids[3])
    _ = board.edit_valley(quota: 2)
    statuses = ids.map(id => board.message(id).text_at("status"))
    expect statuses == ["claimed", "waiting", "waiting", "claimed"]
  })
}

test "a lower quota doesn't end a claim whose message keeps its place anyway" {
  with_server(() => {
    board = triangle()
    (older, newer) = (board.send("Salem"), board.send("Salem"))
    for id in [older, newer] { _ = claim_offer(board.ann, id) }

    wait(9h)
    _ = confirm_count(board.bob, newer)
    cover(board.ann, ["Salem"])
    expect claim_offer(board.bob, newer).text_at("claimed_hop.net_name") == "Valley"

    _ = board.edit_valley(quota: 1)
    statuses = [older, newer].map(id => board.message(id).text_at("status"))
    expect statuses == ["waiting", "claimed"]
  })
}

test "a quota that's lowered below a meeting's handovers ends all of its claims" {
  with_server(() => {
    board = triangle()
    ids = [board.send("Salem"), board.send("Salem")]
    for id in ids { _ = claim_offer(board.ann, id) }

    wait(9h)
    for id in ids { _ = confirm_count(board.bob, id) }

    cover(board.ann, ["Salem"])
    for id in ids { _ = claim_offer(board.bob, id) }

    for (quota, claims) in [(2, 2), (1, 0)] {
      _ = board.edit_valley(quota)
      expect board.ann.get("/incoming").int_at("items.size") == claims
    }
  })
}

test "a claim ends if either operator leaves the net, or is struck off by its manager" {
  with_server(() => {
    board = triangle()
    id = board.send("Salem")
    _ = claim_offer(board.ann, id)
    roster = "/nets/{board.valley}/operators"
    expect board.bob.delete("{roster}/W1ANN").text_at("error") == "not_manager"
    expect board.ann.delete("{roster}/W1CAL").status() == 404

    (client, path) = each(
      (board.ann, "/me/nets/{board.valley}"),
      (board.bob, "/me/nets/{board.valley}"),
      (board.ann, "{roster}/w1bob"),
    )
    expect client.delete(path).status() == 204
    message = board.message(id)
    expect message.text_at("status") == "waiting"
    expect message.text_at("route.hops.0.net_name") == "Coast"
  })
}

test "a claim that races with its receiver's leaving doesn't stand" {
  with_server(() => {
    board = triangle()
    id = board.send("Salem")
    statuses = simulate(only: [], () => tasks.map_index(2, i => {
      if i == 0 { return board.bob.delete("/me/nets/{board.valley}").status() }
      board.claim_valley(id, "W1BOB").status()
    }))

    expect statuses == [204, 200] or statuses == [204, 409]
    expect board.message(id).text_at("status") == "waiting"
  })
}

test "a claim that races with its meeting's moving doesn't stand, or keep a place" {
  with_server(() => {
    board = triangle(valley_quota: 1)
    id = board.send("Salem")
    statuses = simulate(only: [], () => tasks.map_index(2, i => {
      if i == 0 { return board.edit_valley(quota: 10, time: "17:00").status() }

      board.claim_valley(id, "W1BOB").status()
    }))

    expect statuses == [200, 200] or statuses == [200, 409]
    expect board.message(id).text_at("status") == "waiting"

    _ = board.edit_valley(quota: 1)
    expect board.claim_valley(board.send("Salem"), "W1BOB").status() == 200
  })
}

test "when two claims race with a lower quota, just one stands" {
  with_server(() => {
    board = triangle()
    ids = [board.send("Salem"), board.send("Salem")]
    statuses = simulate(only: [], () => tasks.map_index(3, i => {
      if i == 2 { return board.edit_valley(quota: 1).status() }
      board.claim_valley(ids[i], "W1BOB").status()
    }))

    // If both were accepted, the newer message has lost its claim.
    expect statuses == [200, 200, 200] or statuses == [200, 409, 200] or statuses == [409, 200, 200]
    incoming = board.bob.get("/incoming")
    expect incoming.int_at("items.size") == 1
    expect incoming.text_at("items.0.id") == ids[if statuses[0] == 200 { 0 } else { 1 }]
  })
}
