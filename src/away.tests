// An operator may say when they'll be away from every net.
import tasks
import server/scenarios { kill, move_clock, start, wait }
import ./boards { daily, on_air }
import ./dates { march, tonight }
import ./scenes {
  claim_offer, confirm_count, deliver_message, first_action, give_days, go_away, periods_json,
  release_claim, send_message, with_server,
}

with scenarios

test "a message waits for the first meeting that doesn't start while its receiver is away" {
  with_server(() => {
    (board, salem, _) = daily()
    expect go_away(board.bob, [(march(1, "18:00"), march(8, "18:00"))]).status() == 200
    kill()
    start([])
    expect board.arrival(salem) == march(8, "18:30")

    expect go_away(board.bob, [(march(1, "18:01"), march(8, "18:00"))]).status() == 200
    expect board.arrival(salem) == march(1, "18:30")
  })
}

test "periods are shown in order, to their operator alone" {
  with_server(() => {
    (board, salem, _) = daily()
    expect board.bob.get("/me").json_at("away") == "[]"
    past: (Text, Text) = ("1960-01-01T00:00:00Z", "1969-12-31T23:59:00Z")
    short = (march(9, "01:23"), march(10, "01:23"))
    long = (march(9, "01:23"), march(20, "01:23"))
    reply = go_away(board.bob, [long, short, past, long])
    expect reply.json_at("away") == periods_json([past, short, long, long])
    expect reply.body == board.bob.get("/me").body

    net = "/nets/{board.valley}"
    for path in ["/me", "/nets", net, "{net}/operators", "/offers", "/messages/{salem}"] {
      expect not board.ann.get(path).contains("01:23")
    }
  })
}

test "a list of periods that makes no sense changes nothing" {
  with_server(() => {
    (board, _, _) = daily()
    (from, until) = (march(1, "18:00"), march(8, "18:00"))
    longest: List<(Text, Text)> = List.filled(20, (from, "2028-03-01T09:00:00Z"))
    profile = go_away(board.bob, longest)
    expect profile.int_at("away.size") == 20

    bad: List<(Text, Text)> = [
      (from, from),
      (until, from),
      ("2027-03-01T18:00:30Z", until),
      (from, "2027-03-08T18:00:00.000000001Z"),
      (from, "2028-03-01T09:01:00Z"),
      (from, "2028-04-04T09:00:00Z"),
      (from, "next week"),
    ]
    for period in bad {
      expect go_away(board.bob, [(from, until), period]).status() == 400
    }

    expect go_away(board.bob, List.filled(21, (from, until))).status() == 400
    for body in ["", `{}`, `{"away":null}`, `{"away":[{"from":"2027-03-01T18:00:00Z"}]}`] {
      expect board.bob.put("/me/away", body).status() == 400
    }

    expect board.bob.get("/me").body == profile.body
  })
}

test "going away ends a claim that it rules out, for good, and gives its place back" {
  with_server(() => {
    (board, salem, _) = daily()
    expect board.claim_valley(salem, "W1BOB").status() == 200
    operator = each(board.bob, board.ann)
    _ = go_away(operator, [(march(1, "12:00"), march(3, "00:00"))])
    expect board.is_waiting(salem) and board.bob.get("/incoming").int_at("items.size") == 0
    expect board.arrival(salem) == march(3, "18:30")

    expect go_away(operator, []).json_at("away") == "[]"
    expect board.is_waiting(salem)
    expect board.ann.get("/offers").text_at("items.0.offered_hop.starts") == march(1, "18:00")
  })
}

test "a claim whose meeting starts in time stands, and one that's over is a miss" {
  with_server(() => {
    (board, salem, _) = daily()
    _ = go_away(board.bob, [(march(1, "18:30"), march(3, "00:00"))])
    expect board.claim_valley(salem, "W1BOB").status() == 200
    _ = board.edit_valley(minutes: 45)
    expect board.message(salem).text_at("claimed_hop.ends") == march(1, "18:45")

    // The job that saves a miss may not have run.
    if each(true, false) { wait(9h + 46m) } else { move_clock(9h + 46m) }
    expect go_away(board.bob, [(march(1, "12:00"), march(3, "00:00"))]).status() == 200
    expect board.message(salem).int_at("missed_hops.size") == 1
  })
}

test "an operator who's away keeps their messages, and may send, claim and deliver" {
  with_server(() => {
    (board, salem, _) = daily()
    _ = claim_offer(board.ann, salem)
    wait(9h)
    _ = confirm_count(board.bob, salem)
    _ = go_away(board.bob, [(march(1, "00:00"), march(4, "00:00"))])
    expect deliver_message(board.bob, salem).status() == 200

    id = send_message(board.bob, "Troy")
    expect claim_offer(board.bob, id).text_at("claimed_hop.starts") == march(4, "18:00")
  })
}

test "a claim that races with its receiver's going away or changing days doesn't stand" {
  with_server(() => {
    (board, salem, _) = daily()
    is_trip = each(true, false)
    statuses = simulate(only: [], () => tasks.map_index(2, i => {
      if i == 1 { return board.claim_valley(salem, "W1BOB").status() }
      if is_trip {
        return go_away(board.bob, [(march(1, "00:00"), march(2, "00:00"))]).status()
      }

      give_days(board.bob, board.valley, ["tuesday"]).status()
    }))

    expect statuses[0] == (if is_trip { 200 } else { 204 }) and statuses[1] is 200 | 409
    expect board.is_waiting(salem) and board.arrival(salem) == march(2, "18:30")
  })
}

test "whatever fails, time away is saved with the end of its claims, or neither is" {
  with_server(() => {
    (board, salem, _) = daily()
    _ = claim_offer(board.ann, salem)
    reply = simulate(() => go_away(board.bob, [(march(1, "00:00"), march(2, "00:00"))]))
    is_away = board.bob.get("/me").int_at("away.size") == 1
    expect board.is_waiting(salem) == is_away
    if reply.end is :status(200) { expect is_away }
  })
}

test "a claim for next week stands when its receiver comes back early, until it's released" {
  with_server(() => {
    (board, id) = on_air()
    _ = go_away(board.bob, [(tonight, march(1, "18:01"))])
    expect board.claim_valley(id, "W1BOB", march(8, "18:00")).status() == 200
    _ = go_away(board.bob, [])
    expect first_action(board.ann) == "pass" and board.arrival(id) == march(8, "18:30")

    early = confirm_count(board.bob, id)
    expect early.status() == 409 and early.text_at("error") == "not_on_air"
    expect board.message(id).int_at("wrong_counts") == 0
    sooner = board.claim_valley(id, "W1BOB")
    expect sooner.status() == 409 and sooner.text_at("error") == "already_claimed"

    expect release_claim(board.ann, id).status() == 200
    expect board.claim_valley(id, "W1BOB").status() == 200
    expect board.arrival(id) == march(1, "18:30")
    expect board.message(id).int_at("missed_hops.size") == 0
  })
}
