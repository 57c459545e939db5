// A manager can call off one meeting, and put it back.
import json
import tasks
import server/scenarios { kill, move_clock, start, wait }
import ./boards { daily }
import ./dates { march }
import ./scenes { cancel_meeting, claim_offer, confirm_count, restore_meeting, with_server }

with scenarios

test "a claim stands when a later meeting of its route is cancelled" {
  with_server(() => {
    (board, _, troy) = daily()
    coast = board.id_of_net("Coast")
    _ = claim_offer(board.ann, troy)
    tuesday = march(2, "19:00")
    for _ in 0..2 {
      expect cancel_meeting(board.eve, coast, tuesday).json_at("cancelled") == "[\"{tuesday}\"]"
    }

    expect board.message(troy).text_at("status") == "claimed"
    expect board.arrival(troy) == march(5, "19:30")

    for reply in [
      restore_meeting(board.ann, coast, tuesday),
      cancel_meeting(board.cal, coast, tuesday),
    ] {
      expect reply.status() == 403 and reply.text_at("error") == "not_manager"
    }

    late = cancel_meeting(board.eve, coast, march(2, "19:05"))
    expect late.status() == 409 and late.text_at("error") == "no_such_meeting"
    for _ in 0..2 {
      expect restore_meeting(board.eve, coast, tuesday).json_at("cancelled") == "[]"
    }

    expect board.arrival(troy) == march(2, "19:30")
  })
}

test "a meeting that's cancelled on the air keeps its handovers, and stays off if it's lengthened" {
  with_server(() => {
    (board, salem, _) = daily()
    today = march(1, "18:00")
    _ = board.edit_valley(quota: 2)
    second = board.send("Salem")
    for id in [salem, second] { expect board.claim_valley(id, "W1BOB").status() == 200 }

    wait(9h + 5m)
    expect confirm_count(board.bob, salem).status() == 200
    wait(5m)
    expect cancel_meeting(board.ann, board.valley, today).status() == 200
    expect board.message(salem).text_at("holder") == "W1BOB"
    expect board.is_waiting(second) and confirm_count(board.bob, second).status() == 404
    expect board.arrival(second) == march(2, "18:30")

    // It's over, and so isn't shown, but other changes to the net don't forget it.
    wait(30m)
    expect restore_meeting(board.ann, board.valley, today).text_at("error") == "no_such_meeting"
    expect restore_meeting(board.ann, board.valley, march(2, "18:00")).json_at("cancelled") == "[]"
    expect board.edit_valley(quota: 2, minutes: 60).json_at("cancelled") == "[\"{today}\"]"
    expect board.ann.get("/offers").text_at("items.1.offered_hop.starts") == march(2, "18:00")

    expect restore_meeting(board.ann, board.valley, today).status() == 200
    expect board.ann.get("/offers").text_at("items.1.offered_hop.starts") == today
    expect board.is_waiting(second) and board.arrival(second) == march(1, "19:00")
  })
}

test "every view of a net has its cancellations in order, until their starts leave its schedule" {
  with_server(() => {
    (board, salem, _) = daily()
    for day in [9, 1, 4] {
      _ = cancel_meeting(board.ann, board.valley, march(day, "18:00"))
    }

    kill()
    start([])
    expected = json.encode([1, 4, 9].map(day => march(day, "18:00")))
    expect board.eve.get("/nets/{board.valley}").json_at("cancelled") == expected
    expect board.eve.get("/nets").json_at("items.0.cancelled") == expected
    expect board.edit_valley(quota: 5, minutes: 10).json_at("cancelled") == expected

    expect board.edit_valley(time: "18:01").json_at("cancelled") == "[]"
    expect board.edit_valley().json_at("cancelled") == "[]"
    expect board.arrival(salem) == march(1, "18:30")
  })
}

test "only a scheduled meeting in the next 366 days can be cancelled or restored" {
  with_server(() => {
    (board, _, _) = daily()
    last = "2028-03-01T18:00:00Z"
    move_clock(9h - 1m)
    for starts in [
      last,
      "2027-02-28T18:00:00Z",
      "2027-03-02T18:00:30Z",
      "2027-03-02T18:00:00.000000001Z",
      "0000-01-01T00:00:00Z",
      "9999-12-31T18:00:00Z",
    ] {
      expect cancel_meeting(board.ann, board.valley, starts).text_at("error") == "no_such_meeting"
      expect restore_meeting(board.ann, board.valley, starts).text_at("error") == "no_such_meeting"
    }

    expect cancel_meeting(board.ann, board.valley, "tomorrow").status() == 400
    expect cancel_meeting(board.ann, "nothing", last).status() == 404

    move_clock(1m)
    expect cancel_meeting(board.ann, board.valley, last).json_at("cancelled") == "[\"{last}\"]"
  })
}

test "a claim that races with its meeting's cancellation doesn't stand, or keep a place" {
  with_server(() => {
    (board, salem, _) = daily()
    statuses = simulate(only: [], () => tasks.map_index(2, i => {
      if i == 0 {
        return cancel_meeting(board.ann, board.valley, march(1, "18:00")).status()
      }

      board.claim_valley(salem, "W1BOB").status()
    }))

    expect statuses == [200, 200] or statuses == [200, 409]
    _ = restore_meeting(board.ann, board.valley, march(1, "18:00"))
    expect board.is_waiting(salem) and board.arrival(salem) == march(1, "18:30")
  })
}
