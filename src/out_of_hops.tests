// A message may only try 1,000 hops.
import server/scenarios { wait }
import ./boards { claimed_for_bob_alone, triangle }
import ./scenes {
  claim_form, confirm_count, cover, deliver_message, first_action, make_claim, release_claim,
  with_server,
}

with scenarios

test "a message can't be passed back and forth forever" {
  set_time_limit(5m)
  with_server(() => {
    board = triangle()
    id = board.send("Salem")
    clients = [board.ann, board.bob]
    wait(9h)
    for turn in 0..=1_000 {
      (holder, receiver) = (clients[turn % 2], clients[1 - turn % 2])
      cover(holder, [])
      cover(receiver, ["Salem"])
      form = claim_form(board.valley, "2027-03-01T18:00:00Z", ["W1BOB", "W1ANN"][turn % 2])
      claimed = make_claim(holder, id, form)
      if turn < 1_000 {
        expect confirm_count(receiver, id).status() == 200
      } else {
        expect claimed.text_at("error") == "too_many_hops"
        offers = holder.get("/offers")
        expect offers.text_at("items.0.action") == "out_of_hops"
        expect offers.json_at("items.0.offered_hop") == "null"
      }
    }
  })
}

test "a message that has tried its 1,000 hops has no route, unless its holder delivers it" {
  set_time_limit(5m)
  with_server(() => {
    (board, id) = claimed_for_bob_alone()
    for tried in 0..999 {
      if tried > 0 { expect board.claim_valley(id, "W1BOB").status() == 200 }
      for guess in 1..=3 { _ = confirm_count(board.bob, id, guess) }
    }

    waiting = board.message(id)
    expect waiting.int_at("missed_hops.size") == 999 and waiting.text_at("status") == "waiting"
    expect waiting.text_at("route.arrives") == "2027-03-01T18:30:00Z"
    expect first_action(board.ann) == "claim_hop"

    expect board.claim_valley(id, "W1BOB").status() == 200 and first_action(board.ann) == "pass"
    _ = confirm_count(board.bob, id, 5)
    _ = release_claim(board.ann, id)
    stuck = board.message(id)
    expect stuck.int_at("missed_hops.size") == 1_000 and stuck.json_at("route") == "null"
    expect first_action(board.ann) == "out_of_hops"
    refused = board.claim_valley(id, "W1BOB")
    expect refused.status() == 409 and refused.text_at("error") == "too_many_hops"

    cover(board.bob, [])
    expect first_action(board.ann) == "out_of_hops"

    cover(board.ann, ["Salem"])
    expect board.message(id).int_at("route.hops.size") == 0 and first_action(board.ann) == "deliver"
    expect deliver_message(board.ann, id).text_at("status") == "delivered"
  })
}
