import server/scenarios
import ./boards { claimed_for_bob_alone, triangle }
import ./scenes { claim_offer, confirm_count, cover, first_action, with_server }

with scenarios

test "a holder is told what to do with each message" {
  with_server(() => {
    board = triangle()
    cover(board.ann, ["Dover"])
    _ = claim_offer(board.ann, board.send("Salem"))
    for town in ["Salem", "Dover", "Nowhere"] { _ = board.send(town) }

    offers = board.ann.get("/offers")
    for i, action in ["pass", "claim_hop", "deliver", "wait_for_route"] {
      expect offers.text_at("items.{i}.action") == action
    }

    expect offers.text_at("items.0.claimed_hop.to") == "W1BOB"
    expect offers.text_at("items.1.offered_hop.net") == board.valley
    expect board.bob.get("/offers").int_at("items.size") == 0
  })
}

test "a holder is warned while their claim's receiver has no way onward, and the claim stands" {
  with_server(() => {
    (board, id) = claimed_for_bob_alone()
    cover(board.bob, [])
    expect board.message(id).text_at("status") == "claimed"
      and board.message(id).json_at("route") == "null"
    offers = board.ann.get("/offers")
    expect offers.text_at("items.0.action") == "no_route_onward"
    expect offers.text_at("items.0.claimed_hop.to") == "W1BOB"
    expect offers.json_at("items.0.offered_hop") == "null"
    expect board.bob.get("/incoming").int_at("items.size") == 1 and board.traffic_ids() == [id]

    cover(board.cal, ["Salem"])
    expect first_action(board.ann) == "pass"
    message = board.message(id)
    expect message.text_at("route.hops.1.from") == "W1BOB"
    expect message.text_at("route.hops.1.to") == "W1CAL"
    expect message.text_at("route.arrives") == "2027-03-08T18:30:00Z"

    cover(board.cal, [])
    expect first_action(board.ann) == "no_route_onward"
    expect confirm_count(board.bob, id).status() == 200
    expect first_action(board.bob) == "wait_for_route"
  })
}
