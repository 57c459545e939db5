// A claim that isn't confirmed by its meeting's end is missed.
import server/scenarios { move_clock, wait }
import ./boards { triangle }
import ./scenes { claim_offer, confirm_count, cover, deliver_message, with_server }

with scenarios

test "a missed hop is recorded, and the message is offered the next best route" {
  with_server(() => {
    board = triangle()
    id = board.send("Salem")
    _ = claim_offer(board.ann, id)
    wait(9h + 31m)
    message = board.message(id)
    expect message.text_at("holder") == "W1ANN" and message.text_at("status") == "waiting"
    expect message.text_at("missed_hops.0.net_name") == "Valley"
    expect message.text_at("route.arrives") == "2027-03-02T19:30:00Z"
    expect board.bob.get("/incoming").int_at("items.size") == 0
    expect confirm_count(board.bob, id).status() == 404

    // It's been saved, so it stays missed even if the clock is set back.
    move_clock(-20m)
    expect board.message(id).int_at("missed_hops.size") == 1
  })
}

test "a miss takes effect at once, even if its job hasn't run" {
  with_server(() => {
    board = triangle()
    (first, second) = (board.send("Salem"), board.send("Salem"))
    for id in [first, second] { _ = claim_offer(board.ann, id) }

    move_clock(10h)
    expect confirm_count(board.bob, first).text_at("error") == "not_on_air"
    expect board.bob.get("/incoming").int_at("items.size") == 0
    expect board.ann.get("/messages").text_at("items.0.status") == "waiting"
    expect board.ann.get("/offers").text_at("items.0.offered_hop.net_name") == "Coast"
    expect claim_offer(board.ann, first).text_at("claimed_hop.net_name") == "Coast"

    cover(board.ann, ["Salem"])
    expect deliver_message(board.ann, second).status() == 200

    wait(1m)
    for id in [first, second] { expect board.message(id).int_at("missed_hops.size") == 1 }
  })
}
