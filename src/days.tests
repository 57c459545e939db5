// An operator may attend a net on only some days of the week.
import server/scenarios { kill, start }
import ./dates { march }
import ./scenes {
  Daily, add_net, claim_form, claim_offer, cover, give_days, joined, make_claim, net_form,
  with_server,
}

with scenarios

test "a message waits for its receiver's day, or goes through someone who meets them both" {
  with_server(() => {
    board = Daily()
    expect give_days(board.bob, board.valley, ["friday", "wednesday", "friday"]).status() == 204
    kill()
    start([])
    expect board.bob.get("/me").json_at("days")
      == "\{\"{board.valley}\":[\"wednesday\",\"friday\"]}"
    expect board.arrival(board.salem) == march(3, "18:30")

    _ = give_days(board.ann, board.valley, ["monday", "thursday"])
    message = board.message(board.salem)
    hops = List.filled_by(message.int_at("route.hops.size"), i => {
      ["net_name", "starts", "to"].map(field => message.text_at("route.hops.{i}.{field}")).join(" ")
    })

    expect hops == ["Valley {march(1, "18:00")} W1CAL", "Valley {march(3, "18:00")} W1BOB"]
    expect board.arrival(board.salem) == march(3, "18:30")

    expect board.bob.put("/me/nets/{board.valley}", each("", `{}`, `{"days":null}`)).status() == 204
    expect board.bob.get("/me").json_at("days") == `{}`
    expect board.arrival(board.salem) == march(1, "18:30")
  })
}

test "days on which a net doesn't meet leave no route, until they're forgotten with the net" {
  with_server(() => {
    board = Daily()
    expect give_days(board.cal, board.coast, ["monday"]).status() == 204
    for days in [`[]`, `["funday"]`, `["tuesday","funday"]`, `"tuesday"`] {
      expect board.cal.put("/me/nets/{board.coast}", "\{\"days\":{days}}").status() == 400
    }

    expect board.cal.get("/me").json_at("days.{board.coast}") == `["monday"]`
    expect board.message(board.troy).json_at("route") == "null"
    expect board.ann.get("/offers").text_at("items.1.action") == "wait_for_route"

    expect board.cal.delete("/me/nets/{board.coast}").status() == 204
    expect board.cal.get("/me").json_at("days") == `{}`
    expect board.cal.put("/me/nets/{board.coast}", "").status() == 204
    expect board.arrival(board.troy) == march(2, "19:30")
  })
}

test "a receiver who's named has to be at the offered meeting" {
  with_server(() => {
    board = Daily()
    cover(board.cal, ["Salem"])
    _ = give_days(board.cal, board.valley, ["tuesday"])
    expect board.claim_today(board.salem, "W1CAL").text_at("error") == "not_on_offer"
    expect board.claim_today(board.salem, "W1BOB").status() == 200
  })
}

test "a receiver may be named at the offered meeting though they're at an earlier one too" {
  with_server(() => {
    board = Daily()

    // On Friday, Bob can pass it to Eve, or Cal to Dee.
    dee = joined("W1DEE")
    cover(dee, ["Troy"])
    _ = add_net([dee, board.cal], net_form("Hill", ["friday 19:00"]))
    _ = board.cal.delete("/me/nets/{board.coast}")
    _ = give_days(board.bob, board.coast, ["friday"])
    _ = give_days(board.bob, board.valley, ["wednesday"])
    expect board.message(board.troy).text_at("route.hops.0.to") == "W1BOB"

    form = claim_form(board.valley, march(3, "18:00"), "W1CAL")
    expect make_claim(board.ann, board.troy, form).status() == 200
    expect board.arrival(board.troy) == march(5, "19:30")
  })
}

test "new days end a claim that they rule out, for good, and no other" {
  with_server(() => {
    board = Daily()
    for id in [board.salem, board.troy] { _ = claim_offer(board.ann, id) }

    expect board.message(board.troy).text_at("claimed_hop.starts") == march(2, "18:00")
    operator = each(board.ann, board.bob)
    _ = give_days(operator, board.valley, ["tuesday"])
    _ = operator.put("/me/nets/{board.valley}", "")
    expect board.is_waiting(board.salem) and board.arrival(board.salem) == march(1, "18:30")
    expect board.message(board.troy).text_at("status") == "claimed"
  })
}
