// An operator may attend a net on only some days of the week.
import server/scenarios { kill, start }
import ./boards { daily }
import ./dates { march }
import ./scenes { add_net, attend_net, claim_offer, cover, give_days, net_form, with_server }

with scenarios

test "a message waits for its receiver's day, or goes through someone who meets them both" {
  with_server(() => {
    (board, salem, _) = daily()
    expect give_days(board.bob, board.valley, ["friday", "wednesday", "friday"]).status() == 204
    kill()
    start([])
    expect board.bob.get("/me").json_at("days")
      == "\{\"{board.valley}\":[\"wednesday\",\"friday\"]}"
    expect board.arrival(salem) == march(3, "18:30")

    _ = give_days(board.ann, board.valley, ["monday", "thursday"])
    message = board.message(salem)
    hops = List.filled_by(message.int_at("route.hops.size"), i => {
      ["net_name", "starts", "to"].map(field => message.text_at("route.hops.{i}.{field}")).join(" ")
    })

    expect hops == ["Valley {march(1, "18:00")} W1CAL", "Valley {march(3, "18:00")} W1BOB"]
    expect board.arrival(salem) == march(3, "18:30")

    expect board.bob.put("/me/nets/{board.valley}", each("", `{}`, `{"days":null}`)).status() == 204
    expect board.bob.get("/me").json_at("days") == `{}`
    expect board.arrival(salem) == march(1, "18:30")
  })
}

test "days on which a net doesn't meet leave no route, until they're forgotten with the net" {
  with_server(() => {
    (board, _, troy) = daily()
    coast = board.id_of_net("Coast")
    expect give_days(board.cal, coast, ["monday"]).status() == 204
    for days in [`[]`, `["funday"]`, `["tuesday","funday"]`, `"tuesday"`] {
      expect board.cal.put("/me/nets/{coast}", "\{\"days\":{days}}").status() == 400
    }

    expect board.cal.get("/me").json_at("days.{coast}") == `["monday"]`
    expect board.message(troy).json_at("route") == "null"
    expect board.ann.get("/offers").text_at("items.1.action") == "wait_for_route"

    expect board.cal.delete("/me/nets/{coast}").status() == 204
    expect board.cal.get("/me").json_at("days") == `{}`
    attend_net(board.cal, coast)
    expect board.arrival(troy) == march(2, "19:30")
  })
}

test "a receiver who's named has to be at the offered meeting" {
  with_server(() => {
    (board, salem, _) = daily()
    cover(board.cal, ["Salem"])
    _ = give_days(board.cal, board.valley, ["tuesday"])
    expect board.claim_valley(salem, "W1CAL").text_at("error") == "not_on_offer"
    expect board.claim_valley(salem, "W1BOB").status() == 200
  })
}

test "a receiver may be named at the offered meeting though they're at an earlier one too" {
  with_server(() => {
    (board, _, troy) = daily()
    coast = board.id_of_net("Coast")

    // On Friday, Bob can pass it to Dee, or Cal to Eve. Dee signed up first, and so wins the tie.
    cover(board.dee, ["Troy"])
    _ = add_net([board.dee, board.bob], net_form("Hill", ["friday 19:00"]))
    _ = give_days(board.cal, coast, ["friday"])
    _ = give_days(board.bob, board.valley, ["wednesday"])
    expect board.message(troy).text_at("route.hops.0.to") == "W1BOB"

    expect board.claim_valley(troy, "W1CAL", march(3, "18:00")).status() == 200
    expect board.arrival(troy) == march(5, "19:30")
  })
}

test "new days end a claim that they rule out, for good, and no other" {
  with_server(() => {
    (board, salem, troy) = daily()
    for id in [salem, troy] { _ = claim_offer(board.ann, id) }

    expect board.message(troy).text_at("claimed_hop.starts") == march(2, "18:00")
    operator = each(board.ann, board.bob)
    _ = give_days(operator, board.valley, ["tuesday"])
    _ = operator.put("/me/nets/{board.valley}", "")
    expect board.is_waiting(salem) and board.arrival(salem) == march(1, "18:30")
    expect board.message(troy).text_at("status") == "claimed"
  })
}
