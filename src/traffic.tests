import tasks
import server/scenarios {
  Reply, TestClient, kill, move_clock, set_disk_fault, start, stored_rows, wait,
}
import ./boards { Board, on_air, valley_form }
import ./dates { march, tonight }
import ./scenes {
  add_net, ask_for_traffic, attend_net, cancel_meeting, claim_offer, confirm_count, cover,
  deliver_message, give_days, go_away, release_claim, send_message, with_server,
}

with scenarios

// Valley meets every day, and Cal attends it too. Bob delivers to Salem, and Cal to Troy. The ids
// are those of the messages that Ann has sent.
fn three_messages() -> (Board, List<Text>) {
  board = Board(:every_day, quota: 10)
  attend_net(board.cal, board.valley)
  cover(board.bob, ["Salem"])
  cover(board.cal, ["Troy"])
  sent = [("Salem", "HOME SUNDAY X LOVE"), ("Troy", "ALL WELL"), ("Salem", "HAPPY BIRTHDAY GRAN")]
  (board, sent.map(((town, text)) => send_message(board.ann, town, text)))
}

fn items_of(reply: Reply) -> List<Item> {
  expect reply.status() == 200
  json.decode<List<Item>>(reply.json_at("items"))
}

fn Board.list(self, reader: TestClient, starts: Str = tonight) -> List<Item> {
  reply = ask_for_traffic(reader, @valley, starts)
  expect reply.json_at("next") == "null"
  items_of(reply)
}

// What Ann is shown of a message whose offered hop she has claimed.
fn claimed_item(ids: [Text], i: Int) -> Item {
  (town, word_count, to) = [("Salem", 4, "W1BOB"), ("Troy", 2, "W1CAL"), ("Salem", 3, "W1BOB")][i]
  Item { id: ids[i], sender: "W1ANN", town, word_count, from: "W1ANN", to, passed_at: none }
}

// Bob confirms the first message at 18:05. Returns what he and Ann should then be shown of it.
fn Board.pass_first(self, ids: [Text]) -> Item {
  move_clock(9h + 5m)
  expect confirm_count(@bob, ids[0]).status() == 200
  at = @message(ids[0]).text_at("custody.1.at")
  expect at.starts_with("2027-03-01T18:05:")
  Item { ..claimed_item(ids, 0), passed_at: Timestamp.parse(at) }
}

test "a meeting's list has its claims, oldest message first" {
  with_server(() => {
    (board, ids) = three_messages()
    expect board.list(board.ann).is_empty()

    for i in [1, 0] { _ = claim_offer(board.ann, ids[i]) }

    expect board.list(board.ann) == [claimed_item(ids, 0), claimed_item(ids, 1)]
    expect ask_for_traffic(board.ann, board.valley, tonight).json_at("items.0")
      == "\{\"id\":\"{ids[0]}\","
        + `"sender":"W1ANN","town":"Salem","word_count":4,`
        + `"from":"W1ANN","to":"W1BOB","passed_at":null}`
    expect board.list(board.ann, march(2, "18:00")).is_empty()
  })
}

test "a handover stays listed after its delivery, a new schedule and a restart" {
  with_server(() => {
    (board, ids) = three_messages()
    _ = claim_offer(board.ann, ids[0])
    passed = board.pass_first(ids)
    expect board.list(board.bob) == [passed]

    expect deliver_message(board.bob, ids[0]).status() == 200
    _ = board.edit_valley(time: "19:00")
    move_clock(24h * 8)
    kill()
    start([])
    expect board.list(board.ann) == [passed]
  })
}

test "a claim that was released or missed isn't listed" {
  with_server(() => {
    (board, ids) = three_messages()
    for id in ids { _ = claim_offer(board.ann, id) }

    expect release_claim(board.ann, ids[0]).status() == 200
    move_clock(9h + 10m)
    for _ in 0..3 { expect confirm_count(board.cal, ids[1], 9).status() == 409 }

    expect board.list(board.ann) == [claimed_item(ids, 2)]

    move_clock(20m)
    expect board.list(board.ann).is_empty()
  })
}

test "a message is listed once, with its standing claim or else its last handover" {
  with_server(() => {
    (board, ids) = three_messages()
    id = ids[0]
    _ = claim_offer(board.ann, id)
    passed = board.pass_first(ids)
    cover(board.bob, [])
    cover(board.cal, ["Troy", "Salem"])
    _ = claim_offer(board.bob, id)
    onward = Item { ..claimed_item(ids, 0), from: "W1BOB", to: "W1CAL" }
    expect board.list(board.bob) == [onward]

    expect release_claim(board.bob, id).status() == 200
    expect board.list(board.bob) == [passed]

    _ = claim_offer(board.bob, id)
    move_clock(5m)
    expect confirm_count(board.cal, id).status() == 200
    at = board.cal.get("/messages/{id}").text_at("custody.2.at")
    expect board.list(board.bob) == [Item { ..onward, passed_at: Timestamp.parse(at) }]
  })
}

test "the list is paged, and a cancelled meeting's keeps only its handovers" {
  with_server(() => {
    (board, ids) = three_messages()
    for id in ids { _ = claim_offer(board.ann, id) }

    first = ask_for_traffic(board.ann, board.valley, tonight, "&limit=2")
    expect items_of(first) == [claimed_item(ids, 0), claimed_item(ids, 1)]
    second =
      ask_for_traffic(board.ann, board.valley, tonight, "&limit=2&from={first.text_at("next")}")
    expect items_of(second) == [claimed_item(ids, 2)] and second.json_at("next") == "null"

    passed = board.pass_first(ids)
    expect cancel_meeting(board.ann, board.valley, tonight).status() == 200
    expect board.list(board.ann) == [passed]
  })
}

test "only the manager and those on the roster may ask, and they have to give a time" {
  with_server(() => {
    (board, _) = three_messages()
    expect board.list(board.cal).is_empty()

    for leaver in [board.ann, board.cal] {
      expect leaver.delete("/me/nets/{board.valley}").status() == 204
    }

    expect board.list(board.ann).is_empty()
    for outsider in [board.eve, board.cal] {
      reply = ask_for_traffic(outsider, board.valley, tonight)
      expect reply.status() == 403 and reply.text_at("error") == "not_on_net"
    }

    expect board.ann.get("/nets/{board.valley}/traffic").status() == 400
    for starts in ["tonight", "", "2027-03-01"] {
      expect ask_for_traffic(board.ann, board.valley, starts).status() == 400
    }

    expect board.list(board.ann, march(1, "18:05")).is_empty()
    expect ask_for_traffic(board.ann, "unknown", tonight).status() == 404
  })
}

test "a meeting is named by its exact start, at any offset" {
  with_server(() => {
    (board, ids) = three_messages()
    _ = claim_offer(board.ann, ids[0])
    for same in [
      "2027-03-01T13:00:00-05:00", "2027-03-01T19:00:00%2B01:00", "2027-03-01T18:00:00.000Z",
    ] {
      expect board.list(board.ann, same) == [claimed_item(ids, 0)]
    }

    others = [
      "2027-03-01T18:00:30Z",
      "2027-03-01T18:00:00.000000001Z",
      "2027-03-01T18:05:00Z",
      "0000-01-01T00:00:00Z",
      "9999-12-31T23:59:00Z",
    ]
    for other in others { expect board.list(board.ann, other).is_empty() }
  })
}

test "a word count is null until the caller has held the message, even for the manager" {
  with_server(() => {
    (board, ids) = three_messages()
    _ = claim_offer(board.ann, ids[0])
    cals = send_message(board.cal, "Salem", "QSL")
    _ = claim_offer(board.cal, cals)
    expect board.counts(board.ann) == [some(4), none]
    expect board.counts(board.bob) == [none, none]
    expect ask_for_traffic(board.bob, board.valley, tonight).json_at("items.0.word_count") == "null"

    passed = board.pass_first(ids)
    expect board.counts(board.bob) == [some(4), none]
    expect board.counts(board.cal) == [none, some(1)]
    expect board.list(board.cal)[0] == Item { ..passed, word_count: none }
  })
}

fn Board.counts(self, reader: TestClient) -> List<Int?> {
  @list(reader).map(item => item.word_count)
}

test "a miss that isn't saved yet is left out, and asking for the list saves nothing" {
  with_server(() => {
    (board, ids) = three_messages()
    for id in ids { _ = claim_offer(board.ann, id) }

    passed = board.pass_first(ids)
    cover(board.bob, [])
    cover(board.cal, ["Salem"])
    _ = claim_offer(board.bob, ids[0])
    rows = stored_rows()
    expect board.list(board.ann).size == 3
    expect stored_rows() == rows

    // This holds up the job that saves a miss.
    set_disk_fault(:full)
    wait(30m)
    reply = ask_for_traffic(board.ann, board.valley, tonight, "&limit=1")
    expect items_of(reply) == [passed] and reply.json_at("next") == "null"
    expect stored_rows() == rows
  })
}

test "a list that races with a handover and a release has each message once" {
  with_server(() => {
    (board, ids) = three_messages()
    for id in ids { _ = claim_offer(board.ann, id) }

    move_clock(9h + 5m)
    replies = simulate(only: [], () => tasks.map_index(3, i => match i {
      0 => confirm_count(board.bob, ids[0])
      1 => release_claim(board.ann, ids[2])
      else => ask_for_traffic(board.cal, board.valley, tonight)
    }))

    expect replies.all(reply => reply.status() == 200)
    listed = items_of(replies[2]).map(item => item.id)
    expect listed == ids or listed == ids[..2]
    expect board.list(board.cal).map(item => item.id) == ids[..2]
  })
}

test "the next page follows on, even if the last one's claim has ended" {
  with_server(() => {
    (board, ids) = three_messages()
    for id in ids { _ = claim_offer(board.ann, id) }

    next = ask_for_traffic(board.ann, board.valley, tonight, "&limit=1").text_at("next")
    expect release_claim(board.ann, ids[0]).status() == 200
    rest = ask_for_traffic(board.ann, board.valley, tonight, "&from={next}")
    expect items_of(rest) == [claimed_item(ids, 1), claimed_item(ids, 2)]

    // A cursor doesn't lead out of the meeting that's asked for.
    other = add_net([board.eve], valley_form(:every_day, quota: 1))
    expect items_of(ask_for_traffic(board.eve, other, tonight, "&from={next}")).is_empty()
  })
}

test "a newcomer to the roster sees earlier traffic, even of a meeting that they aren't at" {
  with_server(() => {
    (board, id) = on_air()
    _ = board.claim_valley(id, "W1BOB")
    expect confirm_count(board.bob, id).status() == 200
    refused = ask_for_traffic(board.dee, board.valley, tonight)
    expect refused.status() == 403 and refused.text_at("error") == "not_on_net"
    for net in [board.valley, "unknown"] {
      expect ask_for_traffic(board.dee, net, "tonight").status() == 400
    }

    expect give_days(board.dee, board.valley, ["tuesday"]).status() == 204
    expect go_away(board.dee, [(tonight, march(1, "19:00"))]).status() == 200
    items = board.list(board.dee)
    expect items.size == 1 and items[0].id == id
    expect items[0].from == "W1ANN" and items[0].to == "W1BOB"
    expect items[0].passed_at is not none and items[0].word_count is none
    expect board.dee.get("/messages/{id}").status() == 404
  })
}
