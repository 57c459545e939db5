import tasks
import server/scenarios {
  Reply, TestClient, kill, move_clock, set_disk_fault, start, stored_rows, wait,
}
import ./dates { march }
import ./scenes {
  add_net, ask_for_traffic, cancel_meeting, claim_offer, confirm_count, cover, daily_form,
  deliver_message, joined, release_claim, send_message, with_server,
}

with scenarios

// Ann manages Valley, which meets every day from 18:00 to 18:30, and which she, Bob and Cal attend.
// Bob delivers to Salem, and Cal to Troy. Ann has sent three messages.
data Valley {
  ann: TestClient,
  bob: TestClient,
  cal: TestClient,
  eve: TestClient,
  net: Text,
  ids: List<Text>,
}

fn Valley.new() -> Valley {
  [ann, bob, cal, eve] =
    ["W1ANN", "W1BOB", "W1CAL", "W1EVE"].map(joined) else panic("there are four")
  net = add_net([ann, bob, cal], daily_form(quota: 10))
  cover(bob, ["Salem"])
  cover(cal, ["Troy"])
  sent = [("Salem", "HOME SUNDAY X LOVE"), ("Troy", "ALL WELL"), ("Salem", "HAPPY BIRTHDAY GRAN")]
  ids = sent.map(((town, text)) => send_message(ann, town, text))
  Valley { ann, bob, cal, eve, net, ids }
}

const today = "2027-03-01T18:00:00Z"

fn Valley.ask(self, reader: TestClient, starts: Str = today, paging: Str = "") -> Reply {
  ask_for_traffic(reader, @net, starts, paging)
}

fn items_of(reply: Reply) -> List<Item> {
  expect reply.status() == 200
  json.decode<List<Item>>(reply.json_at("items"))
}

fn Valley.list(self, reader: TestClient, starts: Str = today) -> List<Item> {
  reply = @ask(reader, starts)
  expect reply.json_at("next") == "null"
  items_of(reply)
}

// What Ann is shown of a message whose offered hop she has claimed.
fn Valley.claimed(self, i: Int) -> Item {
  (town, word_count, to) = [("Salem", 4, "W1BOB"), ("Troy", 2, "W1CAL"), ("Salem", 3, "W1BOB")][i]
  Item { id: @ids[i], sender: "W1ANN", town, word_count, from: "W1ANN", to, passed_at: none }
}

// Bob confirms the first message at 18:05. Returns what he and Ann should then be shown of it.
fn Valley.pass_first(self) -> Item {
  move_clock(9h + 5m)
  expect confirm_count(@bob, @ids[0]).status() == 200
  at = @ann.get("/messages/{@ids[0]}").text_at("custody.1.at")
  expect at.starts_with("2027-03-01T18:05:")
  Item { ..@claimed(0), passed_at: Timestamp.parse(at) }
}

test "a meeting's list has its claims, oldest message first" {
  with_server(() => {
    valley = Valley()
    expect valley.list(valley.ann).is_empty()

    for i in [1, 0] { _ = claim_offer(valley.ann, valley.ids[i]) }

    expect valley.list(valley.ann) == [valley.claimed(0), valley.claimed(1)]
    expect valley.ask(valley.ann).json_at("items.0")
      == "\{\"id\":\"{valley.ids[0]}\","
        + `"sender":"W1ANN","town":"Salem","word_count":4,`
        + `"from":"W1ANN","to":"W1BOB","passed_at":null}`
    expect valley.list(valley.ann, march(2, "18:00")).is_empty()
  })
}

test "a handover stays listed after its delivery, a new schedule and a restart" {
  with_server(() => {
    valley = Valley()
    _ = claim_offer(valley.ann, valley.ids[0])
    passed = valley.pass_first()
    expect valley.list(valley.bob) == [passed]

    expect deliver_message(valley.bob, valley.ids[0]).status() == 200
    expect valley.ann.put("/nets/{valley.net}", daily_form(10, time: "19:00")).status() == 200
    move_clock(24h * 8)
    kill()
    start([])
    expect valley.list(valley.ann) == [passed]
  })
}

test "a claim that was released or missed isn't listed" {
  with_server(() => {
    valley = Valley()
    for id in valley.ids { _ = claim_offer(valley.ann, id) }

    expect release_claim(valley.ann, valley.ids[0]).status() == 200
    move_clock(9h + 10m)
    for _ in 0..3 {
      expect confirm_count(valley.cal, valley.ids[1], 9).status() == 409
    }

    expect valley.list(valley.ann) == [valley.claimed(2)]

    move_clock(20m)
    expect valley.list(valley.ann).is_empty()
  })
}

test "a message is listed once, with its standing claim or else its last handover" {
  with_server(() => {
    valley = Valley()
    id = valley.ids[0]
    _ = claim_offer(valley.ann, id)
    passed = valley.pass_first()
    cover(valley.bob, [])
    cover(valley.cal, ["Troy", "Salem"])
    _ = claim_offer(valley.bob, id)
    onward = Item { ..valley.claimed(0), from: "W1BOB", to: "W1CAL" }
    expect valley.list(valley.bob) == [onward]

    expect release_claim(valley.bob, id).status() == 200
    expect valley.list(valley.bob) == [passed]

    _ = claim_offer(valley.bob, id)
    move_clock(5m)
    expect confirm_count(valley.cal, id).status() == 200
    at = valley.cal.get("/messages/{id}").text_at("custody.2.at")
    expect valley.list(valley.bob) == [Item { ..onward, passed_at: Timestamp.parse(at) }]
  })
}

test "the list is paged, and a cancelled meeting's keeps only its handovers" {
  with_server(() => {
    valley = Valley()
    for id in valley.ids { _ = claim_offer(valley.ann, id) }

    first = valley.ask(valley.ann, paging: "&limit=2")
    expect items_of(first) == [valley.claimed(0), valley.claimed(1)]
    second = valley.ask(valley.ann, paging: "&limit=2&from={first.text_at("next")}")
    expect items_of(second) == [valley.claimed(2)] and second.json_at("next") == "null"

    passed = valley.pass_first()
    expect cancel_meeting(valley.ann, valley.net, today).status() == 200
    expect valley.list(valley.ann) == [passed]
  })
}

test "only the manager and those on the roster may ask, and they have to give a time" {
  with_server(() => {
    valley = Valley()
    expect valley.list(valley.cal).is_empty()

    for leaver in [valley.ann, valley.cal] {
      expect leaver.delete("/me/nets/{valley.net}").status() == 204
    }

    expect valley.list(valley.ann).is_empty()
    for outsider in [valley.eve, valley.cal] {
      reply = valley.ask(outsider)
      expect reply.status() == 403 and reply.text_at("error") == "not_on_net"
    }

    expect valley.ann.get("/nets/{valley.net}/traffic").status() == 400
    for starts in ["tonight", "", "2027-03-01"] {
      expect valley.ask(valley.ann, starts).status() == 400
    }

    expect valley.list(valley.ann, march(1, "18:05")).is_empty()
    expect ask_for_traffic(valley.ann, "unknown", today).status() == 404
  })
}

test "a meeting is named by its exact start, at any offset" {
  with_server(() => {
    valley = Valley()
    _ = claim_offer(valley.ann, valley.ids[0])
    for same in [
      "2027-03-01T13:00:00-05:00", "2027-03-01T19:00:00%2B01:00", "2027-03-01T18:00:00.000Z",
    ] {
      expect valley.list(valley.ann, same) == [valley.claimed(0)]
    }

    others = [
      "2027-03-01T18:00:30Z",
      "2027-03-01T18:00:00.000000001Z",
      "2027-03-01T18:05:00Z",
      "0000-01-01T00:00:00Z",
      "9999-12-31T23:59:00Z",
    ]
    for other in others { expect valley.list(valley.ann, other).is_empty() }
  })
}

test "a word count is null until the caller has held the message, even for the manager" {
  with_server(() => {
    valley = Valley()
    _ = claim_offer(valley.ann, valley.ids[0])
    cals = send_message(valley.cal, "Salem", "QSL")
    _ = claim_offer(valley.cal, cals)
    expect valley.counts(valley.ann) == [some(4), none]
    expect valley.counts(valley.bob) == [none, none]
    expect valley.ask(valley.bob).json_at("items.0.word_count") == "null"

    passed = valley.pass_first()
    expect valley.counts(valley.bob) == [some(4), none]
    expect valley.counts(valley.cal) == [none, some(1)]
    expect valley.list(valley.cal)[0] == Item { ..passed, word_count: none }
  })
}

fn Valley.counts(self, reader: TestClient) -> List<Int?> {
  @list(reader).map(item => item.word_count)
}

test "a miss that isn't saved yet is left out, and asking for the list saves nothing" {
  with_server(() => {
    valley = Valley()
    for id in valley.ids { _ = claim_offer(valley.ann, id) }

    passed = valley.pass_first()
    cover(valley.bob, [])
    cover(valley.cal, ["Salem"])
    _ = claim_offer(valley.bob, valley.ids[0])
    rows = stored_rows()
    expect valley.list(valley.ann).size == 3
    expect stored_rows() == rows

    // This holds up the job that saves a miss.
    set_disk_fault(:full)
    wait(30m)
    reply = valley.ask(valley.ann, paging: "&limit=1")
    expect items_of(reply) == [passed] and reply.json_at("next") == "null"
    expect stored_rows() == rows
  })
}

test "a list that races with a handover and a release has each message once" {
  with_server(() => {
    valley = Valley()
    for id in valley.ids { _ = claim_offer(valley.ann, id) }

    move_clock(9h + 5m)
    replies = simulate(only: [], () => tasks.map_index(3, i => match i {
      0 => confirm_count(valley.bob, valley.ids[0])
      1 => release_claim(valley.ann, valley.ids[2])
      else => valley.ask(valley.cal)
    }))

    expect replies.all(reply => reply.status() == 200)
    listed = items_of(replies[2]).map(item => item.id)
    expect listed == valley.ids or listed == valley.ids[..2]
    expect valley.list(valley.cal).map(item => item.id) == valley.ids[..2]
  })
}

test "the next page follows on, even if the last one's claim has ended" {
  with_server(() => {
    valley = Valley()
    for id in valley.ids { _ = claim_offer(valley.ann, id) }

    next = valley.ask(valley.ann, paging: "&limit=1").text_at("next")
    expect release_claim(valley.ann, valley.ids[0]).status() == 200
    rest = valley.ask(valley.ann, paging: "&from={next}")
    expect items_of(rest) == [valley.claimed(1), valley.claimed(2)]

    // A cursor doesn't lead out of the meeting that's asked for.
    other = add_net([valley.eve], daily_form())
    expect items_of(ask_for_traffic(valley.eve, other, today, "&from={next}")).is_empty()
  })
}
