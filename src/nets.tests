import server/scenarios
import ./boards { on_air }
import ./dates { march }
import ./scenes { confirm_count, joined, net_form, with_server }

with scenarios

test "a manager enters a weekly schedule, and anyone who's signed in can read it" {
  with_server(() => {
    (ann, bob) = (joined("W1ANN"), joined("W1BOB"))
    created = ann.post("/nets", net_form("Valley", ["sunday 23:45", "monday 07:05"], quota: 3))
    expect created.status() == 201

    net = bob.get("/nets/{created.text_at("id")}")
    expect net.text_at("manager") == "W1ANN" and net.int_at("quota") == 3
    expect net.json_at("schedule.0") == `{"day":"monday","time":"07:05","minutes":30}`
    expect net.json_at("schedule.1") == `{"day":"sunday","time":"23:45","minutes":30}`
    expect bob.get("/nets/nothing").status() == 404
  })
}

test "every minute of the week is read from its own day and time, and written back" {
  days = ["monday", "tuesday", "wednesday", "thursday", "friday", "saturday", "sunday"]
  var start = 0
  for day in days {
    for hour in 0..24 {
      for minute in 0..60 {
        text =
          "\{\"day\":\"{day}\",\"time\":\"{hour.zero_pad(2)}:{minute.zero_pad(2)}\",\"minutes\":5}"
        form = json.decode<NetForm>(
          "\{\"name\":\"N\",\"frequency\":\"F\",\"quota\":1,\"schedule\":[{text}]}"
        )
        slots = form.to_net("ann").slots
        expect slots == [Slot { start, minutes: 5 }] and slots.map(slot_form) == form.schedule
        start += 1
      }
    }
  }
}

test "a net that makes no sense is refused" {
  with_server(() => {
    ann = joined("W1ANN")
    for form in [
      net_form(" ", ["monday 19:00"]),
      net_form("Valley", ["monday 19:00"], quota: 0),
      net_form("Valley", ["monday 19:00"], minutes: 0),
      net_form("Valley", ["monday 24:00"]),
      net_form("Valley", ["monday 19:00:30"]),
      net_form("Valley", ["someday 19:00"]),
      net_form("Valley", ["sunday 23:45", "monday 00:10"]),
    ] {
      expect ann.post("/nets", form).status() == 400
    }

    expect ann.get("/nets").int_at("items.size") == 0
  })
}

test "a manager has a limited number of nets, which are listed in pages" {
  with_server(() => {
    ann = joined("W1ANN")
    for i in 0..50 {
      expect ann.post("/nets", net_form("Net {i}", [])).status() == 201
    }

    expect ann.post("/nets", net_form("One more", [])).text_at("error") == "too_many_nets"

    first = ann.get("/nets?limit=30")
    second = ann.get("/nets?from={first.text_at("next")}")
    expect first.int_at("items.size") == 30 and second.int_at("items.size") == 20
    expect second.text_at("items.0.name") == "Net 30" and second.json_at("next") == "null"
  })
}

test "a net may meet 28 times a week, and no more" {
  with_server(() => {
    ann = joined("W1ANN")
    for (meetings, status) in [(28, 201), (29, 400)] {
      times = List.filled_by(meetings, i => "monday 19:{i.zero_pad(2)}")
      form = net_form("Valley", times.map(text => text[..]), minutes: 1)
      expect ann.post("/nets", form).status() == status
    }
  })
}

test "a moved meeting is a new one, and one that's moved back still has its handovers" {
  with_server(() => {
    (board, first) = on_air()
    _ = board.claim_valley(first, "W1BOB")
    expect confirm_count(board.bob, first).status() == 200
    second = board.send("Salem")
    expect board.arrival(second) == march(8, "18:30")

    _ = board.edit_valley(time: "18:01")
    expect board.claim_valley(second, "W1BOB", march(1, "18:01")).status() == 200
    expect board.traffic_ids() == [first] and board.traffic_ids(march(1, "18:01")) == [second]

    _ = board.edit_valley(time: "18:00")
    expect board.is_waiting(second) and board.arrival(second) == march(8, "18:30")
  })
}
