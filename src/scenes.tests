// Steps for the tests that run the real server on a simulated network, disk and clock. Each scene
// starts on Monday 2027-03-01, just after 09:00 UTC.
import json
import server/scenarios { Reply, TestClient, anonymous, as_user, move_clock }
import ./dates { march }
import ./main

pub fn with_server(scene: fn()) { scenarios.run(main.main, scene) }

pub fn credentials(call_sign: Str) -> Text {
  json.object().put("call_sign", call_sign).put("password", "a long password").finish()
}

pub fn joined(call_sign: Str) -> TestClient {
  as_user(call_sign).with_login(anonymous().post("/join", credentials(call_sign)))
}

pub fn logged_in(call_sign: Str) -> TestClient {
  as_user(call_sign).with_login(anonymous().post("/login", credentials(call_sign)))
}

// Each of `times` is written as "monday 19:00".
pub fn net_form(name: Str, times: [Str], quota: Int = 10, minutes: Int = 30) -> Text {
  slots = times.map(text => {
    (day, time) = text.cut(' ')
    json.object().put("day", day).put("time", time else "").put("minutes", minutes).finish()
  })

  "\{\"name\":{json.quote(name)},\"frequency\":\"3.975 MHz\",\"quota\":{quota},"
    + "\"schedule\":[{slots.join(",")}]}"
}

// The first operator enters the net, and they all attend it. Returns its id.
pub fn add_net(operators: [TestClient], form: Str) -> Text {
  id = operators[0].post("/nets", form).text_at("id")
  for operator in operators { expect operator.put("/me/nets/{id}", "").status() == 204 }

  id
}

fn meeting_form(starts: Str) -> Text { json.object().put("starts", starts).finish() }

pub fn cancel_meeting(manager: TestClient, net: Str, starts: Str) -> Reply {
  manager.post("/nets/{net}/cancel", meeting_form(starts))
}

pub fn restore_meeting(manager: TestClient, net: Str, starts: Str) -> Reply {
  manager.post("/nets/{net}/restore", meeting_form(starts))
}

// `paging` is written as "&limit=2".
pub fn ask_for_traffic(reader: TestClient, net: Str, starts: Str, paging: Str = "") -> Reply {
  reader.get("/nets/{net}/traffic?starts={starts}{paging}")
}

pub fn give_days(operator: TestClient, net: Str, days: List<Text>) -> Reply {
  operator.put("/me/nets/{net}", json.object().put("days", days).finish())
}

pub fn periods_json(periods: [(Text, Text)]) -> Text {
  items =
    periods.map(((from, until)) => json.object().put("from", from).put("until", until).finish())
  "[{items.join(",")}]"
}

pub fn go_away(operator: TestClient, periods: [(Text, Text)]) -> Reply {
  operator.put("/me/away", "\{\"away\":{periods_json(periods)}}")
}

pub fn cover(operator: TestClient, towns: List<Text>) {
  expect operator.put("/me/towns", json.object().put("towns", towns).finish()).status() == 200
}

const four_words = "HOME SUNDAY X LOVE"

pub fn message_form(town: Str, text: Str = four_words) -> Text {
  json.object().put("town", town).put("addressee", "Gran, 4 Elm St").put("text", text).finish()
}

// Returns its id.
pub fn send_message(sender: TestClient, town: Str, text: Str = four_words) -> Text {
  sender.post("/messages", message_form(town, text)).text_at("id")
}

// Cal delivers to Salem. Ann can reach him through Bob on Monday, or by herself on Tuesday.
pub data Board {
  ann: TestClient,
  bob: TestClient,
  cal: TestClient,
  valley: Text,
  hill: Text,
  coast: Text,
}

pub fn Board.new(valley_quota: Int = 10) -> Board {
  (ann, bob, cal) = (joined("W1ANN"), joined("W1BOB"), joined("W1CAL"))
  valley = add_net([ann, bob], net_form("Valley", ["monday 18:00"], quota: valley_quota))
  hill = add_net([bob, cal], net_form("Hill", ["monday 20:00"]))
  coast = add_net([cal, ann], net_form("Coast", ["tuesday 19:00"]))
  cover(cal, ["Salem"])
  Board { ann, bob, cal, valley, hill, coast }
}

// Ann sends a message of four words. Returns its id.
pub fn Board.send_to_salem(self) -> Text { send_message(@ann, "Salem") }

pub fn claim_form(net: Str, starts: Str, to: Str) -> Text {
  json.object().put("net", net).put("starts", starts).put("to", to).finish()
}

pub fn make_claim(holder: TestClient, id: Str, form: Str) -> Reply {
  holder.post("/messages/{id}/claim", form)
}

// Claims the first hop of the message's route.
pub fn claim_offer(holder: TestClient, id: Str) -> Reply {
  message = holder.get("/messages/{id}")
  [net, starts, to] = ["net", "starts", "to"].map(field => message.text_at("route.hops.0.{field}"))
    else panic("there are three")
  reply = make_claim(holder, id, claim_form(net, starts, to))
  expect reply.status() == 200
  reply
}

pub fn release_claim(holder: TestClient, id: Str) -> Reply { holder.delete("/messages/{id}/claim") }

pub fn first_action(holder: TestClient) -> Text { holder.get("/offers").text_at("items.0.action") }

pub fn confirm_count(receiver: TestClient, id: Str, word_count: Int = 4) -> Reply {
  receiver.post("/messages/{id}/confirm", json.object().put("word_count", word_count).finish())
}

pub fn deliver_message(holder: TestClient, id: Str) -> Reply {
  holder.post("/messages/{id}/deliver", "")
}

// A board with several receivers on a net that's on the air. It's Monday at 18:05, and Valley meets
// from 18:00 to 18:30 with a quota of 1. Ann manages it, and holds `id`, of four words, for Salem.
pub data OnAir {
  ann: TestClient,
  bob: TestClient,
  cal: TestClient,
  valley: Text,
  coast: Text,
  id: Text,
}

pub fn OnAir.new() -> OnAir {
  move_clock(9h + 5m)
  [ann, bob, cal, dee, eve] =
    ["W1ANN", "W1BOB", "W1CAL", "W1DEE", "W1EVE"].map(joined) else panic("there are five")
  valley = add_net([ann, bob, cal, dee], net_form("Valley", ["monday 18:00"], quota: 1))
  coast = add_net([cal, dee, eve], net_form("Coast", ["tuesday 19:00"]))
  for (operator, town) in [(bob, "Salem"), (cal, "Salem"), (eve, "Troy")] {
    cover(operator, [town])
  }

  id = send_message(ann, "Salem")
  OnAir { ann, bob, cal, valley, coast, id }
}

// The same, once Bob alone delivers to Salem, and Ann has claimed today's Valley to him.
pub fn OnAir.claimed_for_bob_alone() -> OnAir {
  board = OnAir()
  cover(board.cal, [])
  expect board.claim_to("W1BOB").status() == 200
  board
}

// Ann claims today's Valley for the message.
pub fn OnAir.claim_to(self, to: Str) -> Reply {
  make_claim(@ann, @id, claim_form(@valley, "2027-03-01T18:00:00Z", to))
}

pub fn OnAir.traffic_size(self) -> Int {
  ask_for_traffic(@ann, @valley, march(1, "18:00")).int_at("items.size")
}

pub fn OnAir.message(self) -> Reply { @ann.get("/messages/{@id}") }

// Ann manages Valley, which meets every day from 18:00 to 18:30 with a quota of 1, and which she,
// Bob and Cal attend. Eve manages Coast, where she meets Cal on Tuesdays and Fridays at 19:00. Ann
// holds a message for Salem, where Bob delivers, and one for Troy, where Eve does.
pub data Daily {
  ann: TestClient,
  bob: TestClient,
  cal: TestClient,
  eve: TestClient,
  valley: Text,
  coast: Text,
  salem: Text,
  troy: Text,
}

pub fn Daily.new() -> Daily {
  [ann, bob, cal, eve] =
    ["W1ANN", "W1BOB", "W1CAL", "W1EVE"].map(joined) else panic("there are four")
  valley = add_net([ann, bob, cal], daily_form())
  coast = add_net([eve, cal], net_form("Coast", ["tuesday 19:00", "friday 19:00"]))
  cover(bob, ["Salem"])
  cover(eve, ["Troy"])
  salem = send_message(ann, "Salem")
  troy = send_message(ann, "Troy")
  Daily { ann, bob, cal, eve, valley, coast, salem, troy }
}

pub fn daily_form(quota: Int = 1, minutes: Int = 30, time: Str = "18:00") -> Text {
  days = ["monday", "tuesday", "wednesday", "thursday", "friday", "saturday", "sunday"]
  times = days.map(day => "{day} {time}")
  net_form("Valley", times.map(text => text[..]), quota, minutes)
}

pub fn Daily.edit_valley(self, quota: Int = 1, minutes: Int = 30, time: Str = "18:00") -> Reply {
  reply = @ann.put("/nets/{@valley}", daily_form(quota, minutes, time))
  expect reply.status() == 200
  reply
}

pub fn Daily.message(self, id: Str) -> Reply { @ann.get("/messages/{id}") }
pub fn Daily.arrival(self, id: Str) -> Text { @message(id).text_at("route.arrives") }

// Returns true if the message has no claim, and hasn't missed a hop.
pub fn Daily.is_waiting(self, id: Str) -> Bool {
  message = @message(id)
  message.text_at("status") == "waiting" and message.int_at("missed_hops.size") == 0
}

// Ann claims Valley's meeting of March 1.
pub fn Daily.claim_today(self, id: Str, to: Str) -> Reply {
  make_claim(@ann, id, claim_form(@valley, march(1, "18:00"), to))
}
