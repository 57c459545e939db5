// Steps for the tests that run the real server on a simulated network, disk and clock. Each scene
// starts on Monday 2027-03-01, just after 09:00 UTC.
import json
import server/scenarios { Reply, TestClient, anonymous, as_user }
import ./main

pub fn with_server(scene: fn()) { scenarios.run(main.main, scene) }

pub fn credentials(call_sign: Str, password: Str = "a long password") -> Text {
  json.object().put("call_sign", call_sign).put("password", password).finish()
}

pub fn joined(call_sign: Str) -> TestClient {
  as_user(call_sign).with_login(anonymous().post("/join", credentials(call_sign)))
}

pub fn logged_in(call_sign: Str) -> TestClient {
  as_user(call_sign).with_login(anonymous().post("/login", credentials(call_sign)))
}

// Each of `times` is written as "monday 19:00".
pub fn net_form(name: Str, times: [Str], quota: Int = 10, minutes: Int = 30) -> Text {
  slots = times.map(text => {
    (day, time) = text.cut(' ')
    json.object().put("day", day).put("time", time else "").put("minutes", minutes).finish()
  })

  "\{\"name\":{json.quote(name)},\"frequency\":\"3.975 MHz\",\"quota\":{quota},"
    + "\"schedule\":[{slots.join(",")}]}"
}

// The first operator enters the net, and they all attend it. Returns its id.
pub fn add_net(operators: [TestClient], form: Str) -> Text {
  id = operators[0].post("/nets", form).text_at("id")
  for operator in operators { attend_net(operator, id) }

  id
}

pub fn attend_net(operator: TestClient, net: Str) {
  expect operator.put("/me/nets/{net}", "").status() == 204
}

fn meeting_form(starts: Str) -> Text { json.object().put("starts", starts).finish() }

pub fn cancel_meeting(manager: TestClient, net: Str, starts: Str) -> Reply {
  manager.post("/nets/{net}/cancel", meeting_form(starts))
}

pub fn restore_meeting(manager: TestClient, net: Str, starts: Str) -> Reply {
  manager.post("/nets/{net}/restore", meeting_form(starts))
}

// `paging` is written as "&limit=2".
pub fn ask_for_traffic(reader: TestClient, net: Str, starts: Str, paging: Str = "") -> Reply {
  reader.get("/nets/{net}/traffic?starts={starts}{paging}")
}

pub fn give_days(operator: TestClient, net: Str, days: List<Text>) -> Reply {
  operator.put("/me/nets/{net}", json.object().put("days", days).finish())
}

pub fn periods_json(periods: [(Text, Text)]) -> Text {
  items =
    periods.map(((from, until)) => json.object().put("from", from).put("until", until).finish())
  "[{items.join(",")}]"
}

pub fn go_away(operator: TestClient, periods: [(Text, Text)]) -> Reply {
  operator.put("/me/away", "\{\"away\":{periods_json(periods)}}")
}

pub fn cover(operator: TestClient, towns: List<Text>) {
  expect operator.put("/me/towns", json.object().put("towns", towns).finish()).status() == 200
}

const four_words = "HOME SUNDAY X LOVE"

pub fn message_form(town: Str, text: Str = four_words) -> Text {
  json.object().put("town", town).put("addressee", "Gran, 4 Elm St").put("text", text).finish()
}

// Returns its id.
pub fn send_message(sender: TestClient, town: Str, text: Str = four_words) -> Text {
  sender.post("/messages", message_form(town, text)).text_at("id")
}

pub fn claim_form(net: Str, starts: Str, to: Str) -> Text {
  json.object().put("net", net).put("starts", starts).put("to", to).finish()
}

pub fn make_claim(holder: TestClient, id: Str, form: Str) -> Reply {
  holder.post("/messages/{id}/claim", form)
}

// Claims the first hop of the message's route.
pub fn claim_offer(holder: TestClient, id: Str) -> Reply {
  message = holder.get("/messages/{id}")
  [net, starts, to] = ["net", "starts", "to"].map(field => message.text_at("route.hops.0.{field}"))
    else panic("there are three")
  reply = make_claim(holder, id, claim_form(net, starts, to))
  expect reply.status() == 200
  reply
}

pub fn release_claim(holder: TestClient, id: Str) -> Reply { holder.delete("/messages/{id}/claim") }

pub fn first_action(holder: TestClient) -> Text { holder.get("/offers").text_at("items.0.action") }

pub fn confirm_count(receiver: TestClient, id: Str, word_count: Int = 4) -> Reply {
  receiver.post("/messages/{id}/confirm", json.object().put("word_count", word_count).finish())
}

pub fn deliver_message(holder: TestClient, id: Str) -> Reply {
  holder.post("/messages/{id}/deliver", "")
}
