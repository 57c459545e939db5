import server/scenarios
import ./boards { on_air, triangle }
import ./dates { march, tonight }
import ./scenes {
  confirm_count, cover, deliver_message, joined, message_form, release_claim, with_server,
}

with scenarios

test "a sender sees the earliest route, and the start of the chain of custody" {
  with_server(() => {
    board = triangle()
    message = board.message(board.send("Salem"))
    expect message.text_at("holder") == "W1ANN" and message.text_at("status") == "waiting"
    expect message.int_at("word_count") == 4
    expect message.int_at("route.hops.size") == 2
    expect message.text_at("route.hops.0.starts") == "2027-03-01T18:00:00Z"
    expect message.text_at("route.hops.0.to") == "W1BOB"
    expect message.text_at("route.hops.1.net_name") == "Hill"
    expect message.text_at("route.deliverer") == "W1CAL"
    expect message.text_at("route.arrives") == "2027-03-01T20:30:00Z"
    expect message.int_at("custody.size") == 1 and message.text_at("custody.0.event") == "sent"
  })
}

test "a message with no route waits until there is one" {
  with_server(() => {
    board = triangle()
    id = board.send("New  London")
    expect board.message(id).json_at("route") == "null"

    cover(board.bob, ["new london"])
    expect board.message(id).text_at("route.deliverer") == "W1BOB"
  })
}

test "a town is found however its i's and apostrophes were typed, and is shown as typed" {
  with_server(() => {
    board = triangle()
    cover(board.bob, ["İzmir", "Diyarbakır", "Coeur d'Alene"])
    for town in ["İZMİR", "izmir", "DIYARBAKIR", "Coeur d’Alene"] {
      id = board.send(town)
      message = board.message(id)
      expect message.text_at("route.deliverer") == "W1BOB" and message.text_at("town") == town
    }

    id = board.send("Coeur dAlene")
    expect board.message(id).json_at("route") == "null"
    expect board.bob.get("/me").json_at("towns") == `["Coeur d'Alene","Diyarbakır","İzmir"]`
  })
}

test "a sender lists their own messages, newest first, and nobody else can read them" {
  with_server(() => {
    board = triangle()
    (first, second) = (board.send("Salem"), board.send("Salem"))
    sent = board.ann.get("/messages")
    expect sent.text_at("items.0.id") == second and sent.text_at("items.1.id") == first
    expect board.bob.get("/messages").int_at("items.size") == 0
    expect board.bob.get("/messages/{first}").status() == 404
  })
}

test "a message needs a town and some words, and a sender has a quota" {
  with_server(() => {
    ann = joined("W1ANN")
    expect ann.post("/messages", message_form(" ")).status() == 400
    expect ann.post("/messages", message_form("Salem", " \u{a0}")).status() == 400
    expect ann.post("/messages", message_form("Salem", "A".repeat(2_001))).status() == 400
    for _ in 0..1_000 {
      expect ann.post("/messages", message_form("Salem")).status() == 201
    }

    expect ann.post("/messages", message_form("Salem")).text_at("error") == "too_many_messages"
  })
}

test "a message counts toward its sender's quota until it's delivered, whoever holds it" {
  with_server(() => {
    (board, id) = on_air()
    form = message_form("Salem")
    for _ in 0..999 { expect board.ann.post("/messages", form).status() == 201 }

    refused = board.ann.post("/messages", form)
    expect refused.status() == 409 and refused.text_at("error") == "too_many_messages"

    expect board.claim_valley(id, "W1BOB").status() == 200
    expect confirm_count(board.bob, id).status() == 200
    expect board.ann.post("/messages", form).text_at("error") == "too_many_messages"

    expect deliver_message(board.bob, id).status() == 200
    expect board.ann.post("/messages", form).status() == 201
    expect board.ann.post("/messages", form).text_at("error") == "too_many_messages"
  })
}

test "a town is limited in characters, and an addressee and a text in bytes" {
  with_server(() => {
    too_long = each("nothing", "town", "addressee", "text")
    var form = json.object()
    for (field, length) in [("town", 100), ("addressee", 250), ("text", 1_000)] {
      form = form.put(field, "\u{e9}".repeat(length) + if field == too_long { "A" } else { "" })
    }

    ann = joined("W1ANN")
    reply = ann.post("/messages", form.finish())
    if too_long == "nothing" {
      expect ann.get("/messages/{reply.text_at("id")}").int_at("word_count") == 1
    } else {
      expect reply.status() == 400
    }
  })
}

test "a past hop keeps its times, and is shown with its net's present name and frequency" {
  with_server(() => {
    (board, id) = on_air()
    _ = board.claim_valley(id, "W1BOB")
    _ = confirm_count(board.bob, id, 5)
    _ = release_claim(board.ann, id)
    _ = board.claim_valley(id, "W1BOB")
    expect confirm_count(board.bob, id).status() == 200

    closed = `{"name":"Vale","frequency":"7.230 MHz","quota":1,"schedule":[]}`
    expect board.ann.put("/nets/{board.valley}", closed).status() == 200
    message = board.message(id)
    for hop in ["missed_hops.0", "custody.1.hop"] {
      expect message.text_at("{hop}.net_name") == "Vale"
      expect message.text_at("{hop}.frequency") == "7.230 MHz"
      expect message.text_at("{hop}.starts") == tonight
      expect message.text_at("{hop}.ends") == march(1, "18:30")
    }
  })
}
