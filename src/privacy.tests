// Rule 7 of NOTES.md. The scene is played twice, with different addressees, texts and word counts.
// Those who haven't held the messages then try every route, and have to be sent the same in both.
import json
import server/scenarios { Reply, anonymous, wait }
import server/two_worlds
import ./boards { Board, triangle }
import ./dates { march }
import ./scenes {
  ask_for_traffic, attend_net, cancel_meeting, claim_offer, confirm_count, cover, deliver_message,
  go_away, release_claim, restore_meeting, with_server,
}

with scenarios

// Ann sends six messages, and leaves each at a different stage. Cal never holds one. The first is
// claimed for him, at a meeting that's on the air. Returns her list of them, which is newest first.
fn send_messages(board: Board, addressee: Str, word: Str, count: Int) -> Reply {
  text = "{word} ".repeat(count)
  towns = ["Salem", "Salem", "Salem", "Salem", "Dover", "Nowhere"]
  [for_cal, released, missed, claimed, delivered, _] = towns.map(town => {
    form = json.object().put("town", town).put("addressee", addressee).put("text", text)
    board.ann.post("/messages", form.finish()).text_at("id")
  }) else panic("there are six")

  wait(9h)
  for id in [missed, claimed, delivered] {
    _ = claim_offer(board.ann, id)
    expect confirm_count(board.bob, id, count).status() == 200
  }

  expect deliver_message(board.bob, delivered).status() == 200
  _ = claim_offer(board.bob, missed)

  wait(25h)
  for (holder, id) in [(board.ann, for_cal), (board.ann, released), (board.bob, claimed)] {
    expect claim_offer(holder, id).text_at("claimed_hop.to") == "W1CAL"
  }

  expect release_claim(board.ann, released).status() == 200
  board.ann.get("/messages")
}

test "no reply depends on the words of a message that its caller hasn't held" {
  set_time_limit(5m)

  // The right count is meant to tell a receiver, so the scene sends its own confirmations.
  two_worlds.run(with_server, except: ["POST /messages/:id/confirm"], worlds => {
    board = triangle()
    coast = board.id_of_net("Coast")
    cover(board.bob, ["Dover"])
    outsiders = [board.cal, board.dee, anonymous()]
    sent = worlds.secretly_either(
      owner: board.ann,
      outsiders: outsiders,
      () => send_messages(board, "Gran, 4 Elm St", "LOVE", 7),
      () => send_messages(board, "Joe", "SUNDAY", 23),
    )

    ids = List.filled_by(6, i => sent.text_at("items.{5 - i}.id"))
    for guesses in [[0, 6, 8], [15, 22, 24]] {
      for i, id in ids {
        for outsider in outsiders {
          // A wrong guess mustn't be told whether it's high, low or close.
          for guess in guesses { _ = confirm_count(outsider, id, guess) }

          // Nor may a right one stand out, unless it's the receiver's, on the air.
          if i > 0 { _ = confirm_count(outsider, id, 7) }
        }
      }

      // Cal has used up his tries.
      expect claim_offer(board.ann, ids[0]).text_at("claimed_hop.to") == "W1CAL"
    }

    _ = confirm_count(outsiders[1], ids[0], 7)
    expect confirm_count(board.cal, ids[0], 1).text_at("error") == "word_count_mismatch"
    expect confirm_count(board.cal, ids[3], 1).text_at("error") == "not_on_air"

    // Cal manages Coast, attends Hill and joins Valley, so he's shown both claims and handovers.
    attend_net(board.cal, board.valley)
    meetings = [
      (coast, march(2, "19:00")),
      (board.id_of_net("Hill"), march(8, "20:00")),
      (board.valley, march(1, "18:00")),
    ]
    for (net, starts) in meetings {
      replies = outsiders.map(outsider => ask_for_traffic(outsider, net, starts))
      expect replies[0].int_at("items.size") > 0
    }

    // Only Cal manages Coast, or has a claim to end.
    for outsider in outsiders {
      _ = go_away(outsider, [(march(8, "00:00"), march(9, "00:00"))])
      _ = cancel_meeting(outsider, coast, march(9, "19:00"))
      _ = restore_meeting(outsider, coast, march(9, "19:00"))
    }
  })
}
