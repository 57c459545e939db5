// A claim gives its receiver three tries at the word count.
import tasks
import server/scenarios { Reply, kill, set_disk_fault, start, wait }
import ./boards { Board, claimed_for_bob, claimed_for_bob_alone }
import ./dates { march }
import ./scenes {
  cancel_meeting, claim_offer, confirm_count, give_days, go_away, release_claim, with_server,
}

with scenarios

fn tries_left(reply: Reply) -> Int {
  expect reply.status() == 409 and reply.text_at("error") == "word_count_mismatch"
  reply.int_at("tries_left")
}

test "a receiver can't take a message by trying every count" {
  with_server(() => {
    (board, id) = claimed_for_bob()
    for guess in 1..=22 { _ = confirm_count(board.bob, id, guess) }

    expect board.message(id).text_at("holder") == "W1ANN"
  })
}

test "wrong counts outlast a restart, and are shown with the handover" {
  with_server(() => {
    (board, id) = claimed_for_bob()
    expect tries_left(confirm_count(board.bob, id, 3)) == 2
    expect tries_left(confirm_count(board.bob, id, 5)) == 1
    expect confirm_count(board.bob, id, -4).status() == 400

    kill()
    start([])
    expect board.message(id).int_at("wrong_counts") == 2
    expect confirm_count(board.bob, id).text_at("holder") == "W1BOB"
    message = board.message(id)
    expect message.int_at("custody.1.wrong_counts") == 2 and message.int_at("wrong_counts") == 0
  })
}

test "the third wrong count is a miss, and a new claim has three fresh tries" {
  with_server(() => {
    (board, id) = claimed_for_bob()
    for guess in 1..=3 {
      expect tries_left(confirm_count(board.bob, id, guess)) == 3 - guess
    }

    message = board.message(id)
    expect message.text_at("holder") == "W1ANN" and message.text_at("status") == "waiting"
    expect message.int_at("missed_hops.size") == 1 and message.int_at("wrong_counts") == 0
    expect message.int_at("missed_hops.0.wrong_counts") == 3
    expect message.text_at("missed_hops.0.ends") == "2027-03-01T18:30:00Z"
    expect confirm_count(board.bob, id).status() == 404

    expect board.ann.get("/offers").text_at("items.0.offered_hop.starts") == "2027-03-01T18:00:00Z"
    expect board.claim_valley(id, "W1BOB").status() == 200
    expect tries_left(confirm_count(board.bob, id, 5)) == 2
    expect confirm_count(board.bob, id).status() == 200
  })
}

test "a missed meeting records its claim's wrong counts, and so does a release" {
  with_server(() => {
    (board, id) = claimed_for_bob()
    for guess in [1, 2] { _ = confirm_count(board.bob, id, guess) }

    expect release_claim(board.ann, id).status() == 200
    released = board.message(id)
    expect released.int_at("wrong_counts") == 0 and released.int_at("missed_hops.size") == 1
    expect released.int_at("missed_hops.0.wrong_counts") == 2

    _ = board.claim_valley(id, "W1BOB")
    expect tries_left(confirm_count(board.bob, id, 1)) == 2
    wait(26m)
    missed = board.message(id)
    expect missed.int_at("wrong_counts") == 0 and missed.int_at("missed_hops.1.wrong_counts") == 1
  })
}

test "of twenty counts that are sent at once, just three are tried" {
  with_server(() => {
    (board, id) = claimed_for_bob()
    replies = simulate(only: [], () => {
      tasks.map_index(20, i => confirm_count(board.bob, id, 11 + i))
    })

    expect replies.count(reply => reply.status() == 404) == 17
    expect replies.filter(reply => reply.status() != 404).map(tries_left).sorted() == [0, 1, 2]
    expect board.message(id).int_at("missed_hops.size") == 1
  })
}

test "a repeat under the same idempotency key uses no try, even after the claim has ended" {
  with_server(() => {
    (board, id) = claimed_for_bob()
    for guess in 1..=3 {
      bob = board.bob.with_header("idempotency-key", "try {guess}")
      for _ in 0..2 {
        expect tries_left(confirm_count(bob, id, guess)) == 3 - guess
      }
    }

    _ = board.claim_valley(id, "W1BOB")
    bob = board.bob.with_header("idempotency-key", "try 3")
    expect tries_left(confirm_count(bob, id, 3)) == 0
    expect board.message(id).int_at("wrong_counts") == 0
  })
}

test "a used idempotency key can't be used to try another count" {
  with_server(() => {
    (board, id) = claimed_for_bob()
    bob = board.bob.with_header("idempotency-key", "once")
    expect tries_left(confirm_count(bob, id, 1)) == 2
    for guess in 2..=5 {
      expect confirm_count(bob, id, guess).text_at("error") == "key_reused"
    }

    expect board.message(id).int_at("wrong_counts") == 1
  })
}

test "whatever fails, a count that's called wrong has been saved, and its retry uses no try" {
  with_server(() => {
    (board, id) = claimed_for_bob()
    bob = board.bob.with_header("idempotency-key", "garbled")
    first = simulate(() => confirm_count(bob, id, 3))
    if first.end is :status(409) { expect board.message(id).int_at("wrong_counts") == 1 }

    expect tries_left(confirm_count(bob, id, 3)) == 2
    expect board.message(id).int_at("wrong_counts") == 1
  })
}

test "while nothing can be saved, a wrong count can't be told from the right one" {
  with_server(() => {
    (board, id) = claimed_for_bob()
    set_disk_fault(:full)
    for guess in 1..=5 { expect confirm_count(board.bob, id, guess).status() == 507 }
  })
}

// ## Claims that end early

// The message is waiting, after one miss at today's Valley.
fn expect_one_miss(message: Reply, wrong_counts: Int) {
  expect message.text_at("status") == "waiting" and message.int_at("wrong_counts") == 0
  expect message.int_at("missed_hops.size") == 1
  expect message.int_at("missed_hops.0.wrong_counts") == wrong_counts
  expect message.text_at("missed_hops.0.starts") == march(1, "18:00")
  expect message.text_at("missed_hops.0.ends") == march(1, "18:30")
}

test "a receiver can't wipe their wrong counts by going away or leaving" {
  with_server(() => {
    (board, id) = claimed_for_bob_alone()
    for guess in [1, 2] { _ = confirm_count(board.bob, id, guess) }

    _ = go_away(board.bob, [(march(1, "18:00"), march(1, "18:01"))])
    _ = go_away(board.bob, [])
    expect_one_miss(board.message(id), wrong_counts: 2)
    expect board.traffic_ids().is_empty()

    expect board.claim_valley(id, "W1BOB").status() == 200
    expect tries_left(confirm_count(board.bob, id, 3)) == 2
    _ = board.bob.delete("/me/nets/{board.valley}")
    _ = board.bob.put("/me/nets/{board.valley}", "")
    expect board.claim_valley(id, "W1BOB").status() == 200
    expect confirm_count(board.bob, id).status() == 200

    kill()
    start([])
    message = board.message(id)
    expect message.int_at("missed_hops.size") == 2 and message.int_at("custody.1.wrong_counts") == 0
    expect [0, 1].map(i => message.int_at("missed_hops.{i}.wrong_counts")) == [2, 1]
  })
}

type Ending = release | holder_away | cancel | strike_off | move | cut_short | new_days

fn end_claim(board: Board, id: Str, ending: Ending) {
  reply = match ending {
    :release => release_claim(board.ann, id)
    :holder_away => go_away(board.ann, [(march(1, "18:00"), march(1, "19:00"))])
    :cancel => cancel_meeting(board.ann, board.valley, march(1, "18:00"))
    :strike_off => board.ann.delete("/nets/{board.valley}/operators/W1BOB")
    :move => board.edit_valley(time: "19:00")
    :cut_short => board.edit_valley(minutes: 3)
    :new_days => give_days(board.bob, board.valley, ["tuesday"])
  }

  expect reply.status() == if ending is :strike_off | :new_days { 204 } else { 200 }
}

test "however a claim ends early, it's a miss just if it has had a wrong count" {
  (ending, is_miscounted) = (each(Ending.all), each(true, false))
  with_server(() => {
    (board, id) = claimed_for_bob_alone()
    if is_miscounted { _ = confirm_count(board.bob, id, 5) }
    end_claim(board, id, ending)

    message = board.message(id)
    if is_miscounted {
      expect_one_miss(message, wrong_counts: 1)
    } else {
      expect message.text_at("status") == "waiting" and message.int_at("missed_hops.size") == 0
    }
  })
}

test "an edit that lengthens a meeting and ends a claim there leaves the miss its old end" {
  with_server(() => {
    (board, id) = claimed_for_bob_alone()
    _ = board.edit_valley(quota: 2)
    newer = board.send("Salem")
    _ = claim_offer(board.ann, newer)
    for sent in [id, newer] { _ = confirm_count(board.bob, sent, 5) }

    _ = board.edit_valley(quota: 1, minutes: 45)
    kept = board.message(id)
    expect kept.text_at("claimed_hop.ends") == march(1, "18:45")
    expect kept.int_at("wrong_counts") == 1 and kept.int_at("missed_hops.size") == 0
    expect_one_miss(board.message(newer), wrong_counts: 1)
  })
}

test "wrong counts that race with the end of their claim are all kept" {
  ending = each(Ending.release, Ending.new_days)
  with_server(() => {
    (board, id) = claimed_for_bob_alone()
    were_tried = simulate(only: [], () => tasks.map_index(3, i => {
      if i == 1 {
        end_claim(board, id, ending)
        false
      } else {
        confirm_count(board.bob, id, i).text_at("error") == "word_count_mismatch"
      }
    }))

    match were_tried.count(was_tried => was_tried) {
      0 => expect board.message(id).int_at("missed_hops.size") == 0
      tried => expect_one_miss(board.message(id), wrong_counts: tried)
    }
  })
}
