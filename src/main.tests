// Tests of the whole server. They find each route by themselves, including any that's added.
import time
import server/access_test { Customer }
import server/request_search
import server/scenarios { TestClient, kill, move_clock, start, wait }
import ./boards { triangle }
import ./dates { after_monday_begins, march }
import ./scenes {
  add_net, ask_for_traffic, cancel_meeting, claim_offer, confirm_count, cover, deliver_message,
  give_days, go_away, joined, logged_in, net_form, release_claim, restore_meeting, send_message,
  with_server,
}

with scenarios

// A customer is two operators who share a net, which is on the air, and some messages between them.
fn set_up_customer(name: Str) -> Customer {
  (sender, receiver, spare) = (joined("W1{name}"), joined("W2{name}"), logged_in("W1{name}"))
  net = add_net([sender, receiver], net_form("Valley", ["monday 09:00"]))
  _ = sender.put("/nets/{net}", net_form("Valley", ["monday 09:00", "monday 10:00"], quota: 5))
  _ = cancel_meeting(sender, net, march(8, "09:00"))
  _ = restore_meeting(sender, net, march(8, "09:00"))

  _ = give_days(receiver, net, ["monday"])
  _ = go_away(receiver, [(march(2, "00:00"), march(20, "00:00"))])
  cover(receiver, ["{name} town"])
  ids = List.filled_by(4, _ => { send_message(sender, "{name} town", "HELLO {name}") })

  for id in ids { _ = claim_offer(sender, id) }

  _ = release_claim(sender, ids[0])
  for id in ids[1..3] { _ = confirm_count(receiver, id, 2) }

  _ = deliver_message(receiver, ids[1])
  _ = ask_for_traffic(sender, net, march(1, "09:00"))

  cover(sender, ["{name} home"])
  _ = claim_offer(receiver, send_message(receiver, "{name} home"))
  Customer {
    people: [sender, receiver],
    leavers: [(spare, spare.new_request("POST", "/logout", ""))],
  }
}

test "each route keeps strangers apart" {
  set_time_limit(5m)
  access_test.run(with_server, set_up_customer, [
    // Nets and their rosters are public, and anyone may attend one.
    :shared("GET /nets"),
    :shared("GET /nets/:id"),
    :shared("GET /nets/:id/operators"),
    :shared("/me/nets/:id"),
  ])
}

// This fails if a generated request breaks a rule in state.stet, causes a panic or gets a 500.
test "no sequence of requests breaks a rule" (seed: request_search.Seed) {
  request_search.run(with_server, seed, set_up_customer)
}

// ## The server against a plain model
//
// On the Board, Ann's messages go to Cal. Times are in minutes from the beginning of Monday.

type Who = ann | bob | cal
type Which = Int where 0 <= it < 2

// `start_relay` claims a hop and waits for its meeting, which random steps would seldom do.
type Step =
  | claim_hop(Which)
  | start_relay(Which)
  | release(Which)
  | confirm(Which, Who)
  | miscount(Which)
  | deliver(Which)
  | skip_an_hour
  | crash

type Steps = List<Step> where it.size <= 16

data ModelHop { starts: Int, to: Who, wrong_counts: Int = 0 }

data ModelMessage {
  chain: List<Who> = [:ann],
  hop: ModelHop? = none,
  misses: Int = 0,
  is_delivered: Bool = false,
}

// `passed` has the start of the meeting for each handover. No two nets start together.
data Model { now: Int = 9 * 60, messages: List<ModelMessage>, passed: List<Int> = [] }

const valley_starts = 18 * 60
const hill_starts = 20 * 60
const coast_starts = 43 * 60

fn ModelMessage.holder(self) -> Who { @chain[@chain.size - 1] }

// The start of the net's first meeting that has room and ends after `ready`.
fn Model.next_start(self, first: Int, ready: Int) -> Int {
  quota = if first == valley_starts { 1 } else { 10 }
  var starts = first
  while starts + 30 <= ready
      or @passed.count(at => at == starts)
          + @messages.count(message => message.hop?.starts == starts)
        >= quota {
    starts += 7 * 24 * 60
  }

  starts
}

// Tries both ways round the triangle.
fn Model.offer(self, holder: Who) -> ModelHop? {
  if holder is :cal { return none }
  (own_net, other, others_net) = if holder is :ann {
    (coast_starts, Who.bob, hill_starts)
  } else {
    (hill_starts, Who.ann, coast_starts)
  }

  (direct, valley) = (@next_start(own_net, @now), @next_start(valley_starts, @now))
  if direct < @next_start(others_net, valley + 30) {
    ModelHop { starts: direct, to: :cal }
  } else {
    ModelHop { starts: valley, to: other }
  }
}

fn Model.skip(edit self, minutes: Int) {
  move_clock(1m * minutes)
  @now += minutes
  for edit message in @messages {
    if message.hop is some(hop) and hop.starts + 30 <= @now {
      message.hop = none
      message.misses += 1
    }
  }

  wait(2s)  // for the job that saves a miss
}

fn Model.take_step(edit self, step: Step, clients: [TestClient], ids: [Text]) {
  match step {
    :claim_hop(i) | :start_relay(i) => {
      holder = @messages[i].holder()
      if @messages[i].hop is none and @offer(holder) is some(hop) {
        _ = claim_offer(clients[Int(holder)], ids[i])
        @messages[i].hop = hop
      }

      if step is :start_relay(_) and @messages[i].hop is some(hop) and hop.starts > @now {
        @skip(hop.starts - @now)
      }
    }
    :release(i) => {
      reply = release_claim(clients[Int(@messages[i].holder())], ids[i])
      expect (reply.status() == 200) == (@messages[i].hop is not none)
      @messages[i].hop = none
    }
    :confirm(i, who) => {
      status = confirm_count(clients[Int(who)], ids[i]).status()
      if @messages[i].hop is some(hop) and hop.to == who and hop.starts <= @now {
        expect status == 200
        @passed.push(hop.starts)
        @messages[i].chain.push(who)
        @messages[i].hop = none
      } else {
        expect status is 403 | 404 | 409
      }
    }
    :miscount(i) => if @messages[i].hop is some(hop) {
      expect confirm_count(clients[Int(hop.to)], ids[i], 3).status() == 409
      if hop.starts > @now { return }
      if hop.wrong_counts < 2 {
        @messages[i].hop = ModelHop { ..hop, wrong_counts: hop.wrong_counts + 1 }
      } else {
        @messages[i].hop = none
        @messages[i].misses += 1
      }
    }
    :deliver(i) => {
      holder = @messages[i].holder()
      is_delivered = deliver_message(clients[Int(holder)], ids[i]).status() == 200
      expect is_delivered == (holder is :cal and not @messages[i].is_delivered)
      if is_delivered { @messages[i].is_delivered = true }
    }
    :skip_an_hour => @skip(60)
    :crash => {
      kill()
      start([])
    }
  }
}

fn Model.compare(self, clients: [TestClient], ids: [Text]) {
  offers = clients.map(client => client.get("/offers"))
  for i, message in @messages {
    for who in Who.all {
      expect offers[Int(who)].contains(ids[i])
        == (who == message.holder() and not message.is_delivered)
    }

    shown = clients[0].get("/messages/{ids[i]}")
    expect shown.int_at("missed_hops.size") == message.misses
    expect (shown.text_at("status") == "claimed") == (message.hop is not none)
    for at, who in message.chain {
      expect shown.text_at("custody.{at}.operator") == "W1{who.name.upper_ascii()}"
    }

    if (message.hop else @offer(message.holder())) is some(hop) {
      expect time.parse(shown.text_at("route.hops.0.starts"))
        == after_monday_begins(1m * hop.starts)
      expect shown.text_at("route.hops.0.to") == "W1{hop.to.name.upper_ascii()}"
    }
  }
}

fn follow(steps: [Step]) {
  with_server(() => {
    board = triangle(valley_quota: 1)
    ids = [board.send("Salem"), board.send("Salem")]
    var model = Model { messages: [ModelMessage {}, ModelMessage {}] }
    for step in steps {
      model.take_step(step, log_everyone_in(), ids)
      model.compare(log_everyone_in(), ids)
    }
  })
}

// Sessions last for 30 days, and the steps can take longer.
fn log_everyone_in() -> List<TestClient> {
  ["W1ANN", "W1BOB", "W1CAL"].map(call_sign => logged_in(call_sign))
}

test "the server agrees with a plain model" (steps: Steps) {
  set_time_limit(5m)
  follow(steps)
}

test "the server agrees with the model through a full meeting, a miss and two deliveries" {
  follow([
    :start_relay(0),
    :claim_hop(1),
    :confirm(0, :bob),
    :start_relay(0),
    :skip_an_hour,
    :crash,
    :start_relay(1),
    :miscount(1),
    :confirm(1, :cal),
    :deliver(1),
    :start_relay(0),
    :confirm(0, :cal),
    :deliver(0),
  ])
}
