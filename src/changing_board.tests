// Compares the server with a plain model, on generated boards whose nets, rosters, days, time away
// and towns change while messages are on their way. The model shares no code with the server. Its
// times are in hours from the beginning of the scene's Monday.
import json { Json }
import time
import server/scenarios { TestClient, kill, move_clock, start, wait }
import ./dates { after_monday_begins }
import ./scenes {
  ask_for_traffic, cancel_meeting, claim_form, claim_offer, confirm_count, cover, deliver_message,
  give_days, go_away, joined, logged_in, make_claim, release_claim, restore_meeting, send_message,
  with_server,
}

with scenarios

// ## The model

const week = 7 * 24

type Who = ann | bob | cal | dee
type Which = Int where 0 <= it < 3  // There are three nets, and three messages.
type Quota = Int where 1 <= it <= 3

// A net may meet at each of these hours, for the length that its schedule gives. 0 leaves one out.
const start_hours = [9, 12, 33]
type Length = Int where 0 <= it <= 3

// Nets only meet on Monday and Tuesday, which are days 0 and 1.
table DaySet | names: [Str]          | numbers: [Int] {
  all        | []                    | [0, 1]
  monday     | ["monday"]            | [0]
  tuesday    | ["sunday", "tuesday"] | [1]
  both       | ["tuesday", "monday"] | [0, 1]
  neither    | ["wednesday"]         | []
}

data Net {
  roster: List<Who>,
  lengths: [Length; 3],
  quota: Quota,
  cancelled: List<Int> = [],
  days: [DaySet; 4] = [:all; 4],
}

data Hop { net: Int, starts: Int, ends: Int, from: Who, to: Who, wrong_counts: Int = 0 }

data Message {
  sender: Who,
  passed: List<Hop> = [],
  claimed: Hop? = none,
  missed: List<Hop> = [],
  is_delivered: Bool = false,
}

data Absence { who: Who, from: Int, until: Int }

data Model {
  now: Int = 9,
  nets: List<Net>,
  deliverers: List<Who>,
  messages: List<Message>,
  away: List<Absence> = [],
  meetings: List<(Int, Int)> = [],  // the net and start of each that has ever had a claim
}

fn Message.chain(self) -> List<Who> { [@sender] + @passed.map(hop => hop.to) }
fn Message.last_holder(self) -> Who { @passed.last()?.to else @sender }

fn Model.load(self, hop: Hop) -> Int {
  @messages.count(message => {
    (message.claimed?.net == hop.net and message.claimed?.starts == hop.starts)
      or message.passed.any(other => other.net == hop.net and other.starts == hop.starts)
  })
}

fn Model.is_at(self, who: Who, hop: Hop) -> Bool {
  net = @nets[hop.net]
  net.roster.has(who)
    and net.days[Int(who)].numbers.has(hop.starts % week / 24)
    and not @away.any(gone => gone.who == who and gone.from <= hop.starts < gone.until)
}

fn Model.lists(self, hop: Hop) -> Bool {
  net = @nets[hop.net]
  slot = start_hours.find(hop.starts % week) else return false
  hop.starts < hop.ends
    and hop.ends == hop.starts + net.lengths[slot]
    and not net.cancelled.has(hop.starts)
    and @is_at(hop.from, hop)
    and @is_at(hop.to, hop)
}

fn Model.can_make(self, hop: Hop, ready: Int) -> Bool {
  ready < hop.ends and @lists(hop) and @load(hop) < @nets[hop.net].quota
}

// No step rules out a meeting more than two weeks ahead, and three messages can only fill three
// more.
fn Model.next_hop(self, net: Int, from: Who, to: Who, ready: Int) -> Hop? {
  for weeks in ready / week..ready / week + 7 {
    for slot, hour in start_hours {
      starts = weeks * week + hour
      hop = Hop { net, starts, ends: starts + @nets[net].lengths[slot], from, to }
      if @can_make(hop, ready) { return hop }
    }
  }

  none
}

// Tries every way that doesn't go back to one of the operators in `path`.
fn Model.earliest(self, path: List<Who>, ready: Int) -> Int? {
  holder = path[path.size - 1]
  if @deliverers.has(holder) { return ready }
  var arrivals = List<Int>()
  for to in Who.all.filter(who => not path.has(who)) {
    for net in 0..3 {
      hop = @next_hop(net, holder, to, ready) else continue
      arrivals.push(@earliest(path + [to], hop.ends) else continue)
    }
  }

  arrivals.min()
}

fn Model.end_claim(edit self, i: Int) {
  hop = @messages[i].claimed.take() else return
  if hop.ends <= @now or hop.wrong_counts > 0 { @messages[i].missed.push(hop) }
}

// Ends the claims that NOTES.md says have to end.
fn Model.settle(edit self) {
  for i in 0..3 {
    hop = @messages[i].claimed else continue
    if hop.ends <= @now or hop.wrong_counts == 3 or not @lists(hop) { @end_claim(i) }
  }

  // The claims are made again, oldest first, and each stands if its meeting is then within quota.
  claims = @messages.map(message => message.claimed)
  for edit message in @messages { message.claimed = none }

  for i, claimed in claims {
    hop = claimed else continue
    @messages[i].claimed = hop
    if @load(hop) > @nets[hop.net].quota { @end_claim(i) }
  }
}

// ## The server, in the model's terms

data Server { clients: List<TestClient>, net_ids: List<Text>, message_ids: List<Text> }

data ShownHop {
  net: Text,
  starts: Moment,
  ends: Moment,
  from: Text,
  to: Text,
  wrong_counts: Int = 0,
}

data ShownRoute { hops: List<ShownHop>, deliverer: Text, arrives: Moment }
data ShownLink { operator: Text, hop: ShownHop?, wrong_counts: Int = 0 }

data ShownMessage is Json {
  holder: Text?,
  claimed_hop: ShownHop?,
  wrong_counts: Int = 0,
  route: ShownRoute?,
  custody: List<ShownLink>,
  missed_hops: List<ShownHop>,
}

data ShownItem { id: Text, action: Text?, offered_hop: ShownHop? }
data ShownList is Json { items: List<ShownItem> }

data ShownPassage { id: Text, word_count: Int?, from: Text, to: Text, passed_at: Moment? }
data ShownTraffic is Json { items: List<ShownPassage> }

fn Who.call_sign(self) -> Text { "W1{@name.upper_ascii()}" }

fn operator_named(call_sign: Str) -> Who {
  Who.from_name(call_sign[2..].lower_ascii()) else panic("there's no such operator")
}

fn moment_at(hour: Int) -> Moment { after_monday_begins(1h * hour) }
fn timestamp_at(hour: Int) -> Text { time.format(moment_at(hour)) }

fn hour_at(moment: Moment) -> Int {
  hour = (moment - moment_at(0)).seconds() / 3_600
  expect moment_at(hour) == moment
  hour
}

fn Net.form(self) -> Text {
  var slots = List<Text>()
  for slot, hour in start_hours {
    if @lengths[slot] == 0 { continue }
    day = if hour < 24 { "monday" } else { "tuesday" }
    fields = json.object().put("day", day).put("time", "{(hour % 24).zero_pad(2)}:00")
    slots.push(fields.put("minutes", @lengths[slot] * 60).finish())
  }

  "\{\"name\":\"Net\",\"frequency\":\"7 MHz\",\"quota\":{@quota},\"schedule\":[{slots.join(",")}]}"
}

fn Server.client(self, who: Who) -> TestClient { @clients[Int(who)] }
fn Server.path(self, message: Int) -> Text { "/messages/{@message_ids[message]}" }

fn Server.hop(self, shown: ShownHop, wrong_counts: Int = 0) -> Hop {
  Hop {
    net: @net_ids.find(shown.net) else panic("there's no such net"),
    starts: hour_at(shown.starts),
    ends: hour_at(shown.ends),
    from: operator_named(shown.from),
    to: operator_named(shown.to),
    wrong_counts,
  }
}

fn Server.list(self, who: Who, path: Str) -> List<ShownItem> {
  json.decode<ShownList>(@client(who).get(path).body).items
}

fn Server.offered_hop(self, holder: Who, message: Int) -> Hop? {
  offers = @list(holder, "/offers")
  @hop(try offers.first_where(item => item.id == @message_ids[message])?.offered_hop)
}

// ## Comparing the two

// Routes may tie, so this follows the one that's shown, and sees that none is sooner.
fn Model.check_route(self, server: Server, message: Message, shown: ShownRoute?) {
  var holder = message.claimed?.to else message.last_holder()
  var ready = message.claimed?.ends else @now
  earliest = if message.is_delivered { none } else { @earliest([holder], ready) }
  expect shown.map(route => hour_at(route.arrives)) == earliest

  route = shown else return
  var hops = route.hops.map(hop => server.hop(hop))
  if message.claimed is some(claimed) {
    expect hops.remove(0) == Hop { ..claimed, wrong_counts: 0 }
  }

  for hop in hops {
    expect hop.from == holder and @can_make(hop, ready)
    holder = hop.to
    ready = hop.ends
  }

  expect operator_named(route.deliverer) == holder and @deliverers.has(holder)
  expect ready == earliest
}

fn Model.check_traffic(self, server: Server, net: Int, starts: Int, who: Who) {
  reply = ask_for_traffic(server.client(who), server.net_ids[net], timestamp_at(starts))
  if who is not :ann and not @nets[net].roster.has(who) {
    expect reply.status() == 403
    return
  }

  var shown = json.decode<ShownTraffic>(reply.body).items
  for i, message in @messages {
    is_claimed = message.claimed?.net == net and message.claimed?.starts == starts
    passed = message.passed.filter(hop => hop.net == net and hop.starts == starts)
    hop = (if is_claimed { message.claimed } else { passed.last() }) else continue
    item = shown.remove(0)
    expect item.id == server.message_ids[i]
    expect (item.from, item.to) == (hop.from.call_sign(), hop.to.call_sign())
    expect (item.passed_at is none) == is_claimed
    expect item.word_count == if message.chain().has(who) { some(4) } else { none }
  }

  expect shown.is_empty()
}

fn Model.compare(self, server: Server) {
  for (net, starts) in @meetings {
    for who in Who.all { @check_traffic(server, net, starts, who) }
  }

  offers = Who.all.map(who => server.list(who, "/offers"))
  incoming = Who.all.map(who => server.list(who, "/incoming"))
  for i, message in @messages {
    shown = json.decode<ShownMessage>(server.client(message.sender).get(server.path(i)).body)
    holder = if message.is_delivered { none } else { message.last_holder() }
    expect shown.holder.map(call_sign => operator_named(call_sign)) == holder
    expect shown.claimed_hop.map(hop => server.hop(hop))
      == message.claimed.map(hop => Hop { ..hop, wrong_counts: 0 })
    expect shown.wrong_counts == (message.claimed?.wrong_counts else 0)
    expect shown.missed_hops.map(hop => server.hop(hop, hop.wrong_counts)) == message.missed
    expect shown.custody.filter_map(link => server.hop(try link.hop, link.wrong_counts))
      == message.passed
    expect shown.custody.map(link => operator_named(link.operator))
      == message.chain() + if message.is_delivered { [message.last_holder()] } else { [] }
    @check_route(server, message, shown.route)

    id = server.message_ids[i]
    for who in Who.all {
      expect incoming[Int(who)].any(item => item.id == id) == (message.claimed?.to == who)
      expect offers[Int(who)].any(item => item.id == id) == (holder == who)
      if not message.chain().has(who) {
        expect server.client(who).get(server.path(i)).status() == 404
      }
    }

    offer = offers[Int(holder else continue)].first_where(item => item.id == id) else continue
    expect (offer.action else "", offer.offered_hop) == match (message.claimed, shown.route) {
      (some(_), some(_)) => ("pass", none)
      (some(_), none) => ("no_route_onward", none)
      (_, none) => ("wait_for_route", none)
      (_, some(route)) =>
        (if route.hops.is_empty() { "deliver" } else { "claim_hop" }, route.hops.first())
    }
  }
}

// ## Steps

type Guesses = Int where 1 <= it <= 4
type Notice = Int where -3 <= it <= 27
type HoursAway = Int where 1 <= it <= 200
type Weeks = Int where 0 <= it <= 1

// `claim_all`, `relay` and `guess` do in one step what random ones would seldom get to.
type Step =
  | claim_all
  | relay(message: Which)
  | claim_to(message: Which, to: Who)
  | claim_via(message: Which, net: Which, to: Who)
  | release(message: Which)
  | confirm(message: Which, by: Who)
  | guess(message: Which, times: Guesses)
  | deliver(message: Which)
  | toggle_attendance(net: Which, who: Who)
  | set_days(net: Which, who: Who, days: DaySet)
  | go_away(who: Who, notice: Notice, hours: HoursAway)
  | come_back(who: Who)
  | strike_off(net: Which, who: Who)
  | set_quota(net: Which, quota: Quota)
  | set_length(net: Which, slot: Which, length: Length)
  | toggle_cancelled(net: Which, slot: Which, weeks_ahead: Weeks)
  | toggle_coverage(who: Who)
  | skip(hours: Length)
  | crash

// Ann manages every net.
fn Model.take_step(edit self, edit server: Server, step: Step) {
  match step {
    :claim_all => for i in 0..3 { @claim_offer(server, i) }
    :relay(i) => {
      @claim_offer(server, i)
      hop = @messages[i].claimed else return
      if hop.starts > @now { @skip(edit server, hop.starts - @now) }
      @take_step(edit server, :confirm(i, hop.to))
    }
    :claim_to(i, to) => {
      offered = server.offered_hop(@messages[i].last_holder(), i) else return
      @try_claim(server, i, Hop { ..offered, to })
    }
    :claim_via(i, net, to) => {
      @try_claim(server, i, @next_hop(net, @messages[i].last_holder(), to, @now) else return)
    }
    :release(i) => {
      reply = release_claim(server.client(@messages[i].last_holder()), server.message_ids[i])
      expect (reply.status() == 200) == (@messages[i].claimed is not none)
      @end_claim(i)
    }
    :confirm(i, who) => {
      @miscount(server, i, who)
      status = confirm_count(server.client(who), server.message_ids[i]).status()
      if @messages[i].claimed is some(hop) and hop.to == who and hop.starts <= @now {
        expect status == 200
        @messages[i].passed.push(hop)
        @messages[i].claimed = none
      } else {
        expect status is 403 | 404 | 409
      }
    }
    :guess(i, times) => {
      hop = @messages[i].claimed else return
      if hop.starts > @now { @skip(edit server, hop.starts - @now) }
      for _ in 0..times { @miscount(server, i, hop.to) }
    }
    :deliver(i) => {
      holder = @messages[i].last_holder()
      may = @deliverers.has(holder)
        and @messages[i].claimed is none
        and not @messages[i].is_delivered
      expect (deliver_message(server.client(holder), server.message_ids[i]).status() == 200) == may
      if may { @messages[i].is_delivered = true }
    }
    :toggle_attendance(net, who) => {
      (client, path) = (server.client(who), "/me/nets/{server.net_ids[net]}")
      reply = if toggle(edit @nets[net].roster, who) {
        client.put(path, "")
      } else {
        client.delete(path)
      }

      expect reply.status() == 204
      @nets[net].days[Int(who)] = :all
    }
    :set_days(net, who, days) => {
      (client, id) = (server.client(who), server.net_ids[net])
      reply = if days is :all {
        client.put("/me/nets/{id}", "")
      } else {
        give_days(client, id, days.names.map(name => copy name))
      }

      expect reply.status() == 204
      _ = @nets[net].roster.push_unique(who)
      @nets[net].days[Int(who)] = days
    }
    :go_away(who, notice, hours) => {
      @away.push(Absence { who, from: @now + notice, until: @now + notice + hours })
      @save_away(server, who)
    }
    :come_back(who) => {
      @away.retain(gone => gone.who != who)
      @save_away(server, who)
    }
    :strike_off(net, who) => {
      reply = server.client(:ann).delete("/nets/{server.net_ids[net]}/operators/{who.call_sign()}")
      expect reply.status() == if @nets[net].roster.has(who) { 204 } else { 404 }
      @nets[net].roster.retain(other => other != who)
    }
    :set_quota(net, quota) => {
      @nets[net].quota = quota
      @save_net(server, net)
    }
    :set_length(net, slot, length) => {
      @nets[net].lengths[slot] = length
      if length == 0 {
        @nets[net].cancelled.retain(starts => starts % week != start_hours[slot])
      }

      for i in 0..3 {
        hop = @messages[i].claimed else continue
        if hop.net != net or hop.starts % week != start_hours[slot] { continue }
        ends = hop.starts + length
        if ends <= @now { @end_claim(i) } else { @messages[i].claimed = Hop { ..hop, ends } }
      }

      @save_net(server, net)
    }
    :toggle_cancelled(net, slot, weeks_ahead) => {
      starts = (@now / week + weeks_ahead) * week + start_hours[slot]
      length = @nets[net].lengths[slot]
      is_unended = length > 0 and @now < starts + length
      (manager, id, meeting) = (server.client(:ann), server.net_ids[net], timestamp_at(starts))
      reply = if @nets[net].cancelled.has(starts) {
        restore_meeting(manager, id, meeting)
      } else {
        cancel_meeting(manager, id, meeting)
      }

      expect reply.status() == if is_unended { 200 } else { 409 }
      if is_unended { _ = toggle(edit @nets[net].cancelled, starts) }
    }
    :toggle_coverage(who) => {
      cover(server.client(who), if toggle(edit @deliverers, who) { ["Salem"] } else { ["Dover"] })
    }
    :skip(hours) => @skip(edit server, hours)
    :crash => {
      kill()
      start([])
    }
  }

  @settle()
}

// Returns true if it added the item.
fn toggle<T: Plain + Equal>(edit items: List<T>, item: T) -> Bool {
  is_new = not items.has(item)
  if is_new { items.push(item) } else { items.retain(other => other != item) }
  is_new
}

fn Model.claim_offer(edit self, server: Server, i: Int) {
  @try_claim(server, i, server.offered_hop(@messages[i].last_holder(), i) else return)
}

// A claim is accepted if it's for the offered meeting, and no route would be sooner.
fn Model.try_claim(edit self, server: Server, i: Int, hop: Hop) {
  is_accepted = server.offered_hop(hop.from, i) is some(offered)
    and hop == Hop { ..offered, to: hop.to }
    and hop.to != hop.from
    and @is_at(hop.to, hop)
    and @earliest([hop.to], hop.ends) == @earliest([hop.from], @now)
  form = claim_form(server.net_ids[hop.net], timestamp_at(hop.starts), hop.to.call_sign())
  expect (make_claim(server.client(hop.from), server.message_ids[i], form).status() == 200)
    == is_accepted
  if is_accepted {
    expect @can_make(hop, @now)
    @messages[i].claimed = hop
    _ = @meetings.push_unique((hop.net, hop.starts))
  }
}

// Anyone who's told that a count is wrong has used one of the claim's three tries.
fn Model.miscount(edit self, server: Server, i: Int, who: Who) {
  reply = confirm_count(server.client(who), server.message_ids[i], 3)
  if @messages[i].claimed is some(hop) and hop.to == who and hop.starts <= @now {
    expect reply.status() == 409 and reply.text_at("error") == "word_count_mismatch"
    expect reply.int_at("tries_left") == 2 - hop.wrong_counts
    @messages[i].claimed = Hop { ..hop, wrong_counts: hop.wrong_counts + 1 }
    @settle()
  } else {
    expect reply.status() is 403 | 404 | 409 and reply.text_at("error") != "word_count_mismatch"
  }
}

fn Model.save_net(self, server: Server, net: Int) {
  expect server.client(:ann).put("/nets/{server.net_ids[net]}", @nets[net].form()).status() == 200
}

fn Model.save_away(self, server: Server, who: Who) {
  periods = @away
    .filter(gone => gone.who == who)
    .map(gone => (timestamp_at(gone.from), timestamp_at(gone.until)))
  expect go_away(server.client(who), periods).status() == 200
}

fn Model.skip(edit self, edit server: Server, hours: Int) {
  move_clock(1h * hours)
  wait(2s)  // for the job that saves a miss

  // Sessions last for 30 days.
  if (@now + hours) / (4 * week) > @now / (4 * week) {
    server.clients = Who.all.map(who => logged_in(who.call_sign()))
  }

  @now += hours
  @settle()
}

// Ann has sent two messages to Salem and Bob one, and Dee delivers there.
fn follow(nets: [Net], steps: [Step]) {
  with_server(() => {
    senders: List<Who> = [:ann, :ann, :bob]
    messages = senders.map(sender => Message { sender })
    var model = Model { nets: copy nets, deliverers: [:dee], messages }

    clients = Who.all.map(who => joined(who.call_sign()))
    net_ids = nets.map(net => clients[0].post("/nets", net.form()).text_at("id"))
    for i, net in nets {
      for who in net.roster { _ = clients[Int(who)].put("/me/nets/{net_ids[i]}", "") }
    }

    cover(clients[Int(Who.dee)], ["Salem"])
    message_ids = senders.map(who => send_message(clients[Int(who)], "Salem"))
    var server = Server { clients, net_ids, message_ids }
    for step in steps {
      model.take_step(edit server, step)
      model.compare(server)
    }
  })
}

// The nets join Ann, Bob, Cal and Dee in a line, and each has one more operator, who may cut it
// short.
data Setup { extra: Who, lengths: [Length; 3], quota: Quota }

test "the server agrees with a model whose nets and rosters change" (
  setups: [Setup; 3],
  steps: [Step; 16],
) {
  set_time_limit(5m)
  nets = List.filled_by(3, i => {
    Setup { extra, lengths, quota } = setups[i]
    Net { roster: [Who.all[i], Who.all[i + 1], extra], lengths, quota }
  })

  follow(nets, [Step.claim_all] + steps[..8] + [Step.claim_all] + steps[8..])
}

// Everyone is on every net, so who's on the air decides the routes.
test "the server agrees with that model as operators and meetings come and go" (
  lengths: [[Length; 3]; 3],
  rounds: [(Who, Which, DaySet, Notice, HoursAway, Which); 4],
) {
  set_time_limit(5m)
  nets = lengths.map(own => Net { roster: Who.all.list(), lengths: own, quota: 2 })
  follow(nets, rounds.flat_map(((who, net, days, notice, hours, which)) => [
    Step.claim_all,
    Step.set_days(net, who, days),
    Step.go_away(Who.all[(Int(who) + which) % 4], notice, hours),
    Step.claim_to(which, who),
    Step.toggle_cancelled(net, which, 0),
    Step.relay(which),
  ]))
}

test "the server agrees with that model whatever follows a wrong count" (
  rounds: [(Which, Step); 8],
) {
  set_time_limit(5m)
  nets = List.filled(3, Net { roster: Who.all.list(), lengths: [3, 3, 3], quota: 3 })
  follow(nets, rounds.flat_map(((i, step)) => [Step.claim_all, Step.guess(i, 1), step]))
}

// Bob and Cal share two nets, so they're often just as soon as each other.
test "a holder may name just those receivers who are as soon as any" (
  setups: [Setup; 3],
  deliverer: Who,
) {
  set_time_limit(5m)
  rosters: List<List<Who>> = [[:ann, :bob, :cal], [:bob, :cal, :dee], [setups[2].extra, :dee]]
  nets = List.filled_by(3, i => Net {
    roster: rosters[i],
    lengths: setups[i].lengths,
    quota: setups[i].quota,
  })

  name_each = Who.all.flat_map(who => [Step.claim_to(0, who), Step.release(0)])
  follow(
    nets,
    name_each + [Step.toggle_coverage(deliverer), Step.claim_all, Step.release(0)] + name_each,
  )
}

test "the server agrees with that model through each way that a claim can end" {
  follow(
    [
      Net { roster: [:ann, :bob, :cal], lengths: [0, 2, 1], quota: 3 },
      Net { roster: [:bob, :cal], lengths: [1, 0, 0], quota: 1 },
      Net { roster: [:cal, :dee], lengths: [0, 3, 3], quota: 2 },
    ],
    [
      :claim_all,
      :set_quota(0, 1),
      :claim_all,
      :set_length(0, 1, 1),
      :claim_all,
      :set_length(0, 1, 0),
      :set_length(0, 1, 1),
      :claim_all,
      :toggle_cancelled(0, 1, 0),
      :claim_all,
      :toggle_cancelled(0, 1, 0),
      :set_days(0, :ann, :monday),
      :claim_all,
      :set_days(0, :ann, :all),
      :go_away(:cal, 0, 30),
      :claim_all,
      :come_back(:cal),
      :strike_off(0, :cal),
      :claim_all,
      :toggle_attendance(0, :bob),
      :toggle_attendance(0, :bob),
      :claim_all,
      :release(0),
      :claim_all,
      :guess(0, 4),
      :relay(0),
      :crash,
      :claim_all,
      :skip(3),
      :relay(0),
      :relay(0),
      :deliver(0),
    ],
  )
}
