// The boards that scenes are played on, and what a scene does to them in Ann's name.
import server/scenarios { Reply, TestClient, move_clock }
import ./dates { tonight }
import ./scenes {
  add_net, ask_for_traffic, attend_net, claim_form, cover, joined, make_claim, net_form,
  send_message,
}

// Five operators have signed up. Ann manages Valley, which meets from 18:00 to 18:30, and which she
// and Bob attend.
pub data Board {
  ann: TestClient,
  bob: TestClient,
  cal: TestClient,
  dee: TestClient,
  eve: TestClient,
  valley: Text,
  meets: Meets,
  first_quota: Int,
}

pub table Meets | days: [Str] {
  on_mondays    | ["monday"]
  every_day     | ["monday", "tuesday", "wednesday", "thursday", "friday", "saturday", "sunday"]
}

pub fn valley_form(meets: Meets, quota: Int, minutes: Int = 30, time: Str = "18:00") -> Text {
  times = meets.days.map(day => "{day} {time}")
  net_form("Valley", times.map(text => text[..]), quota, minutes)
}

pub fn Board.new(meets: Meets, quota: Int) -> Board {
  [ann, bob, cal, dee, eve] =
    ["W1ANN", "W1BOB", "W1CAL", "W1DEE", "W1EVE"].map(joined) else panic("there are five")
  valley = add_net([ann, bob], valley_form(meets, quota))
  Board { ann, bob, cal, dee, eve, valley, meets, first_quota: quota }
}

// ## Boards to start from

// Cal delivers to Salem. Ann can reach him on Monday by Valley and Bob's Hill, or by herself on
// Tuesday, at Cal's Coast.
pub fn triangle(valley_quota: Int = 10) -> Board {
  board = Board(:on_mondays, valley_quota)
  _ = add_net([board.bob, board.cal], net_form("Hill", ["monday 20:00"]))
  _ = add_net([board.cal, board.ann], net_form("Coast", ["tuesday 19:00"]))
  cover(board.cal, ["Salem"])
  board
}

// It's Monday at 18:05. Valley has a quota of 1, and Cal attends it too. The id is that of Ann's
// message for Salem, where Bob delivers.
pub fn on_air() -> (Board, Text) {
  move_clock(9h + 5m)
  board = Board(:on_mondays, quota: 1)
  attend_net(board.cal, board.valley)
  cover(board.bob, ["Salem"])
  (board, board.send("Salem"))
}

// The same, but Cal also delivers to Salem, and Dee attends Valley. On Tuesdays they both meet Eve,
// who delivers to Troy, at Coast.
pub fn on_air_with_stand_ins() -> (Board, Text) {
  (board, id) = on_air()
  attend_net(board.dee, board.valley)
  _ = add_net([board.cal, board.dee, board.eve], net_form("Coast", ["tuesday 19:00"]))
  cover(board.cal, ["Salem"])
  cover(board.eve, ["Troy"])
  (board, id)
}

// That board, once Ann has claimed today's Valley to Bob.
pub fn claimed_for_bob() -> (Board, Text) {
  (board, id) = on_air_with_stand_ins()
  expect board.claim_valley(id, "W1BOB").status() == 200
  (board, id)
}

// The same, but nobody else delivers to Salem.
pub fn claimed_for_bob_alone() -> (Board, Text) {
  (board, id) = claimed_for_bob()
  cover(board.cal, [])
  (board, id)
}

// Valley meets every day with a quota of 1, and Cal attends it too. Eve manages Coast, where she
// meets him on Tuesdays and Fridays at 19:00. The ids are those of Ann's message for Salem, where
// Bob delivers, and of hers for Troy, where Eve does.
pub fn daily() -> (Board, Text, Text) {
  board = Board(:every_day, quota: 1)
  attend_net(board.cal, board.valley)
  _ = add_net([board.eve, board.cal], net_form("Coast", ["tuesday 19:00", "friday 19:00"]))
  cover(board.bob, ["Salem"])
  cover(board.eve, ["Troy"])
  (board, board.send("Salem"), board.send("Troy"))
}

// ## What Ann does

// Sends a message of four words, and returns its id.
pub fn Board.send(self, town: Str) -> Text { send_message(@ann, town) }

pub fn Board.claim_valley(self, id: Str, to: Str, starts: Str = tonight) -> Reply {
  make_claim(@ann, id, claim_form(@valley, starts, to))
}

// Whatever isn't given goes back to what it was at first.
pub fn Board.edit_valley(
  self,
  quota: Int? = none,
  minutes: Int = 30,
  time: Str = "18:00",
) -> Reply {
  reply = @ann.put("/nets/{@valley}", valley_form(@meets, quota else @first_quota, minutes, time))
  expect reply.status() == 200
  reply
}

// ## What she sees

pub fn Board.id_of_net(self, name: Str) -> Text {
  nets = @ann.get("/nets")
  names = List.filled_by(nets.int_at("items.size"), i => nets.text_at("items.{i}.name"))
  at = names.find(name) else panic("there's no such net")
  nets.text_at("items.{at}.id")
}

pub fn Board.message(self, id: Str) -> Reply { @ann.get("/messages/{id}") }
pub fn Board.arrival(self, id: Str) -> Text { @message(id).text_at("route.arrives") }

// Returns true if the message has no claim, and hasn't missed a hop.
pub fn Board.is_waiting(self, id: Str) -> Bool {
  message = @message(id)
  message.text_at("status") == "waiting" and message.int_at("missed_hops.size") == 0
}

// Returns the ids on the traffic list of one of Valley's meetings.
pub fn Board.traffic_ids(self, starts: Str = tonight) -> List<Text> {
  reply = ask_for_traffic(@ann, @valley, starts)
  List.filled_by(reply.int_at("items.size"), i => reply.text_at("items.{i}.id"))
}
