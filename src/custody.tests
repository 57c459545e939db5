import ./schedule { Meeting, moment_of }

const to_bob = Hop {
  net: "valley",
  meeting: Meeting { starts: 60, ends: 90 },
  from: "ann",
  to: "bob",
}

fn from_ann() -> Message {
  Message("ann", moment_of(0), "Salem", "Gran", "HOME SUNDAY X LOVE")
}

fn claimed_for_bob() -> Message {
  var message = from_ann()
  message.claim_hop(to_bob)
  message
}

table Piece | text: Str  | is_gap: Bool {
  letter    | "A"        | false
  digit     | "7"        | false
  hyphen    | "-"        | false
  stop      | "."        | false
  accent    | "é"        | false
  kanji     | "東京"     | false
  space     | " "        | true
  tab       | "\t"       | true
  line      | "\r\n"     | true
  no_break  | "\u{a0}"   | true
  wide      | "\u{3000}" | true
}

test count_words {
  ""                          => 0
  " \n "                      => 0
  "HOME SUNDAY X LOVE"        => 4
  "  ARL\tFIFTY\r\nONE, 73. " => 4
  "NO\u{a0}BREAK\u{3000}WIDE" => 3
}

test "words are counted by the white space between them" (pieces: List<Piece>) {
  starts =
    List.filled_by(pieces.size, i => not pieces[i].is_gap and (i == 0 or pieces[i - 1].is_gap))
  expect count_words(pieces.map(piece => piece.text).join("")) == starts.count(is_start => is_start)
}

test "a message passes to its receiver, who delivers it" {
  var message = claimed_for_bob()
  expect message.holder() == "ann" and message.record_for("bob") is none

  expect message.confirm("bob", 4, moment_of(60)) is :passed
  expect message.holder() == "bob"
  expect message.record_for("bob")?.contents.text == "HOME SUNDAY X LOVE"
  expect message.record_for("ann")?.handovers.size == 1 and message.record_for("cal") is none
  expect message.confirm("bob", 4, moment_of(61)) fails :not_claimed
  expect message.deliver("ann", moment_of(100)) fails :not_holder

  message.deliver("bob", moment_of(100))
  expect message.holder() is none
  expect message.deliver("bob", moment_of(101)) fails :not_holder
  expect message.claim_hop(Hop { ..to_bob, from: "bob", to: "ann" }) fails :not_holder
}

test "custody stays put unless the receiver gives the right count during the meeting" {
  var message = claimed_for_bob()
  expect message.confirm("bob", 3, moment_of(70)) is :wrong_count(2)
  expect message.confirm("bob", 5, moment_of(70)) is :wrong_count(1)
  expect message.confirm("ann", 4, moment_of(70)) fails :not_receiver
  expect message.confirm("bob", 4, moment_of(60) - 1ms) fails :not_on_air
  expect message.confirm("bob", 4, moment_of(90)) fails :not_on_air
  expect message.confirm("bob", 4, moment_of(90) - 1ms) is :passed
}

test "a claimed message can't be claimed again or delivered" {
  var message = claimed_for_bob()
  expect message.claim_hop(Hop { ..to_bob, to: "cal" }) fails :already_claimed
  expect message.deliver("ann", moment_of(10)) fails :already_claimed
}

test "a claim with no wrong count is only a miss if it outlasts its meeting" {
  var released = claimed_for_bob()
  released.end_claim(89)
  expect released == from_ann()
  expect claimed_for_bob().as_of(89) == claimed_for_bob()

  missed = claimed_for_bob().as_of(90)
  expect missed.misses == [Miss { hop: to_bob, wrong_counts: 0 }]
  expect missed.holder() == "ann" and missed.status is :waiting
}
