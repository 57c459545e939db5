import server/scenarios
import ./scenes { add_net, cover, joined, net_form, with_server }

test "a town's name is compared without its case and spacing" {
  expect town_key("  New   London ") == town_key("new london")
  expect town_key("MONTRÉAL") == town_key("montréal")
  expect town_key("New London") != town_key("London")
}

// Each row has the ways to type one letter or mark.
table Letter | spellings: [Str] {
  i          | ["i", "I", "İ", "ı", "I\u{307}", "i\u{307}"]
  i_acute    | ["í", "Í", "i\u{301}", "ı\u{301}"]
  l          | ["l", "L"]
  s          | ["s", "S"]
  s_cedilla  | ["ş", "Ş", "s\u{327}"]
  z          | ["z", "Z"]
  z_dot      | ["ż", "Ż", "z\u{307}"]
  q          | ["q", "Q"]
  q_dot      | ["q\u{307}", "Q\u{307}"]
  apostrophe | ["'", "’"]
  open_quote | ["‘"]
  hyphen     | ["-"]
}

fn key_of(letters: [Letter], choices: [u8]) -> Text {
  typed = List.filled_by(letters.size, at => {
    letters[at].spellings[choices[at] % letters[at].spellings.size]
  })

  town_key(typed.join(""))
}

test "two names are one town just when they have the same letters" (
  letters: [Letter; 6],
  changed: Letter,
  choices: [[u8; 6]; 2],
) {
  key = key_of(letters, choices[0])
  expect key_of(letters, choices[1]) == key
  expect key_of(letters[1..], choices[1]) != key
  expect (key_of([changed] + letters[1..], choices[1]) == key) == (changed == letters[0])
}

test "an operator's list of towns replaces the last one" with scenarios {
  with_server(() => {
    (ann, bob) = (joined("W1ANN"), joined("W1BOB"))
    cover(ann, ["Salem", "Dover", "salem "])
    cover(bob, ["Salem"])
    expect ann.get("/me").int_at("towns.size") == 2

    cover(ann, ["Keene"])
    expect ann.get("/me").json_at("towns") == `["Keene"]`
    expect bob.get("/me").json_at("towns") == `["Salem"]`
    expect ann.put("/me/towns", `{"towns":[" "]}`).status() == 400
  })
}

test "a request's body may have 64 KiB, and no more" with scenarios {
  with_server(() => {
    ann = joined("W1ANN")
    form = `{"towns":["Salem"]}`
    expect ann.put("/me/towns", form.pad_end(65_536)).status() == 200
    expect ann.put("/me/towns", form.pad_end(65_537)).status() == 413
  })
}

test "operators join and leave a net's roster" with scenarios {
  with_server(() => {
    (ann, bob) = (joined("W1ANN"), joined("W1BOB"))
    net = add_net([ann, bob], net_form("Valley", ["monday 19:00"]))
    expect bob.put("/me/nets/{net}", "").status() == 204
    expect bob.get("/me").text_at("nets.0") == net
    expect ann.get("/nets/{net}/operators").json_at("items") == `["W1ANN","W1BOB"]`

    expect bob.delete("/me/nets/{net}").status() == 204
    expect bob.delete("/me/nets/{net}").status() == 404
    expect ann.get("/nets/{net}/operators").json_at("items") == `["W1ANN"]`
    expect bob.put("/me/nets/nothing", "").status() == 404
  })
}

test "an operator attends a limited number of nets" with scenarios {
  with_server(() => {
    ann = joined("W1ANN")
    for i in 0..30 { _ = add_net([ann], net_form("Net {i}", [])) }
    extra = ann.post("/nets", net_form("One more", [])).text_at("id")
    expect ann.put("/me/nets/{extra}", "").text_at("error") == "too_many_nets"
    expect ann.get("/me").int_at("nets.size") == 30
  })
}

test "an operator delivers to a limited number of towns" with scenarios {
  with_server(() => {
    bob = joined("W1BOB")
    towns = List.filled_by(101, i => "Town {i.zero_pad(3)}")
    cover(bob, towns[..100])
    expect bob.put("/me/towns", json.object().put("towns", towns).finish()).status() == 400
    expect bob.get("/me").json_at("towns") == json.encode(towns[..100])
  })
}
