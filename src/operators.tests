import server/scenarios { anonymous, kill, move_clock, start }
import ./scenes { credentials, joined, logged_in, with_server }

with scenarios

test "an operator signs up by call sign, and logs in after a crash" {
  with_server(() => {
    expect joined("w1ann").get("/me").text_at("call_sign") == "W1ANN"

    kill()
    start([])
    ann = logged_in("W1Ann")
    expect ann.get("/me").text_at("call_sign") == "W1ANN"
    expect ann.post("/logout", "").status() == 204
    expect ann.get("/me").status() == 401
  })
}

test "a call sign has to be well formed and free" {
  with_server(() => {
    _ = joined("W1ANN")
    expect anonymous().post("/join", credentials("w1ann")).status() == 409
    for call_sign in ["", "W1", "W1 ANN", "W1ANN/P", "W1ÅNN", "W1234567890123456"] {
      expect anonymous().post("/join", credentials(call_sign)).status() == 400
    }
  })
}

test "a wrong password can't be told from an unknown call sign" {
  with_server(() => {
    _ = joined("W1ANN")
    wrong = anonymous().post("/login", credentials("W1ANN", "another password"))
    unknown = anonymous().post("/login", credentials("W1ZED"))
    expect wrong.status() == 401 and unknown.status() == 401 and wrong.body == unknown.body
  })
}

test "logging out ends just that session, for good" {
  with_server(() => {
    (first, second) = (joined("W1ANN"), logged_in("W1ANN"))
    expect first.post("/logout", "").status() == 204

    kill()
    start([])
    expect first.get("/me").status() == 401 and second.get("/me").status() == 200
  })
}

test "a password has from 8 characters to 4,096 bytes, and isn't a well-known one" {
  with_server(() => {
    longest = "zq7#k\u{e9}x".repeat(512)
    for password in ["zq7#k\u{e9}x", longest + "A", "password"] {
      expect anonymous().post("/join", credentials("W1ANN", password)).status() == 400
    }

    expect anonymous().post("/join", credentials("W1ANN", "zqwkvtxm")).status() == 201
    expect anonymous().post("/join", credentials("W1BOB", longest)).status() == 201
  })
}

test "a session lasts for 30 days, even if it's in use" {
  with_server(() => {
    ann = joined("W1ANN")
    move_clock(24h * 30 - 1m)
    expect ann.get("/me").status() == 200
    move_clock(2m)
    expect ann.get("/me").status() == 401
  })
}
