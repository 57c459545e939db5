import server/scenarios { anonymous, kill, start }
import ./scenes { credentials, joined, logged_in, with_server }

with scenarios

test "an operator signs up by call sign, and logs in after a crash" {
  with_server(() => {
    expect joined("w1ann").get("/me").text_at("call_sign") == "W1ANN"

    kill()
    start([])
    ann = logged_in("W1Ann")
    expect ann.get("/me").text_at("call_sign") == "W1ANN"
    expect ann.post("/logout", "").status() == 204
    expect ann.get("/me").status() == 401
  })
}

test "a call sign has to be well formed and free" {
  with_server(() => {
    _ = joined("W1ANN")
    expect anonymous().post("/join", credentials("w1ann")).status() == 409
    for call_sign in ["", "W1", "W1 ANN", "W1ANN/P", "W1ÅNN", "W1234567890123456"] {
      expect anonymous().post("/join", credentials(call_sign)).status() == 400
    }
  })
}
