import server/scenarios { anonymous, becomes_true, checkpoint, set_peer, wait }
import ./scenes { mailed_code, with_server }

with scenarios

test "a code is mailed to its address, and goes nowhere else" {
  with_server(() => {
    since = checkpoint()
    code = mailed_code("ann@example.com")
    expect since.places_reached(code) == [:mail("ann@example.com")]
    expect anonymous().post("/email-codes", `{"email":"ann"}`).status() == 400
  })
}

test "a code is mailed once the relay is back" {
  with_server(() => {
    set_peer("smtp", :down)
    since = checkpoint()
    expect anonymous().post("/email-codes", `{"email":"ann@example.com"}`).status() == 204
    wait(5s)
    set_peer("smtp", :ok)
    expect becomes_true(1m, () => since.outgoing_calls("MAIL ann@example.com").size == 1)
  })
}
