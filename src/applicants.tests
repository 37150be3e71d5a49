import time
import server/scenarios { anonymous, becomes_true, checkpoint, day, move_clock, set_peer, wait }
import ./scenes { applicant, confirm, coordinator, mailed_code, with_clock_ahead, with_server }

with scenarios

test "a code is mailed to its address, and goes nowhere else" {
  with_server(() => {
    since = checkpoint()
    code = mailed_code("ann@example.com")
    expect since.places_reached(code) == [:mail("ann@example.com")]
    expect anonymous().post("/email-codes", `{"email":"ann"}`).status() == 400
  })
}

test "a code is mailed once the relay is back" {
  with_server(() => {
    set_peer("smtp", :down)
    since = checkpoint()
    expect anonymous().post("/email-codes", `{"email":"ann@example.com"}`).status() == 204
    wait(5s)
    set_peer("smtp", :ok)
    expect becomes_true(1m, () => since.outgoing_calls("MAIL ann@example.com").size == 1)
  })
}

test "a code confirms only its own address, once, and for an hour" {
  with_server(() => {
    (anns, bos) = (mailed_code("ann@example.com"), mailed_code("bo@example.com"))
    expect confirm("ann@example.com", bos).status() == 403
    expect confirm("ann@example.com", "").status() == 403
    expect confirm(" ann@example.com", anns).status() == 403
    expect confirm("ann@example.com", anns).status() == 201
    expect confirm("ann@example.com", anns).status() == 403
    move_clock(61m)
    expect confirm("bo@example.com", bos).status() == 403
  })
}

test "a token lasts 30 days, or until its address is confirmed again in any case" {
  with_server(() => {
    first = applicant("ann")
    expect first.get("/me").text_at("email") == "ann@example.com"
    second = applicant("ANN")
    expect first.get("/me").status() == 401
    move_clock(day * 29)
    expect second.get("/me").text_at("email") == "ann@example.com"
    move_clock(day)
    expect second.get("/me").status() == 401
  })
}

test "a token ends when its account says, even on a server whose clock is wrong" {
  with_clock_ahead(each(10m, -10m), () => {
    ann = applicant("ann")
    end = time.parse(ann.get("/me").text_at("token_expires_at")) else panic("it's a time")
    move_clock(end - 1s - Clock.now())
    expect ann.get("/me").status() == 200
    move_clock(1s)
    expect ann.get("/me").status() == 401
  })
}

test "a code lasts an hour, even on a server whose clock is wrong" {
  with_clock_ahead(each(10m, -10m), () => {
    (anns, bos) = (mailed_code("ann@example.com"), mailed_code("bo@example.com"))
    move_clock(59m)
    expect confirm("ann@example.com", anns).status() == 201
    move_clock(2m)
    expect confirm("bo@example.com", bos).status() == 403
  })
}

test "a token isn't called wrong when the database is down" {
  with_server(() => {
    ann = applicant("ann")
    set_peer("sql", :down)
    expect ann.get("/me").status() == 503
    set_peer("sql", :ok)
    expect becomes_true(1m, () => ann.get("/me").status() == 200)
  })
}

test "a coordinator isn't taken for an applicant" {
  with_server(() => {
    _ = applicant("ann")
    expect coordinator("1").get("/me").status() == 403
    expect coordinator("nobody").get("/me").status() == 401
    expect anonymous().get("/me").status() == 401
  })
}
