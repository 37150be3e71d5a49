import server/scenarios { anonymous, day, move_clock }
import ./scenes { act, applicant, application_body, coordinator, submit, with_server }

with scenarios

test "an application needs a confirmed address" {
  with_server(() => {
    expect anonymous().post("/applications", application_body()).status() == 401
    expect coordinator().post("/applications", application_body()).status() == 403
    expect coordinator().get("/applications").int_at("items.size") == 0

    body = application_body(preferred_channel: 23, callsign: "w1aw/r", town: " Newington ")
    added = applicant("ann").post("/applications", body)
    expect added.status() == 201
    expect added.text_at("callsign") == "W1AW/R" and added.text_at("town") == "Newington"
    expect added.text_at("band") == "2m" and added.int_at("preferred_channel") == 23
    expect added.text_at("email") == "ann@example.com" and added.int_at("antenna_height_m") == 30
  })
}

test "an application with a bad field is refused, and the reply names the field" {
  with_server(() => {
    ann = applicant("ann")
    for (field, body) in [
      ("callsign", application_body(callsign: "=W1AW")),
      ("town", application_body(town: "\u{a0} ")),
      ("town", application_body(town: "Two\nlines")),
      ("town", application_body(town: "é".repeat(101))),
      ("latitude", application_body(latitude: 90.001)),
      ("longitude", application_body(longitude: -181.0)),
      ("antenna_height_m", application_body(antenna_height_m: -1)),
      ("band", application_body(band: "3m")),
      ("preferred_channel", application_body(preferred_channel: 0)),
      ("preferred_channel", application_body(preferred_channel: 26)),
    ] {
      reply = ann.post("/applications", body)
      expect reply.status() == 400 and reply.text_at("field") == field
    }

    expect ann.get("/applications").int_at("items.size") == 0
  })
}

test "a town needs a visible letter or digit" {
  with_server(() => {
    ann = applicant("ann")
    for town in ["\u{200b}", "\u{3164}", "---", "\u{13441}"] {
      reply = ann.post("/applications", application_body(town: town))
      expect reply.status() == 400 and reply.text_at("field") == "town"
    }

    for town in ["29", "東京"] {
      reply = ann.post("/applications", application_body(town: town))
      expect reply.status() == 201 and reply.text_at("town") == town
    }
  })
}

test "coordinators see every application, and an applicant only their own" {
  with_server(() => {
    (ann, bo) = (applicant("ann"), applicant("bo"))
    id = submit(ann)
    expect coordinator().get("/applications/{id}").text_at("email") == "ann@example.com"
    expect bo.get("/applications").int_at("items.size") == 0
    expect bo.get("/applications/{id}").status() == 404
    expect applicant("Ann").get("/applications/{id}").status() == 200
  })
}

test "addresses that differ only after a plus are two applicants" {
  with_server(() => {
    (first, second) = (applicant("ann+1"), applicant("ann+2"))
    id = submit(first)
    expect second.get("/applications/{id}").status() == 404
    expect act(second, id, "withdraw").status() == 404
    expect act(first, id, "withdraw").text_at("withdrawn_by") == "ann+1@example.com"
  })
}

test "a retry doesn't apply twice, even if a reply is lost" {
  set_time_limit(120s)
  with_server(() => {
    ann = applicant("ann").with_header("idempotency-key", "k")
    _ = simulate(only: [:lost_reply], () => ann.post("/applications", application_body()))
    expect ann.post("/applications", application_body()).status() == 201
    expect ann.get("/applications").int_at("items.size") == 1
  })
}

test "an applicant can apply 100 times in 30 days" {
  with_server(() => {
    ann = applicant("ann")
    for _ in 0..100 { _ = submit(ann) }
    expect ann.post("/applications", application_body()).status() == 429
    _ = submit(applicant("bo"))
    move_clock(day * 30)
    _ = submit(applicant("ann"))
  })
}
