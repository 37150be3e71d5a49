import csv
import server/scenarios { Reply, anonymous, day, kill, move_clock, start }
import server/test_db
import ./scenes {
  act, applicant, application_body, application_in, coordinator, correct, each_line, signature,
  submit, table_of, upload, with_server,
}

with scenarios

fn fields_of(reply: Reply, names: [Str]) -> List<Text> { names.map(name => reply.text_at(name)) }

fn details_in(reply: Reply) -> Text {
  fields_of(reply, ["town", "latitude", "longitude", "antenna_height_m"]).join(", ")
}

fn count_found(town: Str) -> Int {
  anonymous().get("/directory?town={town}").int_at("items.size")
}

test "a queued application keeps its place, and is surveyed at its corrected site" {
  with_server(() => {
    (ann, bo, pat) = (applicant("ann"), applicant("bo"), coordinator())
    holder = submit(bo, application_body(latitude: 41.1, callsign: "W1BB"))
    expect act(pat, holder, "approve", channel: 1).status() == 200
    id = submit(ann, application_body(preferred_channel: 1, longitude: 72.0))
    expect pat.get("/applications/{id}/channels").int_at("suggested.channel") == 1
    (later, before) = (submit(bo), ann.get("/applications/{id}"))

    corrected = correct(pat, id, `{"longitude":-72}`)
    expect corrected.status() == 200 and details_in(corrected) == "Newington, 41, -72, 30"
    expect signature(corrected, "corrected")?.0 == "pat" and signature(corrected, "decided") is none
    kept: [Str] = ["id", "status", "applied_at", "preferred_channel"]
    expect fields_of(corrected, kept) == fields_of(before, kept)

    queue = pat.get("/queue")
    expect queue.json_at("items.0") == application_in(corrected)
    expect queue.int_at("items.1.id") == later
    survey = pat.get("/applications/{id}/channels")
    expect survey.int_at("blocked.size") == 2 and survey.int_at("suggested.channel") == 3
    for i in 0..2 {
      expect survey.int_at("blocked.{i}.channel") == i + 1
      expect survey.json_at("blocked.{i}.blockers")
        == `[{"id":1,"callsign":"W1BB","channel":1,"output_khz":146610,"distance_km":11.1}]`
    }

    expect act(pat, id, "approve").int_at("channel") == 3
  })
}

test "an active assignment keeps its pair and its term, and is published as corrected" {
  with_server(() => {
    (ann, pat, sam) = (applicant("ann"), coordinator(), coordinator("sam"))
    id = submit(ann, application_body(callsign: "W1AA"))
    approved = act(pat, id, "approve", channel: 1)
    move_clock(day)
    body = `{"latitude":41.05,"town":"West Hartford","antenna_height_m":45}`
    expect correct(sam, id, body).text_at("corrected_at").starts_with("2027-03-02T09:")

    corrected = ann.get("/applications/{id}")
    kept: [Str] = ["status", "channel", "input_khz", "expires_at", "decided_by", "decided_at"]
    expect fields_of(corrected, kept) == fields_of(approved, kept)
    expect corrected.text_at("corrected_by") == "sam"
    expect ann.get("/applications").json_at("items.0") == corrected.body
    expect count_found("hartford") == 1 and count_found("newington") == 0
    download = pat.get("/assignments.csv")
    expect csv.rows(download.body, ',')[1][2..6].join(", ") == "West Hartford, 41.05, -72, 45"
    for published in [anonymous().get("/directory"), download] {
      expect not published.contains("corrected") and not published.body.contains("sam")
    }

    expect act(ann, id, "renew").status() == 200
    kill()
    start([])
    for saved in [ann.get("/applications/{id}"), act(ann, id, "withdraw")] {
      expect details_in(saved) == "West Hartford, 41.05, -72, 45"
      expect signature(saved, "corrected") == signature(corrected, "corrected")
    }
  })
}

test "a corrected assignment blocks from its new site, and not from its old one" {
  with_server(() => {
    (ann, bo, pat) = (applicant("ann"), applicant("bo"), coordinator())
    holder = submit(ann, application_body(callsign: "W1AA"))
    expect act(pat, holder, each("propose", "approve"), channel: 1).status() == 200
    (north, south) =
      (submit(bo, application_body(latitude: 42.0)), submit(bo, application_body(latitude: 39.9)))
    blockers = `[{"id":1,"callsign":"W1AA","channel":1,"output_khz":146610,"distance_km":111.1}]`
    expect act(pat, north, "approve", channel: 1).json_at("blockers") == blockers

    expect correct(pat, holder, `{"latitude":40.9}`).status() == 200
    expect act(pat, north, "approve", channel: 1).status() == 200
    expect act(pat, south, "approve", channel: 1).text_at("blockers.0.distance_km") == "111.0"
  })
}

test "a correction can take a pending application out of a neighbour's conflicts" {
  with_server(() => {
    pat = coordinator()
    id = submit(applicant("ann"))
    expect act(pat, id, "propose", channel: 1).status() == 200
    expect upload(pat, "north", table_of([("VE2AA", 42.0, 146_610)])).json_at("conflicts") == "[1]"

    corrected = correct(pat, id, `{"latitude":40.9}`)
    expect corrected.text_at("status") == "pending" and corrected.int_at("channel") == 1
    expect pat.get("/neighbours").json_at("items.0.conflicts") == "[]"
    expect act(pat, id, "approve").int_at("channel") == 1
  })
}

test "a correction into a neighbour's range is saved, and is then a conflict" {
  with_server(() => {
    pat = coordinator()
    (id, action) = (submit(applicant("ann")), each("propose", "approve"))
    expect act(pat, id, action, channel: 1).status() == 200
    expect upload(pat, "north", table_of([("VE2AA", 43.0, 146_610)])).json_at("conflicts") == "[]"

    expect correct(pat, id, `{"latitude":42}`).int_at("channel") == 1
    expect pat.get("/neighbours").json_at("items.0.conflicts") == "[1]"
    if action == "propose" {
      expect act(pat, id, "approve").text_at("blockers.0.callsign") == "VE2AA"
    }
  })
}

test "a correction answers with the neighbours that block its pair, and no other reply does" {
  with_server(() => {
    (ann, pat) = (applicant("ann"), coordinator())
    (id, queued) = (submit(ann, application_body(latitude: 40.0, callsign: "W1AA")), submit(ann))
    approved = act(pat, id, "approve", channel: 1)
    sheet = table_of([("VE2AA", 42.0, 146_610), ("VE2BB", 41.6, 146_625), ("VE2CC", 42.0, 146_625)])
    expect upload(pat, "north", sheet).json_at("conflicts") == "[]"

    first = `{"club":"north","callsign":"VE2AA","output_khz":146610,"distance_km":55.5}`
    second = `{"club":"north","callsign":"VE2BB","output_khz":146625,"distance_km":11.1}`
    for body in [`{"latitude":41.5}`, `{"town":"York"}`] {
      corrected = correct(pat, id, body)
      expect corrected.status() == 200 and corrected.json_at("clashes") == "[{first},{second}]"
      expect corrected.json_at("blockers") == "[]"
    }

    for reply in [
      approved,
      ann.get("/applications/{id}"),
      pat.get("/applications/{id}"),
      pat.get("/applications"),
      act(pat, id, "renew"),
    ] {
      expect reply.status() == 200 and not reply.contains("clashes")
    }

    expect correct(pat, id, `{"latitude":40}`).json_at("clashes") == "[]"
    expect correct(pat, queued, `{"latitude":41.5}`).json_at("clashes") == "[]"
  })
}

test "a rejection keeps its blockers as they were, and what has ended can't be corrected" {
  with_server(() => {
    (ann, pat) = (applicant("ann"), coordinator())
    lapsed = submit(ann, application_body(band: "10m", callsign: "W1AA"))
    withdrawn = submit(ann, application_body(band: "10m", callsign: "W1AB"))
    expect act(pat, lapsed, "approve", channel: 1).status() == 200
    expect act(pat, withdrawn, "approve", channel: 3).status() == 200
    rejected = submit(applicant("bo"), application_body(latitude: 41.1, band: "10m"))
    rejection = act(pat, rejected, "reject")
    expect rejection.body.count(`"distance_km":11.1`) == 2

    expect correct(pat, lapsed, `{"latitude":40.9}`).status() == 200
    expect pat.get("/applications/{rejected}").body == rejection.body

    expect act(ann, withdrawn, "withdraw").status() == 200
    move_clock(day * 365)
    before = pat.get("/applications").body
    for id in [rejected, withdrawn, lapsed] {
      refused = correct(pat, id, `{"town":"York"}`)
      expect refused.status() == 409 and refused.text_at("code") == "already_decided"
    }

    expect pat.get("/applications").body == before
  })
}

test "a bad correction, or one from anyone but a coordinator, changes nothing" {
  with_server(() => {
    (ann, pat) = (applicant("ann"), coordinator())
    id = submit(ann)
    before = ann.get("/applications/{id}")
    for (field, body) in [
      ("latitude", `{"town":"York","latitude":91}`),
      ("longitude", `{"longitude":-180.1}`),
      ("antenna_height_m", `{"antenna_height_m":1001}`),
      ("antenna_height_m", `{"antenna_height_m":30.5}`),
      ("town", `{"town":"---"}`),
      ("town", `{"town":"","latitude":42}`),
      ("town", `{"town":"Two\nlines"}`),
    ] {
      refused = correct(pat, id, body)
      expect refused.status() == 400 and refused.text_at("field") == field
    }

    for body in [`{"band":"6m"}`, `{"town":"York","band":null}`, `{"town":null}`, `{}`, ""] {
      expect correct(pat, id, body).status() == 400
    }

    for (client, asked, status) in [(ann, id, 403), (anonymous(), id, 401), (pat, id + 1, 404)] {
      expect correct(client, asked, `{"town":"York"}`).status() == status
    }

    expect pat.get("/applications/{id}").body == before.body and not before.contains("corrected")
  })
}

test "a correction that changes nothing is signed, and a bad one gets 400 before 404 or 409" {
  with_server(() => {
    (id, pat) = (submit(applicant("ann")), coordinator())
    same = correct(coordinator("sam"), id, `{"town":"Newington"}`)
    expect same.status() == 200 and same.text_at("corrected_by") == "sam"
    expect same.json_at("clashes") == "[]"

    expect act(pat, id, "withdraw").status() == 200
    for (asked, status) in [(id, 409), (id + 1, 404)] {
      bad = correct(pat, asked, `{"latitude":91}`)
      expect bad.status() == 400 and bad.text_at("field") == "latitude"
      expect correct(pat, asked, `{}`).status() == 400
      expect correct(pat, asked, `{"latitude":42}`).status() == status
    }
  })
}

test "a null is left as it was, a zero is saved, and a town is trimmed" {
  with_server(() => {
    id = submit(applicant("ann"))
    for (body, details) in [
      (`{"town":" York ","latitude":null}`, "York, 41, -72, 30"),
      (`{"town":null,"latitude":0,"longitude":0,"antenna_height_m":0}`, "York, 0, 0, 0"),
      (`{"latitude":-90,"longitude":180,"antenna_height_m":1000}`, "York, -90, 180, 1000"),
      (`{"latitude":41.71477512345679}`, "York, 41.71477512345679, 180, 1000"),
    ] {
      expect details_in(correct(coordinator(), id, body)) == details
    }
  })
}

test "a correction that's repeated under its key doesn't undo a later one" {
  with_server(() => {
    (id, retrying) = (submit(applicant("ann")), coordinator().with_header("idempotency-key", "k"))
    first = correct(retrying, id, `{"town":"York"}`)
    later = correct(coordinator("sam"), id, `{"town":"Leeds"}`)
    expect later.text_at("corrected_by") == "sam"
    expect correct(retrying, id, `{"town":"York"}`).body == first.body
    expect coordinator().get("/applications/{id}").body == application_in(later)
  })
}

test "a correction that's repeated under its key has its first clashes" {
  with_server(() => {
    (id, pat) = (submit(applicant("ann")), coordinator())
    expect act(pat, id, "approve", channel: 1).status() == 200
    expect upload(pat, "north", table_of([("VE2AA", 43.0, 146_610)])).status() == 200
    retrying = pat.with_header("idempotency-key", "k")
    first = correct(retrying, id, `{"latitude":42}`)
    expect first.int_at("clashes.size") == 1 and pat.delete("/neighbours/north").status() == 204
    expect correct(retrying, id, `{"latitude":42}`).body == first.body
  })
}

test "a correction that's cut off is saved whole or not at all" {
  set_time_limit(120s)
  with_server(() => {
    pat = coordinator()
    id = submit(applicant("ann"))
    expect act(pat, id, "approve").status() == 200
    reply = simulate(() => correct(pat, id, `{"town":"York","latitude":0}`))
    saved = test_db.rows("""
      select concat_ws(' ', town, town_key, latitude, z_cm = 0, corrected_by, state)
      from application join assignment using (id)
      """)
    if saved != [[some("York york 0 t pat active")]] {
      expect reply.end is not :status(200) and saved == [[some("Newington newington 41 f active")]]
    }
  })
}

// ## Spacing

test "a correction that would put two of our repeaters too close is refused, and changes nothing" {
  with_server(() => {
    (ann, pat) = (applicant("ann"), coordinator())
    other = submit(applicant("bo"), application_body(callsign: "W1BB"))
    expect act(pat, other, each("propose", "approve"), channel: 5).status() == 200
    id = submit(ann, application_body(latitude: 45.0))
    (channel, within, km, beyond) = each((5, 42.08, "119.9", 42.09), (6, 41.36, "40.0", 41.37))
    expect act(pat, id, each("propose", "approve"), channel).status() == 200

    // This one is in range too, but isn't why it's refused.
    expect upload(pat, "north", table_of([("VE2AA", 41.5, 146_677)])).status() == 200
    before = (pat.get("/applications").body, pat.get("/assignments.csv").body)
    refused = correct(pat, id, `{"town":"York","latitude":` + "{within}}")
    expect refused.status() == 409 and refused.text_at("code") == "blocked"
    expect refused.json_at("blockers")
      == `[{"id":1,"callsign":"W1BB","channel":5,"output_khz":146670,"distance_km":` + "{km}}]"
    expect (pat.get("/applications").body, pat.get("/assignments.csv").body) == before

    expect correct(pat, id, `{"latitude":` + "{beyond}}").int_at("channel") == channel
  })
}

test "after a refused correction, decisions go on using the old site" {
  with_server(() => {
    (ann, pat) = (applicant("ann"), coordinator())
    other = submit(applicant("bo"), application_body(latitude: 41.9, callsign: "W1BB"))
    id = submit(ann, application_body(latitude: 45.0, callsign: "W1AA"))
    for held in [other, id] { expect act(pat, held, "approve", channel: 1).status() == 200 }

    (near_old, near_refused) =
      (submit(ann, application_body(latitude: 45.1)), submit(ann, application_body(latitude: 40.7)))
    for (refused, blocker) in [
      (correct(pat, id, `{"latitude":41}`), "W1BB 100.0"),
      (act(pat, near_old, "approve", channel: 1), "W1AA 11.1"),
    ] {
      expect refused.status() == 409 and refused.text_at("code") == "blocked"
      expect each_line(refused, "blockers", ["callsign", "distance_km"]) == [blocker]
    }

    expect act(pat, near_refused, "approve", channel: 1).status() == 200
  })
}

test "an assignment can be moved to where one has lapsed, which stays lapsed" {
  with_server(() => {
    (ann, pat) = (applicant("ann"), coordinator())
    (lapsing, id) = (submit(ann), submit(ann, application_body(latitude: 45.0)))
    expect act(pat, lapsing, "approve", channel: 1).status() == 200
    expect act(pat, id, "propose", channel: 1).status() == 200
    move_clock(day * 365 - 1m)
    expect correct(pat, id, `{"latitude":41}`).text_at("code") == "blocked"

    // Nothing has saved this lapse.
    move_clock(1m)
    before = pat.get("/applications/{lapsing}")
    expect before.text_at("status") == "lapsed"
    expect correct(pat, id, `{"latitude":41}`).text_at("status") == "pending"
    expect pat.get("/applications/{lapsing}").body == before.body
  })
}
