import json
import server/scenarios { anonymous, day, kill, move_clock, start }
import server/test_db
import ./scenes {
  act, applicant, application_body, coordinator, each_field, submit, table_of, upload, with_server,
}

with scenarios

const north = """
  callsign,latitude,longitude,output_khz,status
  VE2AA,42,-72,146610,active
  VE2BB,41.3,-72,146640,pending
  VE2CC,41,-72,146670,lapsed
  VE2DD,41,-72,145230,active
  """

const one_repeater = "callsign,latitude,longitude,output_khz,status\nVE2AA,41.1,-72,146610,active\n"
const all_lapsed = one_repeater.replace("active", "lapsed")

fn saved_callsigns() -> List<Text?> {
  test_db.rows("select callsign from neighbour order by club, place").map(cells => copy cells[0])
}

test "a table is loaded, replaced whole and removed, and another club's is left alone" {
  with_server(() => {
    pat = coordinator()
    expect upload(pat, "south", table_of([("K2ZZ", 39.0, 146_610)])).status() == 200
    first = upload(pat, "north", north)
    expect first.status() == 200 and first.text_at("club") == "north"
    expect first.int_at("repeaters") == 3 and first.text_at("loaded_by") == "pat"
    expect first.json_at("conflicts") == "[]"
    expect first.text_at("loaded_at").starts_with("2027-03-01T09:")
    expect pat.get("/neighbours").json_at("items.0") == first.body

    move_clock(day)
    second = upload(coordinator("sam"), "north", table_of([("VE2EE", 42.0, 146_610)]))
    expect second.int_at("repeaters") == 1 and second.text_at("loaded_by") == "sam"
    expect second.text_at("loaded_at").starts_with("2027-03-02T09:")
    expect pat.get("/neighbours").json_at("items.0") == second.body
    expect saved_callsigns() == [some("VE2EE"), some("K2ZZ")]

    expect pat.delete("/neighbours/north").status() == 204
    expect pat.delete("/neighbours/north").status() == 404
    expect pat.get("/neighbours").int_at("items.size") == 1 and saved_callsigns() == [some("K2ZZ")]
  })
}

test "clubs are listed by name, a page at a time" {
  with_server(() => {
    pat = coordinator()
    expect pat.get("/neighbours").int_at("items.size") == 0
    for club in ["ab", "a-c", "z".repeat(32), "42"] {
      expect upload(pat, club, all_lapsed).int_at("repeaters") == 0
    }

    first = pat.get("/neighbours?limit=3")
    expect each_field(first, "items", "club") == ["42", "a-c", "ab"]
    rest = pat.get("/neighbours?after={first.text_at("next")}")
    expect rest.int_at("items.size") == 1 and rest.text_at("items.0.club") == "z".repeat(32)
  })
}

test "a club's name has to be 2 to 32 lowercase letters, digits or hyphens" {
  with_server(() => {
    for club in ["n", "North", "no_rth", "qu%C3%A9bec", "n".repeat(33)] {
      refused = upload(coordinator(), club, north)
      expect refused.status() == 400 and refused.text_at("field") == "club"
      expect coordinator().delete("/neighbours/{club}").status() == 404
    }
  })
}

test "a bad table, or a caller who isn't a coordinator, changes nothing" {
  with_server(() => {
    pat = coordinator()
    expect upload(pat, "north", north).status() == 200
    survey = "/applications/{submit(applicant("ann"))}/channels"
    before = (pat.get("/neighbours").body, saved_callsigns(), pat.get(survey).body)
    for (sheet, row, field) in [
      (north.replace("41.3", "91"), 3, "latitude"),
      (north.replace("146610", "146.94"), 2, "output_khz"),
      ("callsign,latitude,output_khz\nVE2AA,42,146610", 1, "longitude"),
    ] {
      refused = upload(coordinator("sam"), "north", sheet)
      expect refused.status() == 400
      expect refused.int_at("row") == row and refused.text_at("field") == field
    }

    short = upload(pat, "south", north + "\nVE2EE,41")
    expect short.status() == 400 and short.int_at("row") == 6 and not short.contains("field")

    for (client, status) in [(applicant("ann"), 403), (anonymous(), 401)] {
      expect upload(client, "north", all_lapsed).status() == status
      expect client.get("/neighbours").status() == status
      expect client.delete("/neighbours/north").status() == status
    }

    expect (pat.get("/neighbours").body, saved_callsigns(), pat.get(survey).body) == before

    // A table whose rows have all lapsed isn't a bad one.
    expect upload(pat, "north", all_lapsed).int_at("repeaters") == 0
    expect pat.get(survey).int_at("free.size") == 25
  })
}

fn expect_blocked_by_one_repeater(id: Int) {
  refused = act(coordinator(), id, "approve", channel: 1)
  expect refused.status() == 409 and refused.text_at("code") == "blocked"
  expect refused.json_at("blockers")
    == `[{"club":"north","callsign":"VE2AA","output_khz":146610,"distance_km":11.1}]`
}

test "a table with no row below its header is refused, and the old one still blocks" {
  with_server(() => {
    (id, pat, sam) = (submit(applicant("ann")), coordinator(), coordinator("sam"))
    loaded = upload(pat, "north", one_repeater)
    header = one_repeater.lines()[0]
    slips: List<(Text, Int, Text?)> = [
      (one_repeater.replace("\n", ""), 2, none),
      (copy header, 2, none),
      ("{header}\n\n\n", 2, none),
      (copy pat.get("/assignments.csv").body, 2, none),
      (header.replace("longitude,", ""), 1, "longitude"),
    ]

    for (sheet, row, field) in slips {
      refused = upload(sam, "north", sheet)
      expect refused.status() == 400 and refused.int_at("row") == row
      expect json.parse(refused.body).at("field").opt_text() == field
      expect pat.get("/neighbours").json_at("items") == "[{loaded.body}]"
      expect_blocked_by_one_repeater(id)
    }

    emptied = upload(sam, "north", all_lapsed)
    expect emptied.status() == 200 and emptied.int_at("repeaters") == 0
    expect act(pat, id, "approve", channel: 1).status() == 200
  })
}

test "a table in hertz is refused, and the old one still blocks" {
  with_server(() => {
    (id, pat) = (submit(applicant("ann")), coordinator())
    loaded = upload(pat, "north", one_repeater)
    for output in ["146610000", "25000001"] {
      refused = upload(pat, "north", one_repeater.replace("146610", output))
      expect refused.status() == 400
      expect refused.int_at("row") == 2 and refused.text_at("field") == "output_khz"
      expect pat.get("/neighbours").json_at("items") == "[{loaded.body}]"
      expect_blocked_by_one_repeater(id)
    }

    for output in ["10368000", "25000000"] {
      expect upload(pat, "north", one_repeater.replace("146610", output)).int_at("repeaters") == 1
    }

    expect upload(pat, "north", all_lapsed.replace("146610", "146610000")).int_at("repeaters") == 0
  })
}

test "a load that's repeated under its key doesn't replace a later table" {
  with_server(() => {
    retrying = coordinator().with_header("idempotency-key", "k")
    first = upload(retrying, "north", north)
    expect upload(coordinator("sam"), "north", all_lapsed).status() == 200
    expect upload(retrying, "north", north).body == first.body and saved_callsigns().is_empty()
  })
}

test "a load that's cut off leaves the old table or the new one, and no mixture" {
  set_time_limit(120s)
  with_server(() => {
    pat = coordinator()
    expect upload(pat, "north", north).status() == 200
    reply = simulate(() => upload(pat, "north", table_of([("VE2EE", 42.0, 146_610)])))
    counts = test_db.rows("select repeaters from neighbour_club")
    if reply.end is :status(200) or counts == [[some("1")]] {
      expect counts == [[some("1")]] and saved_callsigns() == [some("VE2EE")]
    } else {
      expect counts == [[some("3")]]
      expect saved_callsigns() == [some("VE2AA"), some("VE2BB"), some("VE2DD")]
    }
  })
}

test "only a table may be larger than the usual limit" {
  with_server(() => {
    padding = "\n".repeat(65_536)
    expect upload(coordinator(), "north", north + padding).int_at("repeaters") == 3
    expect applicant("ann").post("/applications", application_body() + padding).status() == 413
  })
}

// ## Blocking

// Each channel that the survey has as blocked, with its blockers' callsigns.
fn blocked_for(id: Int) -> List<Text> {
  survey = json.parse(coordinator().get("/applications/{id}/channels").body)
  var lines = List<Text>()
  for blocked in survey.at("blocked").items() {
    var line = "{blocked.at("channel").int()}"
    for blocker in blocked.at("blockers").items() { line += " {blocker.at("callsign").text()}" }
    lines.push(line)
  }

  lines
}

test "a neighbour's repeater blocks as ours do, and is never published" {
  with_server(() => {
    pat = coordinator()
    expect upload(pat, "north", north).status() == 200
    id = submit(applicant("ann"), application_body(preferred_channel: 1))
    expect blocked_for(id) == ["1 VE2AA", "2 VE2BB", "3 VE2BB", "4 VE2BB"]
    survey = pat.get("/applications/{id}/channels")
    expect survey.json_at("blocked.1.blockers.0.distance_km") == "33.3"
    expect survey.int_at("suggested.channel") == 5

    action = each("propose", "approve")
    refused = act(pat, id, action, channel: 1)
    expect refused.status() == 409 and refused.text_at("code") == "blocked"
    expect refused.json_at("blockers")
      == `[{"club":"north","callsign":"VE2AA","output_khz":146610,"distance_km":111.1}]`
    expect act(pat, id, action).int_at("channel") == 5

    expect act(pat, id, "approve").status() == if action == "propose" { 200 } else { 409 }
    expect anonymous().get("/directory").int_at("items.size") == 1
    expect pat.get("/assignments.csv").body.lines().size == 2
  })
}

test "a neighbour that's off our band plan blocks by its output" {
  with_server(() => {
    id = submit(applicant("ann"))
    for (latitude, blocked) in [
      (41.1, "1 MID, 2 MID, 3 MID, 25 HIGH"),
      (41.5, "1 MID, 2 MID"),
      (42.1, ""),
    ] {
      sheet = table_of([
        ("LOW", latitude, 146_580),
        ("MID", latitude, 146_620),
        ("HIGH", latitude, 146_985),
      ])
      expect upload(coordinator(), "north", sheet).int_at("repeaters") == 3
      expect blocked_for(id).join(", ") == blocked
    }

    // These are as far outside the band as a blocker can be.
    edges = table_of([("LOW", 41.0, 146_581), ("HIGH", 41.0, 146_999), ("FAR", 41.0, 25_000_000)])
    expect upload(coordinator(), "north", edges).status() == 200
    expect blocked_for(id) == ["1 LOW", "25 HIGH"]
  })
}

test "a neighbour that transmits on one of our inputs blocks nothing" {
  with_server(() => {
    (id, pat) = (submit(applicant("ann")), coordinator())
    expect upload(pat, "north", table_of([("VE2AA", 41.0, 146_010)])).status() == 200
    expect act(pat, id, "approve", channel: 1).int_at("input_khz") == 146_010
    expect pat.get("/applications/{id}/channels").int_at("free.size") == 25
    expect pat.get("/neighbours").json_at("items.0.conflicts") == "[]"
  })
}

// From these sites, the way to the neighbour is along each of the three axes in turn.
test "a neighbour blocks from just within the distance, in any direction" {
  with_server(() => {
    (longitude, within, beyond) = each(
      (90.0, "0,91.0779", "0,91.0781"),
      (0.0, "0,-1.0779", "0,-1.0781"),
      (0.0, "1.0852,0", "1.0854,0"),
    )
    id = submit(applicant("ann"), application_body(latitude: 0.0, longitude: longitude))
    sheet = table_of([]) + "NEAR,{within},146610\nFAR,{beyond},146610"
    expect upload(coordinator(), "north", sheet).status() == 200
    expect blocked_for(id) == ["1 NEAR"]
  })
}

test "a rejection keeps a neighbour as it was, and shows its applicant no distance" {
  with_server(() => {
    (bo, pat) = (applicant("bo"), coordinator())
    holder = submit(applicant("ann"), application_body(band: "10m", callsign: "W1AA"))
    expect act(pat, holder, "approve", channel: 1).status() == 200
    id = submit(bo, application_body(latitude: 41.1, band: "10m"))
    expect act(pat, id, "reject").text_at("code") == "fits"

    expect upload(pat, "north", table_of([("VE2AA", 41.3, 29_660)])).status() == 200
    ours = `{"id":1,"callsign":"W1AA","channel":1,"output_khz":29620}`
    theirs = `{"club":"north","callsign":"VE2AA","output_khz":29660}`
    with_distances =
      "[{ours.replace(`}`, `,"distance_km":11.1}`)},{theirs.replace(`}`, `,"distance_km":22.2}`)}]"
    expect act(pat, id, "reject").json_at("blockers") == with_distances
    for is_removed in [false, true] {
      if is_removed { expect pat.delete("/neighbours/north").status() == 204 }
      expect pat.get("/applications/{id}").json_at("blockers") == with_distances
      expect bo.get("/applications/{id}").json_at("blockers") == "[{ours},{theirs}]"
      expect bo.get("/applications").json_at("items.0.blockers") == "[{ours},{theirs}]"
    }

    again = submit(bo, application_body(latitude: 41.1, band: "10m"))
    expect pat.get("/applications/{again}/channels").int_at("suggested.channel") == 3
  })
}

test "neighbours are listed by club and then in their table's order, and can be all that blocks" {
  with_server(() => {
    pat = coordinator()
    sheet = table_of([("ZZZ", 41.2, 29_680), ("AAA", 41.0, 29_620), ("AAA", 41.0, 29_620)])
    expect upload(pat, "ab", sheet).status() == 200
    expect upload(pat, "a-c", table_of([("MMM", 41.3, 29_650)])).status() == 200
    id = submit(applicant("ann"), application_body(band: "10m"))
    reply = act(pat, id, each("propose", "approve", "reject"))
    expect each_field(reply, "blockers", "callsign") == ["MMM", "ZZZ", "AAA", "AAA"]
  })
}

// This server plays the other club first, and then its own repeaters are withdrawn or lapse.
test "another club's download loads unedited, and counts past its expiry and a restart" {
  with_server(() => {
    (ann, pat) = (applicant("ann"), coordinator())
    expect act(pat, submit(ann, application_body(latitude: 50.0)), "approve").status() == 200
    move_clock(day * 365)
    back = applicant("ann")
    active = submit(back, application_body(callsign: "-1-2", town: `St. John's, "East"`))
    pending = submit(back, application_body(latitude: -0.000_000_1, callsign: "007"))
    expect act(pat, active, "approve", channel: 7).status() == 200
    expect act(pat, pending, "propose", channel: 9).status() == 200
    download = pat.get("/assignments.csv").body
    for id in [active, pending] { expect act(pat, id, "withdraw").status() == 200 }

    expect upload(pat, "east", download).int_at("repeaters") == 2
    (near_active, near_pending) = (submit(back), submit(back, application_body(latitude: 0.5)))
    expect blocked_for(near_active) == ["6 -1-2", "7 -1-2", "8 -1-2"]
    expect blocked_for(near_pending) == ["9 007"]

    move_clock(day * 366)
    kill()
    start([])
    expect act(pat, near_active, "approve", channel: 7).text_at("blockers.0.callsign") == "-1-2"
  })
}

// ## Conflicts

test "an active assignment that a table blocks is kept, and a pending one has to be moved" {
  with_server(() => {
    (ann, pat) = (applicant("ann"), coordinator())
    (active, pending) = (submit(ann), submit(ann))
    expect act(pat, active, "approve", channel: 1).status() == 200
    expect act(pat, pending, "propose", channel: 3).status() == 200
    before = ann.get("/applications").body

    sheet = table_of([("VE2AA", 42.0, 146_610), ("VE2BB", 42.0, 146_640)])
    expect upload(pat, "north", sheet).json_at("conflicts") == "[1,2]"
    expect ann.get("/applications").body == before
    expect blocked_for(active).has("1 VE2AA") and blocked_for(pending).has("3 VE2BB")
    expect act(ann, active, "renew").int_at("channel") == 1

    for (action, channel) in [("approve", none), ("approve", some(3)), ("propose", some(3))] {
      refused = act(pat, pending, action, channel)
      expect refused.status() == 409 and refused.text_at("code") == "blocked"
      expect refused.int_at("blockers.size") == 1
      expect refused.text_at("blockers.0.callsign") == "VE2BB"
    }

    held = ann.get("/applications/{pending}")
    expect held.text_at("status") == "pending" and held.int_at("channel") == 3
    expect blocked_for(submit(ann)).has("4 W1AW")
    expect act(pat, pending, "propose").int_at("channel") == 4
    expect pat.get("/neighbours").json_at("items.0.conflicts") == "[1]"

    // Nothing has saved this lapse.
    move_clock(day * 365)
    expect pat.get("/neighbours").json_at("items.0.conflicts") == "[]"
  })
}

test "each club has its own conflicts, once each and ascending across the bands" {
  with_server(() => {
    (ann, pat) = (applicant("ann"), coordinator())
    for (band, channel) in [("70cm", 120), ("2m", 9), ("2m", 1), ("10m", 1), ("6m", 1)] {
      expect act(pat, submit(ann, application_body(band: band)), "approve", channel).status() == 200
    }

    _ = submit(ann, application_body(preferred_channel: 9))
    outputs = [29_640, 29_620, 146_610, 146_730, 445_024, 51_660]
    wide = table_of(outputs[..].map(khz => ("VE2AA", 41.3, khz)))
    expect upload(pat, "north", wide).json_at("conflicts") == "[1,2,3,4]"
    far = table_of([("K2AA", 40.5, 146_625), ("K2BB", 40.5, 51_620)])
    expect upload(pat, "south", far).json_at("conflicts") == "[5]"

    expect act(ann, 2, "withdraw").status() == 200
    listed = pat.get("/neighbours")
    expect listed.json_at("items.0.conflicts") == "[1,3,4]"
    expect listed.json_at("items.1.conflicts") == "[5]"
  })
}

test "a blocked proposal moves to its preferred channel or a named one, and stays if none fits" {
  with_server(() => {
    (ann, pat) = (applicant("ann"), coordinator())
    id = submit(ann, application_body(band: "10m", preferred_channel: 4))
    expect act(pat, id, "propose", channel: 1).status() == 200
    before = ann.get("/applications/{id}").body

    everywhere = table_of([("VE2AA", 42.0, 29_630), ("VE2BB", 42.0, 29_670)])
    expect upload(pat, "north", everywhere).status() == 200
    refused = act(pat, id, "propose")
    expect refused.text_at("code") == "blocked" and refused.int_at("blockers.size") == 2
    expect ann.get("/applications/{id}").body == before

    expect upload(pat, "north", table_of([("VE2AA", 42.0, 29_620)])).status() == 200
    match each("preferred", "named", "withdrawn", "cleared") {
      "preferred" => expect act(pat, id, "propose").int_at("channel") == 4
      "named" => expect act(pat, id, "approve", channel: 3).int_at("channel") == 3
      "withdrawn" => expect act(pat, id, "withdraw").text_at("status") == "withdrawn"
      else => {
        expect pat.delete("/neighbours/north").status() == 204
        expect act(pat, id, "approve").int_at("channel") == 1
      }
    }
  })
}

test "one of our own repeaters in a loaded table is a neighbour's, and blocks itself" {
  with_server(() => {
    (id, pat) = (submit(applicant("ann"), application_body(callsign: "W1AA")), coordinator())
    expect act(pat, id, "propose", channel: 1).status() == 200
    expect upload(pat, "region", pat.get("/assignments.csv").body).json_at("conflicts") == "[{id}]"

    itself = `[{"club":"region","callsign":"W1AA","output_khz":146610,"distance_km":0.0}]`
    refused = act(pat, id, "approve")
    expect refused.status() == 409 and refused.text_at("code") == "blocked"
    expect refused.json_at("blockers") == itself
    expect scenes.correct(pat, id, `{"town":"York"}`).json_at("clashes") == itself
    expect act(pat, id, "propose").int_at("channel") == 3
  })
}

// ## Rejecting a pending application

const whole_of_10m = table_of([("VE2AA", 41.1, 29_620), ("VE2BB", 41.1, 29_660)])

test "a pending application that no channel fits can be rejected, which frees its pair" {
  with_server(() => {
    (ann, pat) = (applicant("ann"), coordinator())
    id = submit(ann, application_body(band: "10m"))
    expect act(pat, id, "propose", channel: 1).status() == 200
    expect upload(pat, "north", whole_of_10m).json_at("conflicts") == "[{id}]"

    rejected = act(coordinator("sam"), id, "reject")
    expect rejected.status() == 200 and rejected.text_at("status") == "rejected"
    expect rejected.text_at("decided_by") == "sam" and not rejected.contains("channel")
    first = `{"club":"north","callsign":"VE2AA","output_khz":29620}`
    second = `{"club":"north","callsign":"VE2BB","output_khz":29660}`
    blockers = "[{first},{second}]"
    expect rejected.json_at("blockers") == blockers.replace(`}`, `,"distance_km":11.1}`)
    expect ann.get("/applications/{id}").json_at("blockers") == blockers

    expect pat.get("/queue").int_at("items.size") == 0
    expect pat.get("/assignments.csv").body.lines().size == 1
    expect pat.get("/neighbours").json_at("items.0.conflicts") == "[]"
    expect pat.delete("/neighbours/north").status() == 204
    next = submit(applicant("bo"), application_body(band: "10m"))
    expect act(pat, next, "approve", channel: 1).status() == 200
  })
}

test "a pending application can't be rejected while a channel fits, nor an active one at all" {
  with_server(() => {
    (ann, pat) = (applicant("ann"), coordinator())
    id = submit(ann, application_body(band: "10m"))
    proposed = act(pat, id, "propose", channel: 1)

    // This leaves only channel 2, which is next to the one that it holds.
    sheet = table_of([("VE2AA", 42.0, 29_620), ("VE2BB", 41.1, 29_680)])
    for is_loaded in [false, true] {
      if is_loaded { expect upload(pat, "north", sheet).status() == 200 }
      refused = act(coordinator("sam"), id, "reject")
      expect refused.status() == 409 and refused.text_at("code") == "fits"
      expect ann.get("/applications/{id}").body == proposed.body
    }

    approved = act(pat, id, "approve", channel: 2)
    expect approved.text_at("status") == "active" and approved.int_at("channel") == 2
    expect upload(pat, "north", whole_of_10m).status() == 200
    refused = act(pat, id, "reject")
    expect refused.status() == 409 and refused.text_at("code") == "already_decided"
    expect ann.get("/applications/{id}").body == approved.body
  })
}

test "a rejected proposal names ours in order and never itself, and they keep their pairs" {
  with_server(() => {
    (ann, pat) = (applicant("ann"), coordinator())
    id = submit(ann, application_body(band: "10m", callsign: "W1AA"))
    expect act(pat, id, "propose", channel: 1).status() == 200
    others = [("W1BB", 41.0, "approve", 3), ("W1CC", 41.9, "propose", 4)][..].map(
      ((callsign, latitude, action, channel)) => {
        act(
          pat,
          submit(ann, application_body(latitude, "10m", callsign: callsign)),
          action,
          channel,
        )
      }
    )

    // Only its own channel fits.
    expect act(pat, id, "reject").text_at("code") == "fits"
    expect upload(pat, "north", table_of([("VE2AA", 40.0, 29_620)])).status() == 200
    rejected = act(pat, id, "reject")
    expect each_field(rejected, "blockers", "callsign") == ["W1BB", "W1CC", "VE2AA"]
    for other in others {
      expect ann.get("/applications/{other.int_at("id")}").body == other.body
    }
  })
}
