import csv
import server/scenarios { anonymous, day, move_clock }
import server/test_db
import ./scenes {
  act, applicant, application_body, coordinator, each_field, signature, submit, with_server,
}

with scenarios

test "an application is proposed its preferred pair, and then approved" {
  with_server(() => {
    ann = applicant("ann")
    id = submit(ann, application_body(preferred_channel: 23))
    expect ann.get("/applications/{id}").text_at("status") == "queued"
    expect act(ann, id, each("propose", "approve")).status() == 403

    proposed = act(coordinator(), id, "propose")
    expect proposed.text_at("status") == "pending" and proposed.int_at("channel") == 23
    expect proposed.int_at("output_khz") == 146_940 and proposed.int_at("input_khz") == 146_340

    expect act(coordinator(), id, "approve").int_at("channel") == 23
    approved = ann.get("/applications/{id}")
    expect approved.text_at("status") == "active"
    expect approved.text_at("expires_at").starts_with("2028-02-29T09:")
    expect act(coordinator(), id, "approve").text_at("code") == "already_decided"
    expect act(coordinator(), id + 1, "approve").status() == 404
  })
}

test "a proposal that can't fit lists its blockers, even pending ones, but only in its band" {
  with_server(() => {
    ann = applicant("ann")
    first = submit(ann, application_body(latitude: 41.0, callsign: "K1AAA"))
    expect act(coordinator(), first, "propose", channel: 5).status() == 200

    near = submit(ann, application_body(latitude: 41.3))
    for channel in 4..=6 {
      refused = act(coordinator(), near, "propose", channel: channel)
      expect refused.status() == 409 and refused.text_at("code") == "blocked"
      expect refused.json_at("blockers")
        == `[{"id":1,"callsign":"K1AAA","channel":5,"output_khz":146670,"distance_km":33.3}]`
    }

    expect ann.get("/applications/{near}").text_at("status") == "queued"
    expect act(coordinator(), near, "propose", channel: 26).text_at("field") == "channel"

    // These are 119.9 km and 121.1 km from the first.
    within = submit(ann, application_body(latitude: 42.08))
    expect act(coordinator(), within, "approve", channel: 5).status() == 409
    expect act(coordinator(), within, "approve", channel: 6).status() == 200
    beyond = submit(ann, application_body(latitude: 39.91))
    expect act(coordinator(), beyond, "approve", channel: 5).status() == 200

    other_band = submit(ann, application_body(band: "70cm"))
    expect act(coordinator(), other_band, "approve", channel: 5).int_at("input_khz") == 447_100
  })
}

test "a retried approval gets the same answer, even if a reply is lost" {
  set_time_limit(120s)
  with_server(() => {
    (id, pat) = (submit(applicant("ann")), coordinator().with_header("idempotency-key", "k"))
    _ = simulate(only: [:lost_reply], () => act(pat, id, "approve"))
    expect act(pat, id, "approve").text_at("status") == "active"
  })
}

test "the queue has what hasn't been approved, oldest first" {
  with_server(() => {
    ann = applicant("ann")
    (approved, proposed, waiting) = (submit(ann), submit(ann), submit(applicant("bo")))
    expect act(coordinator(), approved, "approve").status() == 200
    expect act(coordinator(), proposed, "propose").status() == 200

    queue = coordinator().get("/queue")
    expect queue.int_at("items.size") == 2
    expect queue.int_at("items.0.id") == proposed and queue.int_at("items.1.id") == waiting
    expect ann.get("/queue").status() == 403
  })
}

test "a survey shows each channel as free or blocked, and holds nothing" {
  with_server(() => {
    ann = applicant("ann")
    first = submit(ann, application_body(band: "10m"))
    expect act(coordinator(), first, "approve", channel: 2).status() == 200
    id = submit(ann, application_body(latitude: 41.2, band: "10m", preferred_channel: 2))

    survey = coordinator().get("/applications/{id}/channels")
    expect survey.json_at("free") == `[{"channel":4,"output_khz":29680,"input_khz":29580}]`
    expect survey.int_at("suggested.channel") == 4 and survey.int_at("blocked.size") == 3
    expect survey.int_at("blocked.1.channel") == 2
    expect survey.int_at("blocked.1.blockers.0.id") == first
    expect ann.get("/applications/{id}").text_at("status") == "queued"
    expect ann.get("/applications/{id}/channels").status() == 403
  })
}

test "an application can be rejected only when no channel fits, and is told who blocks it" {
  with_server(() => {
    (ann, bo) = (applicant("ann"), applicant("bo"))
    id = submit(bo, application_body(latitude: 41.1, band: "10m"))
    for callsign in ["K1AAA", "K1BBB"] {
      expect act(coordinator(), id, "reject").text_at("code") == "fits"
      other = submit(ann, application_body(band: "10m", callsign: callsign))
      expect act(coordinator(), other, "approve").status() == 200
    }

    expect act(coordinator(), id, "propose").int_at("blockers.size") == 2
    expect act(bo, id, "reject").status() == 403
    expect act(coordinator(), id, "reject").status() == 200

    rejected = bo.get("/applications/{id}")
    expect rejected.text_at("status") == "rejected" and rejected.int_at("blockers.size") == 2
    expect rejected.text_at("blockers.0.callsign") == "K1AAA"
    expect rejected.text_at("blockers.1.callsign") == "K1BBB"
    expect coordinator().get("/queue").int_at("items.size") == 0
    expect act(coordinator(), id, "approve").text_at("code") == "already_decided"
    expect act(coordinator(), id + 1, "reject").text_at("code") == "already_decided"
  })
}

test "a rejection stands when a channel comes free, though its survey shows that channel" {
  with_server(() => {
    (ann, bo, pat) = (applicant("ann"), applicant("bo"), coordinator())
    body = application_body(band: "10m", callsign: "W1AA")
    (stays, leaves) = (submit(ann, body), submit(ann, body))
    expect act(pat, stays, "approve", channel: 1).status() == 200
    expect act(pat, leaves, "approve", channel: 3).status() == 200
    id = submit(bo, application_body(latitude: 41.1, band: "10m"))
    rejected = act(pat, id, "reject")
    full = pat.get("/applications/{id}/channels")
    expect full.json_at("suggested") == "null" and full.json_at("free") == "[]"

    expect act(pat, leaves, "withdraw").status() == 200
    freed = pat.get("/applications/{id}/channels")
    expect each_field(freed, "free", "channel") == ["3", "4"]
    expect freed.int_at("suggested.channel") == 3
    expect pat.get("/applications/{id}").body == rejected.body
    refused = act(pat, id, "approve", channel: 3)
    expect refused.status() == 409 and refused.text_at("code") == "already_decided"
  })
}

test "only coordinators see how far away a blocker is, even if it's the applicant's own" {
  with_server(() => {
    (ann, pat) = (applicant("ann"), coordinator())
    refused = if each(true, false) { ann } else { applicant("bo") }
    pending = submit(ann, application_body(band: "10m", callsign: "W1AA"))
    active = submit(ann, application_body(band: "10m", callsign: "W1AB"))
    expect act(pat, pending, "propose", channel: 1).status() == 200
    expect act(pat, active, "approve", channel: 3).status() == 200

    first = `{"id":1,"callsign":"W1AA","channel":1,"output_khz":29620}`
    second = `{"id":2,"callsign":"W1AB","channel":3,"output_khz":29660}`
    without_distances = "[{first},{second}]"
    with_distances = without_distances.replace(`}`, `,"distance_km":11.1}`)

    id = submit(refused, application_body(latitude: 41.1, band: "10m"))
    expect act(coordinator("sam"), id, "reject").json_at("blockers") == with_distances
    for are_withdrawn in [false, true] {
      if are_withdrawn {
        expect act(pat, pending, "withdraw").status() == 200
        expect act(ann, active, "withdraw").status() == 200
      }

      for (client, blockers) in [(pat, with_distances), (refused, without_distances)] {
        expect client.get("/applications/{id}").json_at("blockers") == blockers
        listed = client.get("/applications")
        expect listed.json_at("items.{listed.int_at("items.size") - 1}.blockers") == blockers
      }
    }
  })
}

test "an assignment lapses unless it's renewed, and its pair can then be given to another" {
  with_server(() => {
    ann = applicant("ann")
    (kept, dropped, waiting) = (submit(ann), submit(ann), submit(ann))
    expect act(coordinator(), kept, "approve", channel: 1).status() == 200
    expect act(coordinator(), dropped, "approve", channel: 3).status() == 200

    move_clock(day * 365 - 1m)
    back = applicant("ann")
    expect act(applicant("bo"), kept, "renew").status() == 404
    expect act(back, kept, "renew").text_at("expires_at").starts_with("2029-02-28T")
    expect back.get("/applications/{dropped}").text_at("status") == "active"
    expect act(coordinator(), waiting, "approve", channel: 3).status() == 409

    move_clock(1m)
    expect back.get("/applications/{dropped}").text_at("status") == "lapsed"
    expect act(back, dropped, "renew").text_at("code") == "not_active"
    expect coordinator().get("/applications/{waiting}/channels").int_at("suggested.channel") == 3
    expect act(coordinator(), waiting, "approve").int_at("channel") == 3
    expect back.get("/applications/{kept}").text_at("status") == "active"
  })
}

test "renewing again and again stores no replies, and gives just one term" {
  with_server(() => {
    ann = applicant("ann")
    id = submit(ann)
    expect act(coordinator(), id, "approve").status() == 200
    for key in 0..20 {
      expect act(ann.with_header("idempotency-key", "{key}"), id, "renew").status() == 200
    }

    expect test_db.rows("select key from acted_once").is_empty()
    expect ann.get("/applications/{id}").text_at("expires_at").starts_with("2028-02-29T09:")
  })
}

test "a renewal can be retried if its reply is lost" {
  set_time_limit(120s)
  with_server(() => {
    ann = applicant("ann")
    (id, retrying) = (submit(ann), ann.with_header("idempotency-key", "k"))
    expect act(coordinator(), id, "approve").status() == 200
    move_clock(day * 10)
    _ = simulate(only: [:lost_reply], () => act(retrying, id, "renew"))
    expect act(retrying, id, "renew").text_at("expires_at").starts_with("2028-03-10T09:")
  })
}

test "a withdrawal frees the pair, and is final" {
  with_server(() => {
    ann = applicant("ann")
    (first, second, third) = (submit(ann), submit(ann), submit(ann))
    expect act(coordinator(), first, each("propose", "approve"), channel: 7).status() == 200
    expect act(applicant("bo"), first, "withdraw").status() == 404
    expect act(ann, first, "withdraw").text_at("status") == "withdrawn"
    expect not ann.get("/applications/{first}").contains("output_khz")
    expect act(coordinator(), second, "approve", channel: 7).status() == 200
    expect act(coordinator(), first, "approve").text_at("code") == "already_decided"

    expect act(coordinator(), third, "withdraw").text_at("status") == "withdrawn"
    expect coordinator().get("/queue").int_at("items.size") == 0
  })
}

test "a lapsed assignment can be withdrawn, and whoever has its pair by then keeps it" {
  with_server(() => {
    (pat, home) = (coordinator(), "12 Elm Street, Newington")
    lapsed = submit(applicant("ann"), application_body(callsign: "W1AA", town: home))
    expect act(pat, lapsed, "approve", channel: 1).status() == 200
    move_clock(day * 365)
    (ann, bo) = (applicant("ann"), applicant("bo"))
    holder = submit(bo, application_body(callsign: "W1BB"))
    approved = act(pat, holder, "approve", channel: 1)
    expect anonymous().get("/directory?town=elm").text_at("items.0.status") == "lapsed"

    expect act(bo, lapsed, "withdraw").status() == 404
    withdrawn = act(ann, lapsed, "withdraw")
    expect withdrawn.status() == 200 and withdrawn.text_at("status") == "withdrawn"
    expect not withdrawn.contains("channel") and not withdrawn.contains("expires_at")
    expect signature(withdrawn, "withdrawn")?.0 == "ann@example.com"
    expect withdrawn.text_at("decided_by") == "pat"
    again = act(ann, lapsed, "withdraw")
    expect again.status() == 409 and again.text_at("code") == "already_decided"

    expect anonymous().get("/directory?town=elm").int_at("items.size") == 0
    directory = anonymous().get("/directory")
    expect directory.int_at("items.size") == 1 and directory.text_at("items.0.callsign") == "W1BB"
    rows = csv.rows(pat.get("/assignments.csv").body, ',')
    expect rows.size == 2 and rows[1][1] == "W1BB"

    expect approved.text_at("status") == "active"
    expect bo.get("/applications/{holder}").body == approved.body
    expect act(pat, submit(ann), "approve", channel: 1).int_at("blockers.0.id") == holder
  })
}

test "an assignment can be withdrawn as soon as it has lapsed, and nothing else can be done to it" {
  with_server(() => {
    (ann, pat) = (applicant("ann"), coordinator())
    [first, second, rejected] =
      List.filled_by(3, _ => submit(ann, application_body(band: "10m"))) else panic("three")
    for id in [first, second] { expect act(pat, id, "approve").status() == 200 }
    expect act(pat, rejected, "reject").status() == 200

    // Nothing has saved these lapses.
    move_clock(day * 365)
    withdrawn = act(coordinator("sam"), first, "withdraw")
    expect withdrawn.status() == 200 and withdrawn.text_at("withdrawn_by") == "sam"

    for (refused, code) in [
      (act(pat, second, "renew"), "not_active"),
      (scenes.correct(pat, second, `{"town":"York"}`), "already_decided"),
      (act(pat, second, "propose"), "already_decided"),
      (act(pat, second, "approve"), "already_decided"),
      (act(pat, second, "reject"), "already_decided"),
      (act(pat, rejected, "withdraw"), "already_decided"),
    ] {
      expect refused.status() == 409 and refused.text_at("code") == code
    }

    expect pat.get("/applications/{second}").text_at("status") == "lapsed"
  })
}

test "an application shows who last decided it, and who withdrew it" {
  with_server(() => {
    (ann, bo, pat, sam) = (applicant("ann"), applicant("bo"), coordinator(), coordinator("sam"))
    first = submit(ann, application_body(band: "10m", callsign: "W1AA"))
    second = submit(ann, application_body(band: "10m", callsign: "W1AB"))
    expect signature(ann.get("/applications/{first}"), "decided") is none
    proposal =
      signature(act(pat, first, "propose", channel: 1), "decided") else panic("it's signed")
    expect proposal.0 == "pat"
    expect act(pat, second, "approve", channel: 3).status() == 200

    rejected = submit(bo, application_body(latitude: 41.1, band: "10m"))
    expect act(sam, rejected, "reject").status() == 200
    expect bo.get("/applications/{rejected}").text_at("decided_by") == "sam"
    expect bo.get("/applications").text_at("items.0.decided_by") == "sam"

    expect act(sam, first, "approve", channel: 2).json_at("blockers")
      == `[{"id":2,"callsign":"W1AB","channel":3,"output_khz":29660,"distance_km":0.0}]`
    expect signature(ann.get("/applications/{first}"), "decided") == proposal

    approved = act(sam, first, "approve")
    expect approved.text_at("status") == "active" and approved.int_at("channel") == 1
    approval = signature(approved, "decided") else panic("it's signed")
    expect approval.0 == "sam" and approval.1 > proposal.1
    renewed = act(ann, first, "renew")
    expect signature(renewed, "decided") == approval and signature(renewed, "withdrawn") is none
    for public in [anonymous().get("/directory"), pat.get("/assignments.csv")] {
      expect not public.contains("decided") and not public.body.contains("sam")
    }

    withdrawal = signature(act(pat, first, "withdraw"), "withdrawn")
    expect withdrawal is some((name, at)) and name == "pat" and at > approval.1
    expect act(ann, first, "withdraw").status() == 409
    taken = ann.get("/applications/{first}")
    expect taken.text_at("status") == "withdrawn"
    expect signature(taken, "withdrawn") == withdrawal and signature(taken, "decided") == approval

    given_up = act(ann, second, "withdraw")
    expect given_up.text_at("withdrawn_by") == "ann@example.com"
    expect given_up.text_at("decided_by") == "pat"
    undecided = act(ann, submit(ann), "withdraw")
    expect signature(undecided, "withdrawn") is not none and signature(undecided, "decided") is none
  })
}

test "a repeat under its key doesn't sign again, even over someone else's later decision" {
  with_server(() => {
    ann = applicant("ann")
    (id, retrying) = (submit(ann), coordinator().with_header("idempotency-key", "k"))
    first = act(retrying, id, "propose")
    later = signature(act(coordinator("sam"), id, "propose"), "decided")
    expect later?.0 == "sam"
    expect act(retrying, id, "propose").body == first.body
    expect signature(ann.get("/applications/{id}"), "decided") == later

    leaving = ann.with_header("idempotency-key", "k")
    withdrawal = signature(act(leaving, id, "withdraw"), "withdrawn")
    expect act(leaving, id, "withdraw").status() == 200
    expect signature(ann.get("/applications/{id}"), "withdrawn") == withdrawal
  })
}
