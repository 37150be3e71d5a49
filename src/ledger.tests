import tasks
import time
import server/scenarios { Reply, day, move_clock }
import server/test_db
import ./races { aside, decision_trips, load_trips, race, race_for }
import ./scenes {
  act, applicant, application_body, application_in, coordinator, correct, signature, submit,
  table_of, upload, with_clock_ahead, with_server,
}

with scenarios

fn expiry_in(reply: Reply) -> Moment {
  time.parse(reply.text_at("expires_at")) else panic("an expiry is a time")
}

fn move_clock_to(moment: Moment) { move_clock(moment - Clock.now()) }

test "a term ends when its replies say, even on a server whose clock is wrong" {
  with_clock_ahead(each(10m, -10m), () => {
    (ann, pat) = (applicant("ann"), coordinator())
    (holder, neighbour) = (submit(ann), submit(ann))
    end = expiry_in(act(pat, holder, "approve", channel: 5))

    move_clock_to(end - 1s)
    expect pat.get("/applications/{holder}").text_at("status") == "active"
    expect act(pat, neighbour, "approve", channel: 5).status() == 409

    move_clock_to(end)
    expect pat.get("/applications/{holder}").text_at("status") == "lapsed"
    expect act(pat, holder, "renew").status() == 409
    expect act(pat, neighbour, "approve", channel: 5).status() == 200
  })
}

// ## Races
// Each test stops one request at every point in its transaction, as races.tests describes.

fn status_of(id: Int) -> Text { coordinator().get("/applications/{id}").text_at("status") }

test "of a renewal and a neighbour's approval as the term ends, exactly one gets the pair" {
  with_server(() => {
    race(round => {
      (ann, pat) = (applicant("ann{round.trips}"), coordinator())
      (holder, neighbour) = (submit(ann, round.application()), submit(ann, round.application()))
      end = expiry_in(act(pat, holder, "approve", channel: 1))

      // The renewal is sent before the end, and the approval just as it comes.
      move_clock_to(end - round.head_start())
      (renewal, approval) = round.interrupt(
        () => act(pat, holder, "renew"),
        () => act(coordinator("1"), neighbour, "approve", channel: 1),
      )

      if renewal.status() == 200 {
        expect renewal.text_at("status") == "active" and expiry_in(renewal) > end + day * 364
        expect approval.status() == 409 and approval.int_at("blockers.0.id") == holder
        expect status_of(holder) == "active" and status_of(neighbour) == "queued"
      } else {
        expect renewal.text_at("code") == "not_active" and approval.status() == 200
        expect status_of(holder) == "lapsed" and status_of(neighbour) == "active"
      }

      renewal.status() == 200
    })
  })
}

test "a rejection that races its blocker's withdrawal comes wholly before it or after it" {
  with_server(() => {
    (ann, pat, sam) = (applicant("ann"), coordinator(), coordinator("1"))
    race(round => {
      [stays, leaves, id] =
        List.filled_by(3, _ => submit(ann, round.application())) else panic("three")
      expect act(pat, stays, "approve", channel: 1).status() == 200
      expect act(pat, leaves, "approve", channel: 3).status() == 200

      // The other coordinator then gives the freed pair to the application that's being rejected.
      (rejection, approval) = round.interrupt(
        () => act(pat, id, "reject"),
        () => {
          expect act(ann, leaves, "withdraw").status() == 200
          act(sam, id, "approve")
        },
      )

      held = test_db.rows("select id from assignment").has([some("{id}")])
      if rejection.status() == 200 {
        expect rejection.int_at("blockers.size") == 2
        expect rejection.int_at("blockers.0.id") == stays
        expect rejection.int_at("blockers.1.id") == leaves
        expect approval.text_at("code") == "already_decided"
        expect status_of(id) == "rejected" and not held
      } else {
        expect rejection.text_at("code") is "fits" | "already_decided"
        expect approval.int_at("channel") == 3
        expect status_of(id) == "active" and held
      }

      expect status_of(leaves) == "withdrawn"
      rejection.status() == 200
    })
  })
}

test "a rejection never ends an assignment that's approved while it runs" {
  set_time_limit(120s)
  with_server(() => {
    (ann, pat, sam) = (applicant("ann"), coordinator(), coordinator("sam"))
    is_slow = each(true, false)
    race(round => {
      id = submit(ann, round.application())
      expect act(pat, id, "propose", channel: 1).status() == 200
      latitude = F64(round.latitude())
      sheet = table_of([("VE2AA", latitude, 29_620), ("VE2BB", latitude, 29_660)])
      expect upload(pat, "north", sheet).status() == 200
      (rejection, approval) = round.overlap(
        is_slow,
        () => act(sam, id, "reject"),
        () => {
          expect pat.delete("/neighbours/north").status() == 204
          act(pat, id, "approve")
        },
      )

      saved = ann.get("/applications/{id}")
      held = test_db.rows("select id from assignment").has([some("{id}")])
      if rejection.status() == 200 {
        expect rejection.int_at("blockers.size") == 2 and not held
        expect approval.text_at("code") == "already_decided"
        expect saved.text_at("status") == "rejected" and saved.text_at("decided_by") == "sam"
      } else {
        expect rejection.text_at("code") is "fits" | "already_decided"
        expect approval.text_at("status") == "active" and approval.int_at("channel") == 1
        expect saved.body == approval.body
      }

      rejection.status()
    })
  })
}

test "of two approvals for neighbours, exactly one gets the spot, wherever they overlap" {
  with_server(() => {
    (ann, other_channel) = (applicant("ann"), each(2, 3))
    race(round => {
      (first, second) = (submit(ann, round.application()), submit(ann, round.application()))
      (slow, fast) = round.interrupt(
        () => act(coordinator(), first, "approve", channel: 2),
        () => act(coordinator("1"), second, "approve", channel: other_channel),
      )

      (made, refused) = if slow.status() == 200 { (slow, fast) } else { (fast, slow) }
      expect refused.status() == 409 and refused.int_at("blockers.0.id") == made.int_at("id")
      expect [status_of(first), status_of(second)].sorted() == ["active", "queued"]
      made.int_at("id") - first
    })
  })
}

test "a withdrawal leaves no pair held, wherever it overlaps a decision on the same application" {
  set_time_limit(120s)
  with_server(() => {
    ann = applicant("ann")
    (action, is_withdrawal_slow) = (each("propose", "approve", "renew"), each(true, false))
    race(round => {
      id = submit(ann, round.application())
      if action == "renew" { expect act(coordinator(), id, "approve").status() == 200 }
      (withdrawal, decision) = round.overlap(
        is_withdrawal_slow,
        () => act(ann, id, "withdraw"),
        () => act(coordinator(), id, action),
      )

      expect decision.status() == 200 or decision.text_at("code") == "already_decided"
      expect withdrawal.status() == 200 and status_of(id) == "withdrawn"
      expect test_db.rows("select id from assignment").is_empty()

      saved = ann.get("/applications/{id}")
      expect saved.text_at("withdrawn_by") == "ann@example.com"
      is_decided = decision.status() == 200 or action == "renew"
      expect signature(saved, "decided")?.0 == if is_decided { some("pat") } else { none }
      decision.status()
    })
  })
}

test "withdrawing a lapsed assignment leaves its pair to whoever is being given it" {
  set_time_limit(120s)
  with_server(() => {
    (pat, sam, is_slow) = (coordinator(), coordinator("sam"), each(true, false))
    race(round => {
      ann = applicant("ann{round.trips}")
      (lapsed, next) = (submit(ann, round.application()), submit(ann, round.application()))

      // Each of the two tries to save this lapse.
      move_clock_to(expiry_in(act(pat, lapsed, "approve", channel: 1)))
      (withdrawal, approval) = round.overlap(
        is_slow,
        () => act(sam, lapsed, "withdraw"),
        () => act(pat, next, "approve", channel: 1),
      )

      expect approval.text_at("status") == "active" and status_of(lapsed) == "withdrawn"
      expect pat.get("/applications/{next}").body == approval.body
      expect not test_db.rows("select id from assignment").has([some("{lapsed}")])
      withdrawal.text_at("withdrawn_at") < approval.text_at("decided_at")
    })
  })
}

test "of two people who act on one application at once, it's signed by the one whose act stands" {
  set_time_limit(120s)
  with_server(() => {
    (ann, pat, action) = (applicant("ann"), coordinator(), each("approve", "reject", "withdraw"))
    (other, other_name, deed) = if action == "withdraw" {
      (copy ann, "ann@example.com", "withdrawn")
    } else {
      (coordinator("sam"), "sam", "decided")
    }

    race(round => {
      for _ in 0..(if action == "reject" { 2 } else { 0 }) {
        expect act(pat, submit(ann, round.application()), "approve").status() == 200
      }

      id = submit(ann, round.application())
      (slow, fast) = round.interrupt(() => act(pat, id, action), () => act(other, id, action))
      (name, made, refused) = if slow.status() == 200 {
        ("pat", slow, fast)
      } else {
        (other_name, fast, slow)
      }

      expect made.text_at("{deed}_by") == name and refused.text_at("code") == "already_decided"
      expect signature(ann.get("/applications/{id}"), deed) == signature(made, deed)
      slow.status() == 200
    })
  })
}

test "of two proposals at once, the one whose channel is kept is the last, and has its own name" {
  with_server(() => {
    ann = applicant("ann")
    race(round => {
      id = submit(ann, round.application())
      (slow, fast) = round.interrupt(
        () => act(coordinator(), id, "propose", channel: 1),
        () => act(coordinator("sam"), id, "propose", channel: 2),
      )

      expect slow.text_at("decided_by") == "pat" and fast.text_at("decided_by") == "sam"
      saved = ann.get("/applications/{id}")
      (last, first) = if saved.int_at("channel") == 1 { (slow, fast) } else { (fast, slow) }
      expect signature(saved, "decided") == signature(last, "decided")
      expect signature(last, "decided") is some((_, later))
        and signature(first, "decided") is some((_, earlier))
        and later > earlier
      saved.int_at("channel")
    })
  })
}

test "a pair that races a load is refused, or else is in the load's conflicts" {
  set_time_limit(120s)
  with_server(() => {
    (ann, pat, sam) = (applicant("ann"), coordinator(), coordinator("sam"))
    (action, is_load_slow) = (each("propose", "approve"), each(true, false))
    race_for(if is_load_slow { load_trips } else { decision_trips }, round => {
      id = submit(ann, round.application())
      sheet = table_of([("VE2AA", F64(round.latitude()) + 0.1, 29_620)])
      (load, decision) = round.overlap(
        is_load_slow,
        () => upload(sam, "north", sheet),
        () => act(pat, id, action, channel: 1),
      )

      if decision.status() == 200 {
        expect load.json_at("conflicts") == "[{id}]"
      } else {
        expect decision.text_at("blockers.0.callsign") == "VE2AA" and status_of(id) == "queued"
        expect load.json_at("conflicts") == "[]"
      }

      decision.status()
    })
  })
}

test "a decision sees all of one table or of the next, wherever it overlaps their replacement" {
  set_time_limit(120s)
  with_server(() => {
    (pat, sam) = (coordinator(), coordinator("sam"))
    id = submit(applicant("ann"), application_body(band: "10m"))
    [old_table, new_table] = ["OLD", "NEW"][..].map(callsign => table_of([
      (callsign, 41.0, 29_630),
      (callsign, 41.0, 29_670),
    ])) else panic("two")

    race_for(load_trips, round => {
      expect upload(pat, "north", old_table).status() == 200
      (load, refusal) =
        round.interrupt(() => upload(sam, "north", new_table), () => act(pat, id, "approve"))
      expect load.status() == 200 and refusal.int_at("blockers.size") == 2
      expect refusal.text_at("blockers.0.callsign") == refusal.text_at("blockers.1.callsign")
      refusal.text_at("blockers.0.callsign")
    })
  })
}

// ## Races with a correction

test "of two corrections at once, both are kept, and the last one's name" {
  with_server(() => {
    ann = applicant("ann")
    race(round => {
      id = submit(ann, round.application())
      expect act(coordinator(), id, "approve").status() == 200
      (by_pat, by_sam) = round.interrupt(
        () => correct(coordinator(), id, `{"town":"York"}`),
        () => correct(coordinator("sam"), id, round.correction(aside)),
      )

      expect by_pat.text_at("corrected_by") == "pat" and by_sam.text_at("corrected_by") == "sam"
      saved = ann.get("/applications/{id}")
      expect saved.text_at("town") == "York" and saved.int_at("latitude") == round.latitude(aside)
      last = if by_sam.text_at("town") == "York" { by_sam } else { by_pat }
      expect saved.body == application_in(last)

      // Its assignment has moved too.
      survey = coordinator().get("/applications/{submit(ann, round.application(aside))}/channels")
      expect survey.text_at("blocked.0.blockers.0.distance_km") == "0.0"
      saved.text_at("corrected_by")
    })
  })
}

test "of a correction and an approval or another correction, exactly one gets the spot" {
  set_time_limit(120s)
  with_server(() => {
    (ann, pat, sam) = (applicant("ann"), coordinator(), coordinator("sam"))
    (is_rival_moving, is_slow) = each((true, true), (false, true), (false, false))
    race(round => {
      id = submit(ann, round.application(aside))
      expect act(pat, id, "approve", channel: 1).status() == 200
      rival = submit(ann, round.application(degrees_north: if is_rival_moving { -1 } else { 0 }))
      if is_rival_moving {
        expect act(sam, rival, "approve", channel: 2).status() == 200
      }

      (correction, rivals) = round.overlap(
        is_slow,
        () => correct(pat, id, round.correction()),
        () => if is_rival_moving {
          correct(sam, rival, round.correction())
        } else {
          act(sam, rival, "approve", channel: 1)
        },
      )

      saved = ann.get("/applications/{id}")
      if correction.status() == 200 {
        expect rivals.int_at("blockers.0.id") == id and saved.body == application_in(correction)
      } else {
        expect rivals.status() == 200 and correction.int_at("blockers.0.id") == rival
        expect saved.int_at("latitude") == round.latitude(aside) and not saved.contains("corrected")
      }

      correction.status()
    })
  })
}

test "an approval that races its own application's correction never goes by a site that it has left" {
  set_time_limit(120s)
  with_server(() => {
    (ann, pat, sam) = (applicant("ann"), coordinator(), coordinator("sam"))
    is_slow = each(true, false)
    race(round => {
      (holder, id) = (submit(ann, round.application()), submit(ann, round.application(aside)))
      expect act(pat, holder, "approve", channel: 1).status() == 200
      (correction, approval) = round.overlap(
        is_slow,
        () => correct(pat, id, round.correction()),
        () => act(sam, id, "approve", channel: 1),
      )

      (made, refused) = if correction.status() == 200 {
        (correction, approval)
      } else {
        (approval, correction)
      }

      expect refused.int_at("blockers.0.id") == holder
      expect ann.get("/applications/{id}").body == application_in(made)
      correction.status()
    })
  })
}

test "a correction that races a load has the clash, or else is in the load's conflicts" {
  set_time_limit(120s)
  with_server(() => {
    (ann, pat, sam) = (applicant("ann"), coordinator(), coordinator("sam"))
    is_load_slow = each(true, false)
    race_for(if is_load_slow { load_trips } else { decision_trips }, round => {
      id = submit(ann, round.application(aside))
      expect act(pat, id, "approve", channel: 1).status() == 200
      sheet = table_of([("VE2AA", F64(round.latitude()), 29_620)])
      (load, correction) = round.overlap(
        is_load_slow,
        () => upload(sam, "north", sheet),
        () => correct(pat, id, round.correction()),
      )

      clashes = correction.int_at("clashes.size")
      expect clashes <= 1
      expect load.json_at("conflicts") == if clashes == 0 { "[{id}]" } else { "[]" }
      expect pat.get("/neighbours").json_at("items.0.conflicts") == "[{id}]"
      clashes
    })
  })
}

test "a correction that races a withdrawal is saved before it or not at all" {
  set_time_limit(120s)
  with_server(() => {
    (ann, pat, is_slow) = (applicant("ann"), coordinator(), each(true, false))
    race(round => {
      id = submit(ann, round.application())
      expect act(pat, id, "approve").status() == 200
      (correction, withdrawal) = round.overlap(
        is_slow,
        () => correct(pat, id, round.correction(aside)),
        () => act(ann, id, "withdraw"),
      )

      expect correction.status() == 200 or correction.text_at("code") == "already_decided"
      expect ann.get("/applications/{id}").body == withdrawal.body
      expect withdrawal.contains("corrected_by") == (correction.status() == 200)
      expect withdrawal.int_at("latitude")
        == round.latitude(if correction.status() == 200 { aside } else { 0 })
      expect test_db.rows("select id from assignment").is_empty()
      correction.status()
    })
  })
}

// ## Races inside the server
// Above, one request waits on the database while the other runs. These two start both together, and
// the simulation tries other orders of the server's own tasks.

test "when two coordinators approve neighbours at once, only one gets the spot" {
  set_time_limit(120s)
  with_server(() => {
    ann = applicant("ann")
    ids = [submit(ann), submit(ann, application_body(latitude: 41.1))]
    (coordinators, channels) = ([coordinator("pat"), coordinator("1")], [5, each(5, 6)])
    statuses = simulate(only: [], () => {
      tasks.map_index(2, i => act(coordinators[i], ids[i], "approve", channels[i]).status())
    })

    expect statuses.sorted() == [200, 409]
  })
}

test "an approval that races a withdrawal leaves no pair held" {
  set_time_limit(120s)
  with_server(() => {
    ann = applicant("ann")
    id = submit(ann)
    (clients, actions) = ([coordinator(), ann], ["approve", "withdraw"])
    statuses =
      simulate(only: [], () => tasks.map_index(2, i => act(clients[i], id, actions[i]).status()))
    expect statuses[0] is 200 | 409 and statuses[1] == 200
    expect ann.get("/applications/{id}").text_at("status") == "withdrawn"
    expect test_db.rows("select id from assignment").is_empty()
  })
}
