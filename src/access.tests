import server/access_test { Customer }
import server/scenarios
import ./scenes {
  act, applicant, application_body, coordinator, correct, upload, submit, table_of, with_server,
}

fn set_up_applicant(name: Str) -> Customer {
  person = applicant(name)

  // A callsign isn't given the name, since a neighbour who is blocked is told it.
  (approved, queued) =
    (submit(person, application_body(town: name)), submit(person, application_body(town: name)))
  expect act(coordinator(), approved, "approve").status() == 200
  expect act(person, approved, "renew").status() == 200
  expect act(coordinator(), queued, "propose").status() == 200
  expect correct(coordinator(), queued, `{"antenna_height_m":45}`).status() == 200
  _ = person.get("/applications?after={person.get("/applications?limit=1").text_at("next")}")
  for club in ["north", "south"] {
    expect upload(coordinator(), club, table_of([("VE2AA", 50.0, 146_610)])).status() == 200
  }

  Customer {
    people: [person],
    staff: [coordinator()],
    staff_only: [
      "/queue",
      "/assignments.csv",
      "/applications/:id/channels",
      "/applications/:id/propose",
      "/applications/:id/approve",
      "/applications/:id/reject",
      "/applications/:id/correct",
      "/neighbours/*",
    ],
  }
}

// This finds each route by itself, including any that's added later, and fails if one applicant
// can see or change another's data.
test "each route keeps applicants apart" with scenarios {
  set_time_limit(5m)
  access_test.run(with_server, set_up_applicant, [:shared("/bands/*"), :shared("/directory")])
}
