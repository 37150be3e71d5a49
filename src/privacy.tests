// Each scene is played in two worlds that differ only in a secret, and fails if an outsider is sent
// anything different, by any route. That catches a leak through a count, an order or a refusal.
import server/scenarios { Reply, TestClient, anonymous }
import server/test_db
import server/two_worlds
import ./database
import ./main as program
import ./scenes { act, applicant, application_body, coordinator, correct, submit, table_of, upload }

with scenarios

// two_worlds tries each number that it's shown as an input, and can't cope with the 1,400 in the
// band plan. Those routes never use the database, so this server is without them.
fn with_server(scene: fn()) {
  test_db.run(main, database.Migrations.steps, settings: scenes.settings(), scene)
}

// Being a main gives each world's server its own rate limits.
fn main() { program.serve(shows_band_plan: false) }

const searches: List<Text> = [
  "/directory?limit=1",
  "/directory?band=10m&limit=2",
  "/directory?town=york",
  "/directory?town=hidden",
  "/directory?status=active",
  "/directory?status=lapsed",
  "/applications?limit=1",
]

// Returns the reply to the coordinator's action.
fn decided(client: TestClient, body: Str, action: Str, channel: Int? = none) -> Reply {
  reply = act(coordinator(), submit(client, body), action, channel)
  expect reply.status() == 200
  reply
}

fn on_10m(
  latitude: F64,
  callsign: Str = "K1AAA",
  town: Str = "York",
  longitude: F64 = -72.0,
  height_m: Int = 30,
) -> Text {
  application_body(latitude, "10m", none, callsign, town, longitude, height_m)
}

// Fills the band around this latitude, with two published assignments.
fn crowd(client: TestClient, latitude: F64) {
  for channel in [1, 3] { _ = decided(client, on_10m(latitude), "approve", channel) }
}

// Applications are numbered in order, so a new one's id does tell how many came before it.
test "nobody else can tell that there's an application, unless it's published" {
  set_time_limit(5m)
  status = each("queued", "pending", "rejected", "withdrawn")
  two_worlds.run(
    with_server,
    worlds => {
      (ann, bo) = (applicant("ann"), applicant("bo"))
      crowd(bo, 41.0)
      _ = submit(bo, on_10m(50.0))
      _ = worlds.secretly(owner: ann, outsiders: [bo, anonymous()], () => {
        hidden = on_10m(if status == "rejected" { 41.1 } else { 50.0 }, "K1SECRET", "Hidden York")
        reply = match status {
          "queued" => ann.post("/applications", hidden)
          "pending" => decided(ann, hidden, "propose")
          "rejected" => decided(ann, hidden, "reject")
          else => act(ann, decided(ann, hidden, "approve").int_at("id"), "withdraw")
        }

        expect reply.text_at("status") == status
        reply
      })

      worlds.also_get(searches)
    },
    except: ["POST /applications"],
  )
}

test "a later application and its listing tell nothing of what became of an earlier one" {
  set_time_limit(5m)
  two_worlds.run(with_server, worlds => {
    (ann, bo) = (applicant("ann"), applicant("bo"))
    _ = worlds.secretly_either(
      owner: ann,
      outsiders: [bo, anonymous()],
      () => decided(ann, on_10m(50.0, "K1SECRET", "Hidden York"), "propose"),
      () => ann.post("/applications", application_body(band: "70cm", preferred_channel: 9)),
    )

    crowd(bo, 41.0)
    worlds.also_get(searches)
  })
}

test "a listing gives away neither its site, its antenna nor its holder's address" {
  set_time_limit(5m)
  two_worlds.run(with_server, worlds => {
    (ann, cy, bo) = (applicant("ann"), applicant("cy"), applicant("bo"))

    // This shares a frequency with the secret one, so an order by site would show.
    _ = decided(bo, on_10m(45.0), "approve", 1)
    _ = worlds.secretly_either(
      owner: ann,
      outsiders: [bo, anonymous()],
      () => decided(ann, on_10m(41.0, longitude: -73.0, height_m: 5), "approve", 1),
      () => decided(cy, on_10m(49.0, longitude: -71.0, height_m: 900), "approve", 1),
    )

    expect anonymous().get("/directory").int_at("items.size") == 2
    worlds.also_get(searches)
  })
}

test "a listing gives away neither its corrected site and antenna, nor who corrected them" {
  set_time_limit(5m)
  two_worlds.run(with_server, worlds => {
    (ann, bo) = (applicant("ann"), applicant("bo"))
    _ = decided(bo, on_10m(45.0), "approve", 1)
    id = decided(ann, on_10m(41.0), "approve", 1).int_at("id")
    _ = worlds.secretly_either(
      owner: ann,
      outsiders: [bo, anonymous()],
      () => correct(coordinator(), id, `{"longitude":-73,"antenna_height_m":5}`),
      () => correct(coordinator("sam"), id, `{"latitude":49,"antenna_height_m":900}`),
    )

    expect ann.get("/applications/{id}").contains("corrected_by")
    worlds.also_get(searches)
  })
}

// One secret site is nearer to the rejected one than Bo's own repeater is, and the other is
// farther, so an order by distance would show too.
test "a rejection tells no more of where its blocker is than the directory does" {
  set_time_limit(5m)
  action = each("propose", "approve")
  two_worlds.run(with_server, worlds => {
    (ann, cy, bo) = (applicant("ann"), applicant("cy"), applicant("bo"))
    _ = decided(bo, on_10m(41.1), "approve", 1)

    unless_published = if action == "approve" { "York" } else { "Hidden" }
    _ = worlds.secretly_either(
      owner: ann,
      outsiders: [bo, anonymous()],
      () => decided(
        ann,
        on_10m(41.01, "K1BBB", unless_published, longitude: -72.05, height_m: 5),
        action,
        3,
      ),
      () => decided(cy, on_10m(40.8, "K1BBB", "York", longitude: -71.7, height_m: 900), action, 3),
    )

    expect decided(bo, on_10m(41.0), "reject").int_at("blockers.size") == 2
    worlds.also_get(searches)
  })
}

// The blockers swap which is nearer, and the tables differ in their loader and their other rows.
test "a rejection tells no more of a neighbour's repeater than its club, callsign and output" {
  set_time_limit(5m)
  two_worlds.run(with_server, worlds => {
    bo = applicant("bo")

    // These give the outsider's other routes something to work on.
    _ = decided(bo, on_10m(60.0), "approve", 1)
    _ = decided(bo, on_10m(70.0), "propose", 1)

    first = table_of([("VE2AA", 41.1, 29_630), ("VE2BB", 41.9, 29_670)])
    second = table_of([("VE2CC", 50.0, 29_620), ("VE2AA", 40.2, 29_630), ("VE2BB", 41.0, 29_670)])
    _ = worlds.secretly_either(
      owner: coordinator(),
      outsiders: [bo, anonymous()],
      () => upload(coordinator(), "north", first),
      () => upload(coordinator("sam"), "north", second),
    )

    expect decided(bo, on_10m(41.0), "reject").int_at("blockers.size") == 2
    worlds.also_get(searches)
  })
}
