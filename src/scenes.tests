// Steps that the scenes share. A scene runs the real server beside an empty database, on a
// simulated network and clock.
import json
import time
import server/db { Schema }
import server/scenarios {
  Reply, TestClient, anonymous, as_user, becomes_true, checkpoint, last_as_reply,
  mail_relay_address,
}
import server/test_db
import ./database
import ./main

pub fn settings() -> List<Text> {
  [
    "SMTP={mail_relay_address("smtp")}",
    "MAIL_FROM=club@example.org",
    // The last name is also the first applicant's id.
    "COORDINATOR_TOKENS=pat:a-token-for-tests-pat,sam:a-token-for-tests-sam,1:a-token-for-tests-1",
  ]
}

// A server's own clock. The database's is always right.
type ServerClock { ahead_by: Duration }

ServerClock is Clock {
  fn now(self) -> Moment { Clock.now() + @ahead_by }
  forward monotonic, monotonic_micros
}

fn serve(clock_ahead_by: Duration) -> u8 {
  with Clock = ServerClock { ahead_by: clock_ahead_by } { main.main() }
}

pub fn with_server(scene: fn()) { with_clock_ahead(0s, scene) }

pub fn with_clock_ahead(ahead_by: Duration, scene: fn()) {
  test_db.run(() => serve(ahead_by), database.Migrations.steps, settings: settings(), scene)
}

// Asks for a code, and reads it from the mail.
pub fn mailed_code(email: Str) -> Text {
  since = checkpoint()
  expect anonymous().post("/email-codes", json.object().put("email", email).finish()).status()
    == 204
  expect becomes_true(20s, () => not since.outgoing_calls("MAIL").is_empty())
  body = last_as_reply(since.outgoing_calls("MAIL {email.lower_ascii()}")).body
  (_, rest) = body.cut_text("is: ")
  (rest else panic("the mail has a code")).first_bytes(14)
}

pub fn with_token(name: Str, token: Str) -> TestClient {
  as_user(name).with_header("authorization", "Bearer {token}")
}

pub fn coordinator(name: Str = "pat") -> TestClient { with_token(name, "a-token-for-tests-{name}") }

pub fn confirm(email: Str, code: Str) -> Reply {
  anonymous().post("/tokens", json.object().put("email", email).put("code", code).finish())
}

// Confirms the address, for the first time or again.
pub fn applicant(name: Str) -> TestClient {
  email = "{name}@example.com"
  with_token(name, confirm(email, mailed_code(email)).text_at("token"))
}

// Most sites are on one meridian, where a degree of latitude is about 111 km.
pub fn application_body(
  latitude: F64 = 41.0,
  band: Str = "2m",
  preferred_channel: Int? = none,
  callsign: Str = "W1AW",
  town: Str = "Newington",
  longitude: F64 = -72.0,
  antenna_height_m: Int = 30,
) -> Text {
  json.object()
    .put("callsign", callsign)
    .put("town", town)
    .put("latitude", latitude)
    .put("longitude", longitude)
    .put("antenna_height_m", antenna_height_m)
    .put("band", band)
    .put("preferred_channel", preferred_channel)
    .finish()
}

// Returns the new application's id.
pub fn submit(client: TestClient, body: Str = application_body()) -> Int {
  reply = client.post("/applications", body)
  expect reply.status() == 201
  reply.int_at("id")
}

// `action` is the last part of a route, such as "approve".
pub fn act(client: TestClient, id: Int, action: Str, channel: Int? = none) -> Reply {
  client.post("/applications/{id}/{action}", json.object().put("channel", channel).finish())
}

pub fn correct(client: TestClient, id: Int, body: Str) -> Reply {
  client.post("/applications/{id}/correct", body)
}

// One field of each item in the reply's list.
pub fn each_field(reply: Reply, list: Str, field: Str) -> List<Text> {
  each_line(reply, list, [field])
}

// A line for each item in the reply's list, with spaces between these fields.
pub fn each_line(reply: Reply, list: Str, fields: [Str]) -> List<Text> {
  List.filled_by(reply.int_at("{list}.size"), i => {
    fields.map(field => reply.text_at("{list}.{i}.{field}")).join(" ")
  })
}

// The application in a reply, without the empty `clashes` that a correction adds to it.
pub fn application_in(reply: Reply) -> Text { reply.body.replace(`,"clashes":[]`, "") }

// Who did it and when, if the reply's application says. `deed` is "decided", "corrected" or
// "withdrawn".
pub fn signature(reply: Reply, deed: Str) -> (Text, Moment)? {
  expect reply.contains("{deed}_by") == reply.contains("{deed}_at")
  if not reply.contains("{deed}_by") { return none }
  (reply.text_at("{deed}_by"), time.parse(reply.text_at("{deed}_at")) else panic("it's a time"))
}

// A neighbouring club's table, from each repeater's callsign, latitude and output.
pub fn table_of(repeaters: [(Text, F64, Int)]) -> Text {
  rows = repeaters.map(((callsign, latitude, khz)) => "{callsign},{latitude},-72,{khz}\n")
  "callsign,latitude,longitude,output_khz\n{rows.join("")}"
}

pub fn upload(client: TestClient, club: Str, sheet: Str) -> Reply {
  client.with_header("content-type", "text/csv").call_with_bytes("PUT", "/neighbours/{club}", sheet)
}
