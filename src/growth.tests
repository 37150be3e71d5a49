// Anyone with an email address can become an applicant, so no request of theirs may fill the
// database. Each of those that write is tried here.
import sql
import server/scenarios { TestClient, wait }
import server/test_db
import ./scenes { act, applicant, application_body, coordinator, submit, with_server }

with scenarios

// This includes the library's tables.
const rows_in_each_table: Sql = """
  select tablename,
    query_to_xml(format('select count(*) from %I', tablename), false, true, '')::text
  from pg_tables where schemaname = 'public' order by tablename
  """

// Once a request has been sent `allowance` times, sending it again adds no row to any table.
fn expect_no_growth(client: TestClient, path: Str, body: Str, allowance: Int) {
  var counts = List<List<List<Text?>>>()
  for round, times in [allowance, 5] {
    for i in 0..times {
      reply = client.with_header("idempotency-key", "{round}-{i}").post(path, body)
      expect reply.status() < 500
    }

    wait(10s)  // for any mail to go
    counts.push(test_db.rows(rows_in_each_table))
  }

  expect counts[1] == counts[0]
}

test "repeating an action on an application doesn't grow the database, whatever its status" {
  with_server(() => {
    ann = applicant("ann")
    id = submit(ann)
    for decision in each<List<Text>>([], ["propose"], ["approve"], ["withdraw"]) {
      expect act(coordinator(), id, decision).status() == 200
    }

    action = each("propose", "approve", "reject", "renew", "withdraw")
    expect_no_growth(ann, "/applications/{id}/{action}", "\{}", allowance: 1)
  })
}

test "repeating any other write grows the database only as far as its limit" {
  with_server(() => {
    (path, body, allowance) = each<(Text, Text, Int)>(
      ("/applications", application_body(), 100),
      ("/email-codes", `{"email":"bo@example.com"}`, 5),
      ("/tokens", `{"email":"bo@example.com","code":"wrong"}`, 1),
    )

    expect_no_growth(applicant("ann"), path, body, allowance)
  })
}
