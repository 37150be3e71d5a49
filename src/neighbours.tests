import server/scenarios { anonymous, day, move_clock }
import server/test_db
import ./scenes { applicant, application_body, coordinator, upload, table_of, with_server }

with scenarios

const north = """
  callsign,latitude,longitude,output_khz,status
  VE2AA,42,-72,146610,active
  VE2BB,41.3,-72,146640,pending
  VE2CC,41,-72,146670,lapsed
  VE2DD,41,-72,145230,active
  """

fn saved_callsigns() -> List<Text?> {
  test_db.rows("select callsign from neighbour order by club, place").map(cells => copy cells[0])
}

test "a table is loaded, replaced whole and removed, and another club's is left alone" {
  with_server(() => {
    pat = coordinator()
    expect upload(pat, "south", table_of([("K2ZZ", 39.0, 146_610)])).status() == 200
    first = upload(pat, "north", north)
    expect first.status() == 200 and first.text_at("club") == "north"
    expect first.int_at("repeaters") == 3 and first.text_at("loaded_by") == "pat"
    expect first.text_at("loaded_at").starts_with("2027-03-01T09:")
    expect pat.get("/neighbours").json_at("items.0") == first.body

    move_clock(day)
    second = upload(coordinator("sam"), "north", table_of([("VE2EE", 42.0, 146_610)]))
    expect second.int_at("repeaters") == 1 and second.text_at("loaded_by") == "sam"
    expect second.text_at("loaded_at").starts_with("2027-03-02T09:")
    expect pat.get("/neighbours").json_at("items.0") == second.body
    expect saved_callsigns() == [some("VE2EE"), some("K2ZZ")]

    expect pat.delete("/neighbours/north").status() == 204
    expect pat.delete("/neighbours/north").status() == 404
    expect pat.get("/neighbours").int_at("items.size") == 1 and saved_callsigns() == [some("K2ZZ")]
  })
}

test "clubs are listed by name, a page at a time" {
  with_server(() => {
    pat = coordinator()
    expect pat.get("/neighbours").int_at("items.size") == 0
    for club in ["ab", "a-c", "z".repeat(32), "42"] {
      expect upload(pat, club, table_of([])).int_at("repeaters") == 0
    }

    first = pat.get("/neighbours?limit=3")
    expect List.filled_by(3, i => first.text_at("items.{i}.club")) == ["42", "a-c", "ab"]
    rest = pat.get("/neighbours?after={first.text_at("next")}")
    expect rest.int_at("items.size") == 1 and rest.text_at("items.0.club") == "z".repeat(32)
  })
}

test "a club's name has to be 2 to 32 lowercase letters, digits or hyphens" {
  with_server(() => {
    for club in ["n", "North", "no_rth", "qu%C3%A9bec", "n".repeat(33)] {
      refused = upload(coordinator(), club, north)
      expect refused.status() == 400 and refused.text_at("field") == "club"
      expect coordinator().delete("/neighbours/{club}").status() == 404
    }
  })
}

test "a bad table, or a caller who isn't a coordinator, changes nothing" {
  with_server(() => {
    pat = coordinator()
    expect upload(pat, "north", north).status() == 200
    before = (pat.get("/neighbours").body, saved_callsigns())
    for (sheet, row, field) in [
      (north.replace("41.3", "91"), 3, "latitude"),
      (north.replace("146610", "146.94"), 2, "output_khz"),
      ("callsign,latitude,output_khz\nVE2AA,42,146610", 1, "longitude"),
    ] {
      refused = upload(coordinator("sam"), "north", sheet)
      expect refused.status() == 400
      expect refused.int_at("row") == row and refused.text_at("field") == field
    }

    short = upload(pat, "south", north + "\nVE2EE,41")
    expect short.status() == 400 and short.int_at("row") == 6 and not short.contains("field")

    for (client, status) in [(applicant("ann"), 403), (anonymous(), 401)] {
      expect upload(client, "north", table_of([])).status() == status
      expect client.get("/neighbours").status() == status
      expect client.delete("/neighbours/north").status() == status
    }

    expect (pat.get("/neighbours").body, saved_callsigns()) == before
  })
}

test "a load that's repeated under its key doesn't replace a later table" {
  with_server(() => {
    retrying = coordinator().with_header("idempotency-key", "k")
    first = upload(retrying, "north", north)
    expect upload(coordinator("sam"), "north", table_of([])).status() == 200
    expect upload(retrying, "north", north).body == first.body and saved_callsigns().is_empty()
  })
}

test "only a table may be larger than the usual limit" {
  with_server(() => {
    padding = "\n".repeat(65_536)
    expect upload(coordinator(), "north", north + padding).int_at("repeaters") == 3
    expect applicant("ann").post("/applications", application_body() + padding).status() == 413
  })
}
