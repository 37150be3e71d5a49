import csv
import sim
import server/scenarios { anonymous, day, move_clock }
import ./scenes { act, applicant, application_body, coordinator, each_field, submit, with_server }

with scenarios

fn found(query: Str) -> List<Text> {
  each_field(anonymous().get("/directory?{query}"), "items", "callsign")
}

// Leaves an application in each status, whose callsign says which.
fn fill_directory() {
  ann = applicant("ann")
  for (callsign, band, town, action) in [
    ("LAPSED", "2m", "York", "approve"),
    ("ACTIVE-10M", "10m", "New York", "approve"),
    ("PENDING", "10m", "York", "propose"),
    ("REJECTED", "10m", "York", "reject"),
    ("WITHDRAWN", "2m", "York", "withdraw"),
    ("ACTIVE-2M", "2m", "Évry", "approve"),
  ] {
    id = submit(ann, application_body(band: band, callsign: callsign, town: town))
    expect act(coordinator(), id, action).status() == 200
    if callsign == "LAPSED" { move_clock(day) }
  }

  _ = submit(ann, application_body(callsign: "QUEUED"))
  move_clock(day * 364)
}

test "the directory has only what was approved, by frequency, with no address or site" {
  with_server(() => {
    fill_directory()
    expect found("") == ["ACTIVE-10M", "LAPSED", "ACTIVE-2M"]
    whole = anonymous().get("/directory")
    expect whole.int_at("items.0.output_khz") == 29_620
    expect whole.int_at("items.0.input_khz") == 29_520
    expect not whole.contains("example.com") and not whole.contains("latitude")

    next = anonymous().get("/directory?limit=2").text_at("next")
    expect found("after={next}") == ["ACTIVE-2M"]
  })
}

test "the directory can be searched by band, town and status" {
  with_server(() => {
    fill_directory()
    expect found("band=2m") == ["LAPSED", "ACTIVE-2M"]
    expect found("status=lapsed") == ["LAPSED"]
    expect found("town=york") == ["ACTIVE-10M", "LAPSED"]
    expect found("town=%C3%A9VRY") == ["ACTIVE-2M"]
    expect found("town=york&status=active&band=10m") == ["ACTIVE-10M"]
    expect found("town=%25") == found("") and found("town=%00") == found("")
    expect found("band=6m").is_empty()
    for query in ["status=pending", "band=3m"] {
      expect anonymous().get("/directory?{query}").status() == 400
    }
  })
}

fn towns_found(search: Str) -> List<Text> {
  each_field(anonymous().get("/directory?town={search.percent_encode()}"), "items", "town")
}

// The directory lists them in this order, since each is given the next free channel.
fn publish(towns: [Text]) {
  ann = applicant("ann")
  for town in towns {
    expect act(coordinator(), submit(ann, application_body(town: town)), "approve").status() == 200
  }
}

test "a town is found by its letters and digits, and shown as it was written" {
  with_server(() => {
    towns: List<Text> = ["İzmir", "Montréal", "St. John's", "Saint-Étienne", "Straße", "東京"]
    publish(towns)
    for (search, town) in [
      ("izmir", "İzmir"),
      ("montreal", "Montréal"),
      ("MONTRÉAL", "Montréal"),
      ("john’s", "St. John's"),
      ("st johns", "St. John's"),
      ("saint etienne", "Saint-Étienne"),
      ("strasse", "Straße"),
      ("京", "東京"),
    ] {
      expect towns_found(search) == [town]
    }

    expect towns_found("quebec").is_empty()
    for search in ["%", "", "\u{200b}", "\u{3164}", "\u{301}", "™"] {
      expect towns_found(search) == towns
    }
  })
}

test "a word isn't respelled, and only some strokes and hooks count as accents" {
  with_server(() => {
    towns: List<Text> = ["München", "Москва", "Талғар", "ɦill"]
    publish(towns)
    for i, search in ["munchen", "МОСКВА", "талғар", "Ɦill"] {
      expect towns_found(search) == [copy towns[i]]
    }

    for search in ["muenchen", "moskva", "Талгар", "hill"] { expect towns_found(search).is_empty() }
  })
}

// Each row has ways to write one letter or digit.
const spellings: List<List<Text>> = [
  ["e", "E", "é", "É", "e\u{301}", "Ệ", "ｅ"],
  ["i", "I", "İ", "ı", "î"],
  ["σ", "Σ", "ς"],
  ["ω", "Ώ", "ὦ"],
  ["е", "Ё", "ё"],  // Cyrillic
  ["ب", "بَ", "ﺑ"],
  ["서", "\u{1109}\u{1165}"],
  ["선"],  // Taken apart, this begins with the one above.
  ["京"],
  ["9", "９"],
]

const fillers: List<Text> = ["", " ", "-", "’", "'", "%", "_", "\u{a0}", "\u{200b}", "\u{3164}"]

type Letter = Int where 0 <= it <= 9
type Word = List<Letter> where 1 <= it.size <= 5
type Words = List<Word> where 1 <= it.size <= 5

// Chooses a spelling for each letter, and something that doesn't count to follow it.
fn written(letters: [Letter]) -> Text {
  letters.map(letter => sim.one_of(spellings[letter]) + sim.one_of(fillers)).join("")
}

fn has_part(word: [Letter], part: [Letter]) -> Bool {
  any at in 0..word.size { word[at..].first_items(part.size) == part }
}

test "a search finds just the towns that have its letters, however either is written" (
  words: Words,
) {
  set_time_limit(5m)
  with_server(() => {
    towns = words.map(word => "({written(word)})")
    publish(towns)
    for word in words {
      start = Sim.below(word.size)
      part = word[start..].first_items(1 + Sim.below(word.size))
      having = List.filled_by(words.size, i => i).filter(i => has_part(words[i], part))
      expect towns_found(written(part)) == having.map(i => copy towns[i])
    }
  })
}

// The rows of the download, beginning with its header.
fn downloaded() -> List<List<Text>> {
  reply = coordinator().get("/assignments.csv")
  expect reply.header("content-type") == "text/csv; charset=utf-8"
  expect not reply.contains("example.com")
  csv.rows(reply.body, ',')
}

test "a coordinator can download every assignment, with its site" {
  with_server(() => {
    expect downloaded().size == 1
    fill_directory()
    rows = downloaded()
    expect rows[0].join(",")
      == "id,callsign,town,latitude,longitude,antenna_height_m,band,channel,output_khz,input_khz,status,expires_at"
    expect rows[2].join(",") == "3,PENDING,York,41,-72,30,10m,3,29660,29560,pending,"
    expect rows[1..].map(row => row[10]) == ["active", "pending", "lapsed", "active"]
    expect anonymous().get("/assignments.csv").status() == 401
    expect applicant("ann").get("/assignments.csv").status() == 403
  })
}

test "a town can't run as a formula in the download" {
  with_server(() => {
    id = submit(applicant("ann"), application_body(town: `=HYPERLINK("x"), 1`))
    expect act(coordinator(), id, "approve").status() == 200
    expect downloaded()[1][2] == `'=HYPERLINK("x"), 1`
  })
}
