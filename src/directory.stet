// The public directory, of the assignments that have been approved, and the full table for other
// clubs' coordinators.
import csv
import filters { Filter }
import json { Json }
import sql { Row }
import server/db { Page }
import server/db_query { column }
import server/http { Anyone }
import server/sheets
import server/verbs { Verbs }
import ./access { Coordinator }
import ./band_plan { Band }
import ./paging { Paging }
import ./towns

pub fn add_routes(edit router: http.Router<Text>) {
  router.read("GET /directory", search)
  router.read("GET /assignments.csv", download)
}

// The states in which an assignment is published.
type Published = active | lapsed
Published is Json, Row

// The site's coordinates are left out, since it may be someone's home.
data Entry is Json, Row {
  id: Int,
  callsign: Text,
  town: Text,
  band: Band,
  channel: Int,
  output_khz: Int,
  input_khz: Int,
  status: Published,
  expires_at: Moment,
}

// A search can only narrow what the rule allows.
fn published_table() -> db_query.Table {
  db_query.table(
    access.listings(),
    fields: [
      column("id", :int),
      column("callsign", :text),
      column("town", :text),
      column("town_key", :text),
      column("band", :text),
      column("channel", :int),
      column("output_khz", :int),
      column("input_khz", :int),
      column("status", :text),
      column("expires_at", :time),
    ],
    rule: filters.parse(`status = "active" or status = "lapsed"`),
  )
}

data Search is http.Query { band: Band?, town: Text?, status: Published? }

fn Search.filter(self) -> Filter {
  var terms = List<Filter>()
  if @band is some(band) { terms.push(filters.compare("band", :equal, :text("{band}"))) }
  if @status is some(status) {
    terms.push(filters.compare("status", :equal, :text(status.name)))
  }

  if @town is some(town) {
    terms.push(filters.compare("town_key", :contains, :text(towns.search_key(town))))
  }

  :all_of(terms)
}

fn search(_: Anyone, wanted: Search, paging: Paging) -> Page<Entry> {
  by_frequency = [filters.Sort { path: ["output_khz"] }]
  db_query.build("directory", wanted.filter(), by_frequency, _ => published_table()).page<Entry>(
    paging.page()
  )
}

data Line is csv.Csv, Row {
  id: Int,
  callsign: Text,
  town: Text,
  latitude: F64,
  longitude: F64,
  antenna_height_m: Int,
  band: Band,
  channel: Int,
  output_khz: Int,
  input_khz: Int,
  status: Text,
  expires_at: Moment?,
}

// This has sites and pending assignments too, since a neighbouring club has to keep clear of them.
fn download(_: Coordinator) -> http.Response {
  var sheet = csv.Writer.for_people(',')
  sheet.write_header<Line>()
  db.each_batch(
    "select * from {access.listings()} order by output_khz, id",
    (batch: List<Line>) => {
      for line in batch {
        sheet.write_record(line) catch _ { panic("each of its fields is one cell") }
      }
    },
  )

  sheets.download("assignments.csv", sheet)
}
