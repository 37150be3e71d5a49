// Reads a neighbouring club's table of repeaters, such as its download from this service.
import csv
import error
import json { Json }
import sql { Row }
import server/row_ids
import ./details { Callsign }
import ./geography { Latitude, Longitude, Position }
import ./spacing { OutputKhz }

pub const max_bytes = 5_000_000
const max_rows = 20_000

// This is narrower than OutputKhz, which has to fit what earlier releases saved.
type NewOutputKhz = Int where 28_000 <= it <= 25_000_000

pub data Repeater is Row { callsign: Text, position: Position, output_khz: OutputKhz }

// This is the usual form of an error, with the row added. The header is row 1.
pub data BadRow is Json { error: Text, row: Int, field: Text? = none }

// A refusal is rolled back, so it's never stored for a repeat.
pub BadRow is row_ids.Searchable {
  skip error
  skip field
}

// Returns the repeaters that haven't lapsed, in the table's order.
pub fn read(bytes: [u8]) -> List<Repeater> {
  // Every output is from 28 MHz to 25 GHz, and none of those is in range in another unit.
  claim if succeeds {
    every repeater in result { 28_000 <= repeater.output_khz <= 25_000_000 }
  }

  // Another encoding does no harm in a column that's ignored, and any other column refuses it.
  text = bytes.utf8_lossy()

  // A table that's too long gets 413 whatever else is wrong with it, so it's counted first.
  if count_rows(text) - 1 > max_rows {
    fail error.new(413, "A table may have 20,000 rows below its header.")
  }

  // Other faults are found in the table's order, so the first bad row is the one that's reported.
  var reader = csv.reader(text, ',')
  _ = reader.next() catch e { fail BadRow { error: "{e.kind.message()}", row: 1 } }
  (columns, above_header) = (Columns.of(reader.row), reader.row_number - 1)

  // A table that has lost its line breaks, or was cut short, may be all header.
  if not next_row(edit reader, above_header) {
    fail BadRow { error: "A table needs a row below its header. To have none, remove it.", row: 2 }
  }

  var repeaters = List<Repeater>()
  loop {
    if columns.read(reader.row, reader.row_number - above_header) is some(repeater) {
      repeaters.push(repeater)
    }

    if not next_row(edit reader, above_header) { return repeaters }
  }
}

// Returns false at the table's end. Blank lines above the header don't count in a row's number.
fn next_row(edit reader: csv.Reader, above_header: Int) -> Bool {
  reader.next() catch e {
    fail BadRow { error: "{e.kind.message()}", row: reader.row_number - above_header }
  }
}

// This stops at a row that isn't CSV, which `read` goes on to report.
fn count_rows(text: Str) -> Int {
  var reader = csv.reader(text, ','), rows = 0
  while reader.next() catch _ { false } { rows += 1 }
  rows
}

// Where each of the columns that we read is, and how many there are in all.
data Columns {
  callsign: Int,
  latitude: Int,
  longitude: Int,
  output_khz: Int,
  status: Int?,
  count: Int,
}

fn Columns.of(header: [Text]) -> Columns {
  Columns {
    callsign: required_column(header, "callsign"),
    latitude: required_column(header, "latitude"),
    longitude: required_column(header, "longitude"),
    output_khz: required_column(header, "output_khz"),
    status: find_column(header, "status"),
    count: header.size,
  }
}

fn required_column(header: [Text], name: Str) -> Int {
  find_column(header, name) else fail bad_cell(1, name, "is a required column")
}

fn find_column(header: [Text], name: Str) -> Int? {
  if header.count(cell => cell == name) > 1 { fail bad_cell(1, name, "names two columns") }
  header.find_where(cell => cell == name)
}

// Returns none for a repeater that has lapsed.
fn Columns.read(self, cells: [Text], row: Int) -> Repeater? {
  if cells.size != @count {
    fail BadRow { error: "The header has {@count} cells, and this row has {cells.size}.", row }
  }

  if @status is some(at) and cells[at] == "lapsed" { return none }

  // A download puts a ' before a cell that a spreadsheet would run or change, such as -1-2.
  callsign = Callsign.read(csv.unescape_formula(cells[@callsign]))
    else fail bad_cell(row, "callsign", Callsign.misfit)
  latitude = latitude_in(csv.unescape_formula(cells[@latitude]))
    else fail bad_cell(row, "latitude", "must be a number from -90 to 90")
  longitude = longitude_in(csv.unescape_formula(cells[@longitude]))
    else fail bad_cell(row, "longitude", "must be a number from -180 to 180")
  output_khz = output_in(cells[@output_khz])
    else fail bad_cell(row, "output_khz", "must be a whole number from 28000 to 25000000")

  Repeater {
    callsign: callsign.in_capitals,
    position: geography.position_of(latitude, longitude),
    output_khz,
  }
}

fn latitude_in(cell: Str) -> Latitude? { Latitude.of(try cell.to_float()) }
fn longitude_in(cell: Str) -> Longitude? { Longitude.of(try cell.to_float()) }
fn output_in(cell: Str) -> NewOutputKhz? { NewOutputKhz.of(try cell.to_int()) }

fn bad_cell(row: Int, column: Str, problem: Str) -> BadRow {
  BadRow { error: "{column} {problem}", row, field: column }
}
