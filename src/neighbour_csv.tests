import sim

const header = "callsign,latitude,longitude,output_khz"

fn callsigns(text: Str) -> List<Text> { read(text).map(repeater => copy repeater.callsign) }

// The row and the column that a table is refused for.
fn fault_in(bytes: [u8]) -> (Int, Text?)? {
  _ = read(bytes) catch BadRow(bad) { return (bad.row, bad.field) }
  none
}

test "columns are found in any order, and others are ignored even if they repeat" {
  expect read(
    "note,output_khz,longitude,note,callsign,latitude,expires_at\nx,28000,-72,,ve2/a,41.5,?"
  )
    == [
      Repeater {
        callsign: "VE2/A",
        position: geography.position_of(41.5, -72.0),
        output_khz: 28_000,
      },
    ]
}

test "a table needs a row below its header, though it may have lapsed" {
  (above, below) = (each("", "\n\n"), each("", "\n", "\r\n\r\n\r\n"))
  expect fault_in("{above}{header}{below}") == (2, none)
  expect fault_in("{above}{header},latitude{below}") == (1, "latitude")
  expect read("{above}{header},status\n,,,,lapsed{below}").is_empty()
}

test "only a lapsed row is skipped, whatever else it has" {
  rows = ["AAA,90,180,146610,active", "?,91,,,lapsed", "BBB,-90,-180,146610,", "AAA,0,0,99999,old"]
  expect callsigns("{header},status\n{rows.join("\n")}") == ["AAA", "BBB", "AAA"]
}

test "the mark that keeps a spreadsheet from changing a cell isn't part of it" {
  expect callsigns("{header}\n'-1-2,41,-72,146610\n'007,41,-72,146610") == ["-1-2", "007"]
}

test "a bad cell is refused with its row and column" {
  (at, column, cells) = each<(Int, Text, List<Text>)>(
    (0, "callsign", ["", "AB", "A".repeat(17), "VE2 AA", " VE2AA", "VÉ2AA", "'ABC", "VE2\u{0}"]),
    (1, "latitude", ["", "90.01", "-91", "NaN", "inf", "41N", "1e999"]),
    (2, "longitude", ["", "180.01", "-181", "NaN", "-inf", `"-72,5"`]),
    (3, "output_khz", ["", "27999", "25000001", "-146610", "146.94", "146610.5", "9".repeat(19)]),
  )
  for cell in cells {
    var row: List<Text> = ["VE2BB", "41", "-72", "146610"]
    row[at] = cell
    expect fault_in("{header}\nVE2AA,41,-72,146610\n{row.join(",")}\n?,?,?,?") == (3, column)
  }
}

type Kilohertz = Int where 28_000 <= it <= 25_000_000

test "any repeater's output is read in kilohertz, and refused in another unit" (khz: Kilohertz) {
  start = "{header}\nVE2AA,41,-72,"
  expect read("{start}{khz}")[0].output_khz == khz
  for output in ["{khz * 1_000}", "{khz / 1_000}", "{F64(khz) / 1_000.0}"] {
    expect fault_in("{start}{output}") == (2, "output_khz")
  }
}

test "a header needs each required column just once" {
  column = each("callsign", "latitude", "longitude", "output_khz")
  expect fault_in(header.replace(column, "other")) == (1, column)
  expect fault_in("{header},{column}") == (1, column)
  expect fault_in("status,{header},status") == (1, "status")
  expect fault_in("") == (1, "callsign")
}

test "a row that isn't CSV, or doesn't fit the header, is refused with no column" {
  row = each("AAA,41,-72", "AAA,41,-72,146610,", `"AAA,41,-72,146610`, `A"AA,41,-72,146610`)
  expect fault_in("{header}\n{row}\nAAA,41,-72,146610") == (2, none)
  expect fault_in("{header}\nAAA,41,-72,146610\n\n{row}\n") == (4, none)
  expect fault_in("{header}\n\n{row}") == (3, none)
  expect fault_in("{header}\nAAA,91,-72,146610\n{row}") == (2, "latitude")
  expect fault_in("\"{header}") == (1, none)
}

test "rows are numbered from the header, and not by their lines" {
  expect fault_in("\n{header},town\r\nAAA,41,-72,146610,\"a\r\nb\"\r\n\r\n?,41,-72,146610,c")
    == (4, "callsign")
}

test "only a column that's ignored may be in another encoding" {
  e_acute: List<u8> = [0xe9]
  expect read(concat(["{header},town\nAAA,41,-72,146610,Qu", e_acute, "bec"])).size == 1
  expect fault_in(concat(["{header}\nAAA", e_acute, ",41,-72,146610"])) == (2, "callsign")
}

test "a table may have 20,000 rows, counting lapsed ones" {
  full = "{header},status\n" + "AAA,41,-72,146610,\n".repeat(20_000)
  expect read(full + "\n").size == 20_000
  expect read(full + "AAA,41,-72,146610,lapsed") fails error.Error { status: 413, .. }
  expect read(full.replace("AAA", "?") + "?") fails error.Error { status: 413, .. }
}

// Whether each row after a table's first has lapsed.
type Lapses = List<Bool> where it.size <= 3

// Its first row is active, so a table that loads as empty has lost that.
fn table_with(others: Lapses, line_break: Str) -> Text {
  (last_name, last_cell) = sim.one_of([("", ""), (",town", ",York")])
  rows = ([false] + others).map(is_lapsed => {
    "VE2AA,41.1,-72,146610,{if is_lapsed { "lapsed" } else { "active" }}{last_cell}"
  })

  (["{header},status{last_name}"] + rows).join(line_break) + line_break
}

test "a table that's cut short or loses its line breaks never loads as empty" (others: Lapses) {
  line_break = each("\n", "\r\n", "\n\n")
  whole = table_with(others, line_break)
  expect read(whole).size == 1 + others.count(is_lapsed => not is_lapsed)
  for damaged in [copy whole, whole.replace(line_break, ""), whole.replace(line_break, " ")] {
    for size in 0..=damaged.size {
      sent = damaged[..size]
      expect fault_in(sent) is not none or not read(sent).is_empty()
    }
  }
}

test "any bytes are read or refused" (bytes: List<u8>) {
  _ = fault_in(bytes)
  _ = fault_in(concat([header, "\n", bytes]))
}
