import tzdata

fn samples_of(batch: Batch, date: Str, sensor: Str) -> List<Sample>? {
  readings = try batch.by_date.get(try time.Date.parse(date))
  try readings.get(sensor)
}

test "readings are grouped by their day in UTC, and by sensor" {
  batch = parse("""
    sensor,time,temperature
    a,2027-01-02T00:30:00+01:00,20.5

    "b, deep", 2027-01-02T00:00:00.25Z , -3\r
    a,1969-12-31T23:59:59Z,1

    """)
  expect batch.size == 3
  expect samples_of(batch, "2027-01-01", "a") == [Sample { at: 84_600_000_000, temperature: 20.5 }]
  expect samples_of(batch, "2027-01-02", "b, deep") == [Sample { at: 250_000, temperature: -3 }]
  expect samples_of(batch, "1969-12-31", "a") == [Sample { at: 86_399_000_000, temperature: 1 }]
}

test "case matters in a name, and a time is cut to its microsecond" {
  batch = parse("a,2027-01-01T23:59:59.9999999Z,1\nA,2016-12-31T23:59:60Z,2\n")
  expect samples_of(batch, "2027-01-01", "a") == [Sample { at: 86_399_999_999, temperature: 1 }]
  expect samples_of(batch, "2017-01-01", "A") == [Sample { at: 0, temperature: 2 }]
}

expect parse("") fails Empty {}

fn problem_in(line: [u8], faults: [Text] = []) -> Problem? {
  _ = parse(concat(["a,2027-01-01T00:00:00Z,20\n", line]), faults) catch BadLine(bad) {
    expect bad.line == 2
    return bad.problem
  }

  none
}

test "a bad line is named, with what's wrong" {
  expect problem_in("a,2027-01-01T00:00:01Z,3") == :cut_off
  expect problem_in([0xff, '\n']) == :not_utf8
  expect problem_in("\"a,2027-01-01T00:00:01Z,3\n") == :not_csv
  expect problem_in("a,2027-01-01T00:00:01Z,20,5\n") == :bad_cells
  expect problem_in(" ,2027-01-01T00:00:01Z,20\n") == :bad_sensor
  expect problem_in("a\u{1b},2027-01-01T00:00:01Z,20\n") == :bad_sensor
  expect problem_in("a,2027-01-01T00:00:01,20\n") == :bad_time
  expect problem_in("a,2027-02-30T00:00:01Z,20\n") == :bad_time
  expect problem_in("a,9999-12-31T23:59:59-01:00,20\n") == :bad_time
  expect problem_in("a,0000-01-01T00:00:00+01:00,20\n") == :bad_time
  expect problem_in("a,2027-01-01T00:00:01Z,-999\n") == :bad_temperature
}

test "input that stops inside a character is cut off, and blank input never is" {
  expect problem_in("ü".bytes[..1]) == :cut_off
  expect parse("\n ") fails Empty {}
}

test "a line with a fault code has to be good in every other way" {
  expect problem_in("a,2027-01-01T00:00:01Z,ERR\n", ["ERR"]) is none
  expect problem_in("a,2027-01-01T00:00:01Z,ERR", ["ERR"]) == :cut_off
  expect problem_in("a,2027-01-01T00:00:01Z,ERR,\n", ["ERR", ""]) == :bad_cells
  expect problem_in("a,2027-01-01T00:00:01Z\n", [""]) == :bad_cells
  expect problem_in(",2027-01-01T00:00:01Z,ERR\n", ["ERR"]) == :bad_sensor
  expect problem_in("a,2027-01-01T00:00:01,ERR\n", ["ERR"]) == :bad_time
}

test "a code only matches a whole temperature cell, letter for letter" {
  code = each("err", "ER", "ERR1", " ERR", "", "a")
  expect problem_in("a,2027-01-01T00:00:01Z,ERR\n", [code]) == :bad_temperature
}

expect parse("sensor,time,temperature\n\n \n", ["temperature", ""]) == Batch {}

test "damaged input is read or refused, with no panic" (at: u8, byte: u8) {
  var input = copy "sensor,time,temperature\n\"a\",9999-12-31T23:59:59.5+01:00,-20.5\n".bytes
  input[Int(at) % input.size] = byte
  _ = parse(input) catch _ {}
}

test "a damaged local time is read as it would be with its offset, or refused" (at: u8, byte: u8) {
  var taken = copy each("2016-12-31 17:59:60.5", "9999-12-31T17:59:59").bytes
  taken[Int(at) % taken.size] = byte
  place = tzdata.load("Etc/GMT+6")
  local: Batch? = parse(concat(["a,", taken, ",20\n"]), [], place) catch _ { none }
  as_sent: Batch? = parse(concat(["a,", taken, ",20\n"])) catch _ { none }
  with_offset: Batch? = parse(concat(["a,", taken.trim(), "-06:00,20\n"])) catch _ { none }
  expect local == (as_sent else with_offset)
}

test "a quoted local time, or one after a byte-order mark, is local too" {
  row = each("a, \"2026-07-15 08:00:00\" ,20\n", "\u{feff}a,2026-07-15 08:00:00,20\n")
  expect parse(row, [], tzdata.load("America/Chicago")) == parse("a,2026-07-15T13:00:00Z,20\n")
}

test "the byte-order mark of a joined export isn't part of its first sensor's name" {
  export = "\u{feff}{each("", "sensor,time,temperature\n")}a,2027-01-01T00:00:00Z,20\n"
  expect parse(export + export).by_date.values().flat_map(readings => readings.keys()) == ["a"]
}

test "a line of spaces, or a space beside a quoted cell, doesn't refuse a batch" {
  row = "a,2027-01-01T00:00:00Z,20\n"
  expect parse(each(" \t\n" + row, " \"a\" , \"2027-01-01T00:00:00Z\", 20\n")) == parse(row)
}

table Padding | text: Str {
  unpadded    | ""
  space       | " "
  mixed       | " \t "
}

// How a cell, a line and a whole export are written, none of which may change what they say.
data CellStyle { before: Padding, is_quoted: Bool, after: Padding }
data LineStyle { blank_above: Padding?, cells: [CellStyle; 3], has_cr: Bool }
data Export { has_mark: Bool, header: LineStyle?, rows: List<Row> }

table Name | text: Str {
  plain    | "a"
  spaced   | "bin 1/ü"
  heading  | "sensor"
  comma    | "a, b"
  inches   | "6\" deep"
}

data Row { name: Name, second: u8, degrees: u8, style: LineStyle }

fn CellStyle.write(self, cell: Str) -> Text {
  needs_quotes = cell.has(',') or cell.has('"')
  body = if @is_quoted or needs_quotes { "\"{cell.replace("\"", "\"\"")}\"" } else { "{cell}" }
  "{@before.text}{body}{@after.text}"
}

fn LineStyle.write(self, cells: [Text]) -> Text {
  ending = if @has_cr { "\r\n" } else { "\n" }
  above = if @blank_above is some(blank) { blank.text + ending } else { "" }
  above + List.filled_by(3, i => @cells[i].write(cells[i])).join(",") + ending
}

test "however exports are written and joined, they give just their readings" (exports: [Export]) {
  var input = "", expected = Batch {}
  for export in exports {
    if export.has_mark { input.add("\u{feff}") }
    if export.header is some(style) { input.add(style.write(["sensor", "time", "temperature"])) }
    for row in export.rows {
      moment = Moment.from_seconds(row.second)
      input.add(row.style.write([row.name.text, "{moment}", "{row.degrees}"]))
      expected.add(
        row.name.text,
        moment,
        summary.parse_temperature("{row.degrees}") else panic("it's a byte"),
      )
    }
  }

  // An empty export may leave a mark on the last line, and that line needs its newline too.
  if exports.all(export => export.header is none and export.rows.is_empty()) {
    expect parse(input + "\n") fails Empty {}
  } else {
    expect parse(input + "\n") == expected
  }
}
