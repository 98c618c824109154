// These tests run the real main on a simulated machine.
import time
import zone
import server/scenarios {
  CommandResult, check_all_or_nothing, check_concurrent, power_loss, read_file_bytes, run_command,
  write_file,
}
import ./tests/helpers {
  add_four_days, details, expect_same_files, four_days, has_made_folder, header, input_header,
  no_readings, rollups, set_clock, silo, table, totals, two_days, with_tool,
}

test "add acknowledges new readings and repeats" with scenarios {
  with_tool(() => {
    expect silo("add in") == "added 5 readings, 0 already stored\n"
    expect silo("add", two_days + "b,2027-01-01T09:00:01Z,30\n")
      == "added 1 reading, 5 already stored\n"
    expect silo("add", input_header) == "added 0 readings, 0 already stored\n"
    expect silo("add -", two_days) == "added 0 readings, 5 already stored\n"

    many = List.filled_by(1000, sensor => "{sensor},2027-01-01T00:00:00Z,20\n").join("")
    expect silo("add", many) == "added 1000 readings, 0 already stored\n"
  })
}

test "a batch with a bad line or a conflict adds nothing" with scenarios {
  with_tool(() => {
    _ = silo("add in")
    fresh = "a,2026-12-31T00:00:00Z,20\n"
    expect run_command("db add", input: fresh + "a,20\n") == CommandResult {
      exit_code: 1,
      stderr: "silo: nothing was added: line 2: expected sensor,time,temperature\n",
    }

    expect run_command("db add", input: fresh + "b,2027-01-01T10:00:00+01:00,31\n")
      == CommandResult {
        exit_code: 1,
        stderr: "silo: nothing was added: b has another temperature at 2027-01-01T09:00:00Z\n",
      }

    expect read_file_bytes("db/2026-12-31.day") is none
  })
}

const empty_input = CommandResult {
  exit_code: 1,
  stderr: "silo: nothing was added: the input is empty\n",
}

test "an add that took its file's name for a fault code doesn't acknowledge" with scenarios {
  with_tool(() => {
    write_file("r.csv", "bin1/3m,2026-03-02T08:00:00Z,47\n")
    expect run_command("db add --fault r.csv") == empty_input
    expect not has_made_folder()
    expect silo("add", "\nsensor,time,temperature\n") == "added 0 readings, 0 already stored\n"
  })
}

// What input may have in it, and still be empty.
table Filler | text: Str {
  newline    | "\n"
  crlf       | "\r\n"
  space      | " "
  tab        | "\t"
  mark       | "\u{feff}"
}

test "an add is refused as empty unless it has a reading, a skipped line or a header" (
  fillers: [Filler],
  is_from_file: Bool,
) with scenarios {
  filler = fillers.map(each => "{each.text}").join("")
  (input, counts) = each(
    ("{filler}", ""),
    ("{filler}\n\"\"\n", ""),
    ("{filler}sensor,time,temperature\n", "0 readings, 0 already stored, 0 skipped"),
    ("{filler}a,2027-01-01T08:00:00Z,ERR\n", "0 readings, 0 already stored, 1 skipped"),
    ("a,2027-01-01T08:00:00Z,20\n{filler}\n", "1 reading, 0 already stored, 0 skipped"),
  )
  with_tool(() => {
    write_file("r.csv", input)
    outcome = if is_from_file {
      run_command("db add --fault ERR r.csv")
    } else {
      run_command("db add --fault ERR", input: input)
    }

    if counts == "" {
      expect outcome == empty_input and not has_made_folder()
    } else {
      expect outcome.exit_code == 0 and outcome.stdout == "added {counts}\n" and has_made_folder()
    }
  })
}

const dead_sensors = """
  sensor,time,temperature
  bin1/3m,2026-03-01T08:00:00Z,-999
  bin1/6m,2026-03-01T08:00:00Z,48
  bin1/9m,2026-03-01T08:00:00Z,85
  bin1/3m,2026-03-01T08:15:00Z, "ERR"\u{20}
  bin1/9m,2026-03-01T08:15:00Z,85.0

  """

test "a dead sensor's lines are skipped and named, and the rest are stored" with scenarios {
  with_tool(() => {
    write_file("log.csv", dead_sensors)
    expect run_command("db add log.csv --fault -999 --fault ERR --fault 85") == CommandResult {
      stdout: "added 2 readings, 0 already stored, 3 skipped\n",
      stderr: """
        silo: skipped 2 lines with a fault code from bin1/3m
        silo: skipped 1 line with a fault code from bin1/9m

        """,
    }

    // A skipped line contradicts nothing, in its own batch or an earlier one.
    input = """
      bin1/6m,2026-03-01T08:00:00Z,-999
      bin1/6m,2026-03-01T08:00:00Z,48
      bin1/3m,2026-03-01T08:00:00Z,-999
      bin1/3m,2026-03-01T08:00:00Z,21

      """
    expect run_command("db add --fault -999", input: input) == CommandResult {
      stdout: "added 1 reading, 1 already stored, 2 skipped\n",
      stderr: """
        silo: skipped 1 line with a fault code from bin1/3m
        silo: skipped 1 line with a fault code from bin1/6m

        """,
    }

    expect silo("hot-spots --above 0") == table([
      "bin1/3m,day,2026-03-01T00:00:00Z,1,21,21,21,21",
      "bin1/6m,day,2026-03-01T00:00:00Z,1,48,48,48,48",
      "bin1/9m,day,2026-03-01T00:00:00Z,1,85,85,85,85",
    ])
  })
}

test "with --fault, the acknowledgment has a third part even if it's 0" with scenarios {
  with_tool(() => {
    expect silo("add --fault ERR in") == "added 5 readings, 0 already stored, 0 skipped\n"
  })
}

test "any text can be a code, and a batch of just such lines makes no day" with scenarios {
  code = each("", "-INF", "---", "n/a", "85")
  with_tool(() => {
    input = "a,2027-01-01T00:00:00Z,{code}\n".repeat(1000)
    expect run_command("db add --fault '{code}' --fault='{code}'", input: input) == CommandResult {
      stdout: "added 0 readings, 0 already stored, 1000 skipped\n",
      stderr: "silo: skipped 1000 lines with a fault code from a\n",
    }

    expect run_command("db {totals}") == no_readings
  })
}

const joined_codes = CommandResult {
  exit_code: 2,
  stderr: "silo: a fault code can't have a comma, so repeat --fault for each code (see --help)\n",
}

test "fault codes that are joined by a comma don't let an 85 be stored" with scenarios {
  with_tool(() => {
    expect run_command("db add --fault -999,85", input: "bin1/3m,2026-03-03T08:00:00Z,85\n")
      == joined_codes
    expect not has_made_folder()
  })
}

test "a batch that's refused with --fault adds nothing, and names no dead sensor" with scenarios {
  (line, problem) = each(
    ("a,yesterday,-999", "line 3: {batch.Problem.bad_time.message}"),
    ("a,2027-01-01T08:10:00Z,ERR", "line 3: {batch.Problem.bad_temperature.message}"),
    ("a,2027-01-01T08:10:00Z,21", "a has another temperature at 2027-01-01T08:10:00Z"),
  )
  with_tool(() => {
    _ = silo("add in")
    before = silo(details)
    input = "b,2027-01-01T08:15:00Z,49\nc,2027-01-01T08:15:00Z,-999\n{line}\n"
    expect run_command("db add --fault -999", input: input)
      == CommandResult { exit_code: 1, stderr: "silo: nothing was added: {problem}\n" }
    expect silo(details) == before
  })
}

// A temperature cell as it's written, and the code that matches it.
table Cell | written: Str | code: Str {
  hot      | "48"         | "48"
  reset    | "85"         | "85"
  padded   | " 85\t"      | "85"
  longer   | "85.0"       | "85.0"
  quoted   | ` "-127" `   | "-127"
  word     | "ERR"        | "ERR"
  empty    | ""           | ""
}

data Line { is_deep: Bool, is_next_day: Bool, minute: u8, cell: Cell }

fn csv_of(lines: [Line]) -> Text {
  lines
    .map(line => {
      taken =
        "2027-01-0{if line.is_next_day { 2 } else { 1 }}T08:{(line.minute % 60).zero_pad(2)}:00Z"
      "{if line.is_deep { "b" } else { "a" }},{taken},{line.cell.written}\n"
    })
    .join("")
}

test "with --fault, the files are just as they'd be without the skipped lines" (
  lines: [Line],
  faults: [Cell],
) with scenarios {
  kept = lines.filter(line => not faults.any(fault => fault.code == line.cell.code))
  options = faults.map(fault => "--fault '{fault.code}'").join(" ")
  with_tool(() => {
    outcome = run_command("db add {options}", input: input_header + csv_of(lines))
    expect outcome.exit_code
      == run_command("plain add", input: input_header + csv_of(kept)).exit_code
    expect_same_files("db", "plain")
  })
}

test "a comma anywhere in any code is a wrong command line, whatever the input" (
  earlier: [Cell],
  halves: [Cell; 2],
  later: [Cell],
  lines: [Line],
) with scenarios {
  separator = each(" ", "=")
  codes = earlier.map(cell => "{cell.code}")
    + ["{halves[0].code},{halves[1].code}"]
    + later.map(cell => "{cell.code}")
  options = codes.map(code => "--fault{separator}'{code}'").join(" ")
  with_tool(() => {
    for file in ["", "missing.csv"] {
      expect run_command("db add {file} {options}", input: csv_of(lines)) == joined_codes
    }

    expect not has_made_folder()
  })
}

const chicago_export = """
  sensor,time,temperature
  bin1/3m,2026-01-15 08:00:00,4.5
  bin1/3m,2026-07-15T08:00:00,21
  bin1/3m,2026-07-15 21:30:00.123456,31.5
  bin1/3m,2026-07-15T08:00:00Z,19
  bin1/3m,2026-07-15T12:00:00+02:00,20

  """

fn add_chicago_export() {
  write_file("export.csv", chicago_export)
  expect silo("add export.csv --zone America/Chicago") == "added 5 readings, 0 already stored\n"
}

test "with --zone, a time with no zone is local, and any other keeps its own" with scenarios {
  with_tool(() => {
    add_chicago_export()
    expect silo("history bin1/3m") == table([
      "bin1/3m,reading,2026-01-15T14:00:00Z,1,4.5,4.5,4.5,4.5",
      "bin1/3m,reading,2026-07-15T08:00:00Z,1,19,19,19,19",
      "bin1/3m,reading,2026-07-15T10:00:00Z,1,20,20,20,20",
      "bin1/3m,reading,2026-07-15T13:00:00Z,1,21,21,21,21",
      "bin1/3m,reading,2026-07-16T02:30:00.123456Z,1,31.5,31.5,31.5,31.5",
    ])
  })
}

test "a reading is the same from any zone, after a rollup and with --fault" with scenarios {
  with_tool(() => {
    add_chicago_export()
    expect silo("rollup --today 2026-07-30")
      == "folded 2 days into hourly summaries and 1 into daily ones\n"
    input = """
      bin1/3m,2026-07-15 22:30:00,21
      bin1/3m,2026-07-15 22:50:00,23
      bin1/3m,2026-01-16 00:30:00,4.5
      bin1/3m,2026-01-16 10:29:59,5.5
      bin1/6m,2026-07-15 22:50:00,ERR

      """
    expect run_command("db add --zone Australia/Adelaide --fault ERR", input: input)
      == CommandResult {
        stdout: "added 2 readings, 2 already stored, 1 skipped\n",
        stderr: "silo: skipped 1 line with a fault code from bin1/6m\n",
      }

    expect silo("history bin1/3m") == table([
      "bin1/3m,day,2026-01-15T00:00:00Z,2,10,4.5,5.5,5",
      "bin1/3m,hour,2026-07-15T08:00:00Z,1,19,19,19,19",
      "bin1/3m,hour,2026-07-15T10:00:00Z,1,20,20,20,20",
      "bin1/3m,hour,2026-07-15T13:00:00Z,2,44,21,23,22",
      "bin1/3m,hour,2026-07-16T02:00:00Z,1,31.5,31.5,31.5,31.5",
    ])
  })
}

test "the store doesn't remember a zone, and a bad local time adds nothing" with scenarios {
  with_tool(() => {
    add_chicago_export()
    before = silo(details)
    good = "bin1/3m,2026-07-15 09:00:00,22\n"
    expect run_command("db add", input: good) == CommandResult {
      exit_code: 1,
      stderr: "silo: nothing was added: line 1: {batch.Problem.bad_time.message}\n",
    }

    for (rest, problem) in [
      ("2026-07-15 09:10,22", batch.Problem.bad_local_time),
      ("2026-07-15,22", batch.Problem.bad_local_time),
      ("2026-11-01 01:30:00,22", batch.Problem.repeated_time),
      ("2026-11-01 01:30:00,ERR", batch.Problem.repeated_time),
      ("2026-11-01 01:00:00,ERR", batch.Problem.repeated_time),
      ("2026-03-08 02:30:00,22", batch.Problem.skipped_time),
      ("2026-03-08 02:30:00,ERR", batch.Problem.skipped_time),
    ] {
      input = "{good}bin1/3m,{rest}\n"
      expect run_command("db add --zone America/Chicago --fault ERR", input: input)
        == CommandResult {
          exit_code: 1,
          stderr: "silo: nothing was added: line 2: {problem.message}\n",
        }
    }

    expect silo(details) == before
  })
}

test "both readings of a repeated hour count once they have their offsets" with scenarios {
  with_tool(() => {
    input = """
      a,2026-11-01 00:30:00,20
      a,2026-11-01 01:30:00-05:00,20
      a,2026-11-01 01:30:00-06:00,20
      a,2026-11-01 02:30:00,20

      """
    expect silo("add --zone America/Chicago", input) == "added 4 readings, 0 already stored\n"
    expect silo("history a")
      == table([5, 6, 7, 8].map(hour => "a,reading,2026-11-01T0{hour}:30:00Z,1,20,20,20,20"))
  })
}

// Where a logger is, and its offset from UTC on the 1st and 2nd of January 2027.
table Site | zone: Str            | ahead: Duration {
  chicago  | "America/Chicago"    | -6h
  adelaide | "Australia/Adelaide" | 630m
  utc      | "UTC"                | 0h
}

test "local times give the same answer and the same files as their instants in UTC" (
  lines: [Line],
  site: Site,
) with scenarios {
  in_utc = csv_of(lines)
  local = in_utc.lines().map(line => {
    [sensor, taken, degrees] = line.split(',').list() else panic("it has three cells")
    moment = time.parse(taken) else panic("it's a time")
    "{sensor},{zone.format("%F %T", moment + site.ahead)},{degrees}\n"
  })

  faults = "--fault ERR --fault ''"
  with_tool(() => {
    outcome = run_command("db add {faults} --zone {site.zone}", input: local.join(""))
    expect outcome == run_command("plain add {faults}", input: in_utc)
    expect_same_files("db", "plain")
  })
}

test "--zone changes nothing if every time has its own, even a bad one" (lines: [Line], site: Site)
    with scenarios {
  last = each("2027-01-03 01:30:00+01", "2027-02-30T08:00:00Z", "2027-01-03 08:00-06:00")
  input = "{csv_of(lines)}c,{last},20\n"
  faults = "--fault ERR --fault ''"
  with_tool(() => {
    outcome = run_command("db add {faults} --zone {site.zone}", input: input)
    expect outcome == run_command("plain add {faults}", input: input)
    expect_same_files("db", "plain")
  })
}

test "a zone that isn't known is a wrong command line, and makes nothing" with scenarios {
  with_tool(() => {
    for name in [
      "America/Chicgo", "america/chicago", "America", "", "+02:00", "localtime", "../UTC",
    ] {
      for file in ["", "missing.csv"] {
        input = "bin1/3m,2026-07-15T14:00:00Z,22\n"
        outcome = run_command("db add {file} --zone '{name}'", input: input)
        expect outcome.exit_code == 2 and outcome.stdout == "" and outcome.stderr.contains("--zone")
      }
    }

    expect run_command("db history a").stderr == "silo: \"db\": no such file or folder\n"
    expect silo("add in --zone US/Central") == "added 5 readings, 0 already stored\n"
  })
}

test "a wrong command line or a missing input is reported" with scenarios {
  with_tool(() => {
    expect run_command("db").exit_code == 2
    expect run_command("db add x")
      == CommandResult { exit_code: 3, stderr: "silo: \"x\": no such file or folder\n" }
    expect run_command("--help").stdout.contains("usage")
  })
}

test "history shows a sensor by reading, hour or day" with scenarios {
  with_tool(() => {
    _ = silo("add in")
    expect silo("history b") == table(["b,reading,2027-01-01T09:00:00Z,1,30,30,30,30"])
    expect silo("history a --by hour --to 2027-01-01") == table([
      "a,hour,2027-01-01T08:00:00Z,2,55.5,20,35.5,27.75",
      "a,hour,2027-01-01T09:00:00Z,1,21,21,21,21",
    ])
    expect silo("history a --by day") == table([
      "a,day,2027-01-01T00:00:00Z,3,76.5,20,35.5,25.5",
      "a,day,2027-01-02T00:00:00Z,1,-1.25,-1.25,-1.25,-1.25",
    ])
    expect silo("history b --from 2027-01-02") == header
    expect silo("history nobody") == header
  })
}

test "odd names and the ends of the calendar come back as they were sent" with scenarios {
  with_tool(() => {
    _ = silo(
      "add",
      "\"../ü, 2\",9999-12-31T23:59:59.999999Z,0\n\"../ü, 2\",0000-01-01T00:00:00Z,100\n",
    )
    expect silo("history '../ü, 2'") == table([
      `"../ü, 2",reading,0000-01-01T00:00:00Z,1,100,100,100,100`,
      `"../ü, 2",reading,9999-12-31T23:59:59.999999Z,1,0,0,0,0`,
    ])
  })
}

test "a stray copy of a day's file isn't counted" with scenarios {
  with_tool(() => {
    _ = silo("add in")
    before = silo("history a")
    name = each("2027-01-01.day.bak", "2027-1-1.day", "20270101.day", "+2027-01-01.day")
    write_file("db/{name}", read_file_bytes("db/2027-01-01.day") else panic("it was just added"))
    expect silo("history a") == before
  })
}

// The first release wrote these, one in each tier, so never write them again. A change to both the
// writer and the reader would keep every round trip, and still misread the stores that people have.
const first_release_files = embed "golden/"

test "the first release's files still have their readings and times" with scenarios {
  with_tool(() => {
    for (name, contents) in first_release_files { write_file("db/{name}", contents) }
    expect silo("history a") == table([
      "a,day,2027-01-01T00:00:00Z,4,75.3125,-1.25,35.5,18.8281",
      "a,hour,2027-01-02T00:00:00Z,3,39.8125,-1.25,21.0625,13.2708",
      "a,hour,2027-01-02T23:00:00Z,1,35.5,35.5,35.5,35.5",
      "a,reading,2027-01-03T00:00:00Z,1,20,20,20,20",
      "a,reading,2027-01-03T00:10:00Z,1,-1.25,-1.25,-1.25,-1.25",
      "a,reading,2027-01-03T00:20:00Z,1,21.0625,21.0625,21.0625,21.0625",
      "a,reading,2027-01-03T23:59:59.999999Z,1,35.5,35.5,35.5,35.5",
    ])

    readings = ["00:00:00Z,20", "00:10:00Z,-1.25", "00:20:00Z,21.0625", "23:59:59.999999Z,35.5"]
    for date in four_days[..3] {
      expect silo("add", readings.map(reading => "a,{date}T{reading}\n").join(""))
        == "added 0 readings, 4 already stored\n"
    }
  })
}

test "a mistyped store or period isn't taken for an empty history" with scenarios {
  with_tool(() => {
    expect run_command(
      "db {each("history a", "hot-spots --above 30", "warming --rise 2", "rollup")}"
    ) == CommandResult { exit_code: 3, stderr: "silo: \"db\": no such file or folder\n" }
    expect run_command("db history a --from 2027-01-02 --to 2027-01-01").exit_code == 2
  })
}

test "a folder that isn't a store doesn't give an all-clear" with scenarios {
  with_tool(() => {
    write_file("papers/notes.txt", "not a store\n")
    expect run_command("papers hot-spots --above 30") == CommandResult {
      exit_code: 3,
      stderr: "silo: \"papers\" has no readings: there's no day's file in it\n",
    }
  })
}

const no_readings_in_period = CommandResult {
  exit_code: 3,
  stderr: "silo: \"db\" has no readings in that period: there's no day's file for it\n",
}

test "a stopped logger doesn't look like cool grain" with scenarios {
  with_tool(() => {
    _ = silo("add", "bin1/3m,2026-03-01T08:00:00Z,48\nbin1/3m,2026-03-05T08:00:00Z,12\n")
    for period in ["--from 2026-04-01", "--from 2026-03-02 --to 2026-03-04", "--to 2026-02-28"] {
      expect run_command("db hot-spots --above 5 {period}") == no_readings_in_period
      expect silo("history bin1/3m {period}") == header
    }

    expect silo("hot-spots --above 30 --from 2026-03-02 --to 2026-03-05") == header
  })
}

// What else a folder may have in it. None of these is a day's file.
table Stray  | path: Str {
  notes      | "notes.txt"
  backup     | "2027-01-01.day.bak"
  no_date    | "2027-02-30.day"
  moved_away | "old/2027-01-01.day"
  mount      | "lost+found/1"
}

table Reader  | arguments: Str {
  history     | "history a"
  hot_spots   | "hot-spots --above 30"
  other_dates | "hot-spots --above 30 --from 2027-06-01"
  no_history  | "history a --from 2027-06-01"
  rollup      | "rollup"
  nothing_due | "rollup --today 2020-01-01"
}

test "a folder has no readings until it has a day's file" (strays: [Stray], is_damaged: Bool)
    with scenarios {
  with_tool(() => {
    _ = silo("add", input_header)
    for stray in strays { write_file("db/{stray.path}", "") }
    for reader in Reader.all { expect run_command("db {reader.arguments}") == no_readings }
    expect run_command("db warming --rise 2") == no_readings

    expect silo("add", "b,2027-01-01T00:00:00Z,20\n") == "added 1 reading, 0 already stored\n"
    if is_damaged { write_file("db/2027-01-01.day", "") }
    for reader in Reader.all {
      outcome = run_command("db {reader.arguments}")
      if reader == :other_dates {
        expect outcome == no_readings_in_period
        continue
      }

      is_left_out = is_damaged and reader is not :no_history | :nothing_due
      expect outcome.stdout != "" and not outcome.stderr.contains("no readings")
      expect outcome.exit_code == if is_left_out { 3 } else { 0 }
    }
  })
}

test "a day is raw for 7 more days, hourly for 90, and then daily" with scenarios {
  with_tool(() => {
    _ = silo("add in")
    expect silo("rollup --today 2027-01-08")
      == "folded 0 days into hourly summaries and 0 into daily ones\n"
    expect silo("rollup --today 2027-01-09")
      == "folded 1 day into hourly summaries and 0 into daily ones\n"
    expect silo("history a") == table([
      "a,hour,2027-01-01T08:00:00Z,2,55.5,20,35.5,27.75",
      "a,hour,2027-01-01T09:00:00Z,1,21,21,21,21",
      "a,reading,2027-01-02T00:00:00Z,1,-1.25,-1.25,-1.25,-1.25",
    ])
    expect silo("rollup --today 2027-04-02")
      == "folded 1 day into hourly summaries and 1 into daily ones\n"

    // A clock that goes back can't unfold anything.
    expect silo("rollup --today 2027-01-10")
      == "folded 0 days into hourly summaries and 0 into daily ones\n"
    expect silo("history a") == table([
      "a,day,2027-01-01T00:00:00Z,3,76.5,20,35.5,25.5",
      "a,hour,2027-01-02T00:00:00Z,1,-1.25,-1.25,-1.25,-1.25",
    ])
  })
}

test "after a rollup, a late reading joins its hour or day, and a repeat doesn't" with scenarios {
  with_tool(() => {
    _ = silo("add in")
    _ = silo("rollup --today 2027-01-03 --raw-days 0 --hourly-days 1")
    late = "a,2027-01-01T03:00:00Z,43.5\na,2027-01-02T00:59:59Z,2.25\n"
    expect silo("add", two_days + late) == "added 2 readings, 5 already stored\n"
    expect silo("history a") == table([
      "a,day,2027-01-01T00:00:00Z,4,120,20,43.5,30",
      "a,hour,2027-01-02T00:00:00Z,2,1,-1.25,2.25,0.5",
    ])
  })
}

test "a batch that contradicts itself or the store is refused in every tier" with scenarios {
  // The hour and the day already range from 20 to 35.5, and 08:10 has 20.
  (contradiction, minute) = each(
    ("a,2027-01-01T08:20:00Z,21\na,2027-01-01T08:20:00Z,35\n", 20),
    ("a,2027-01-01T08:20:00Z,50\na,2027-01-01T08:10:00Z,45\n", 10),
  )
  with_tool(() => {
    _ = silo("add in")
    _ = silo(each(rollups))
    before = silo(details)
    expect run_command("db add", input: contradiction) == CommandResult {
      exit_code: 1,
      stderr: "silo: nothing was added: a has another temperature at 2027-01-01T08:{minute}:00Z\n",
    }

    expect silo(details) == before
  })
}

test "a rollup goes by the clock, and leaves today alone" with scenarios {
  with_tool(() => {
    _ = silo("add", "a,2028-01-01T00:00:00Z,20\na,2027-12-31T23:59:59Z,21\n")
    expect run_command("db rollup --hourly-days 0").exit_code == 2
    expect silo("rollup --raw-days 0 --hourly-days 0")
      == "folded 0 days into hourly summaries and 1 into daily ones\n"
  })
}

test "a mistyped --today is refused, and folds nothing" with scenarios {
  with_tool(() => {
    _ = silo("add in")
    before = silo(details)
    expect run_command("db rollup --today 2207-01-06") == CommandResult {
      exit_code: 2,
      stderr: "silo: --today is after the clock's date, which is 2028-01-01 in UTC (see --help)\n",
    }

    expect silo(details) == before
  })
}

test "--today may be the clock's date or earlier, at any time of day" with scenarios {
  time_of_day = each("00:00:00", "23:59:50")
  (today, raw_days) =
    each(("2027-01-02", 3), ("2027-01-03", 2), ("2027-01-04", 4), ("2028-01-03", 4))
  with_tool(() => {
    set_clock("2027-01-03T{time_of_day}Z")
    add_four_days()
    outcome = run_command("db rollup --today {today} --raw-days 0")
    expect silo("history a").count(",reading,") == raw_days
    if today <= "2027-01-03" {
      expect outcome.exit_code == 0
    } else {
      expect outcome.exit_code == 2 and outcome.stdout == ""
      expect outcome.stderr.contains("--today") and outcome.stderr.contains("2027-01-03")
    }
  })
}

test "a day with a hot spot is reported in every tier" with scenarios {
  with_tool(() => {
    _ = silo("add in")
    _ = silo("rollup --today {each("2027-01-02", "2027-02-01", "2028-01-01")}")
    hot_a = "a,day,2027-01-01T00:00:00Z,3,76.5,20,35.5,25.5"
    expect silo("hot-spots --above 29.9999")
      == table([hot_a, "b,day,2027-01-01T00:00:00Z,1,30,30,30,30"])
    expect silo("hot-spots --above 30") == table([hot_a])
    expect silo("hot-spots --above 35.5") == header
    expect silo("hot-spots --above -2 --from 2027-01-02")
      == table(["a,day,2027-01-02T00:00:00Z,1,-1.25,-1.25,-1.25,-1.25"])
  })
}

test "every hot sensor of a day is reported, in order of name" with scenarios {
  sensors = List.filled_by(40, depth => "bin/{depth.zero_pad(2)}")
  with_tool(() => {
    _ = silo("add", sensors.reversed().map(name => "{name},2027-01-01T08:00:00Z,40\n").join(""))
    _ = silo(each(rollups))
    expect silo("hot-spots --above 30")
      == table(sensors.map(name => "{name},day,2027-01-01T00:00:00Z,1,40,40,40,40"))
  })
}

test "a hot spot can be narrowed down as far as its tier allows" with scenarios {
  with_tool(() => {
    _ = silo("add in")
    expect silo("hot-spots --above 30 --by reading")
      == table(["a,reading,2027-01-01T08:40:00Z,1,35.5,35.5,35.5,35.5"])
    _ = silo("rollup --today 2027-02-01")
    expect silo("hot-spots --above 30 --by reading")
      == table(["a,hour,2027-01-01T08:00:00Z,2,55.5,20,35.5,27.75"])
  })
}

test "whatever fails, an add to one day happens once or not at all" with scenarios {
  with_tool(() => {
    _ = silo("add in")
    _ = silo(each(rollups))
    late = "a,2027-01-01T08:20:00Z,50\nc,2027-01-01T08:20:00Z,7\n"
    check_all_or_nothing("db add", input: late, reads: ["db {details}"])
  })
}

test "whatever fails, a day is rolled up once or not at all" with scenarios {
  with_tool(() => {
    _ = silo("add in")
    check_all_or_nothing("db rollup --today 2027-01-09", reads: ["db {details}"])
  })
}

test "whatever stops a rollup of several days, no total changes" with scenarios {
  with_tool(() => {
    _ = silo("add in")
    _ = silo(each(rollups[..2]))
    before = silo(totals)
    _ = simulate(() => run_command("db {rollups[2]}"))
    expect silo(totals) == before

    _ = silo(rollups[2])
    power_loss()
    expect silo(details) == table([
      "a,day,2027-01-01T00:00:00Z,3,76.5,20,35.5,25.5",
      "b,day,2027-01-01T00:00:00Z,1,30,30,30,30",
      "a,hour,2027-01-02T00:00:00Z,1,-1.25,-1.25,-1.25,-1.25",
    ])
  })
}

test "whatever stops the first add, sending it again counts each reading once" with scenarios {
  expected = table([
    "a,day,2027-01-01T00:00:00Z,3,76.5,20,35.5,25.5",
    "b,day,2027-01-01T00:00:00Z,1,30,30,30,30",
    "a,day,2027-01-02T00:00:00Z,1,-1.25,-1.25,-1.25,-1.25",
  ])
  rolls_up_between = each(false, true)
  with_tool(() => {
    first = simulate(() => run_command("db add in"))
    if first.stdout.starts_with("added") {
      power_loss()
      expect silo(totals) == expected
    }

    // This fails if the first add didn't get as far as saving a day.
    if rolls_up_between { _ = run_command("db {rollups[2]}") }
    _ = silo("add in")
    power_loss()
    expect silo(totals) == expected
  })
}

table Concurrent | arguments: Str {
  add_late       | "db add late"
  add_overlap    | "db add overlap"
  rollup         | "db rollup --today 2027-04-02"
  query          | "db hot-spots --above 0 --by reading"
}

test "two commands at once act as if one ran after the other" with scenarios {
  first = each(Concurrent.all)
  second = each(Concurrent.all)
  with_tool(() => {
    _ = silo("add in")
    write_file("late", "a,2027-01-01T08:20:00Z,50\na,2027-01-02T08:20:00Z,51\n")
    write_file("overlap", "a,2027-01-01T08:20:00Z,50\nb,2027-01-02T08:20:00Z,52\n")
    check_concurrent(first.arguments, second.arguments, reads: ["db {details}"])
  })
}

test "warming sees all of an add that runs at the same time, or none of it" with scenarios {
  with_tool(() => {
    _ = silo("add in")

    // Each half of this batch alone would give another rise than the whole does.
    write_file("late", "a,2027-01-01T08:20:00Z,-60\na,2027-01-02T08:20:00Z,51\n")
    check_concurrent("db add late", "db warming --rise 0", reads: ["db {details}"])
  })
}
