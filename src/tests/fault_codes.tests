// `add --fault`, which skips a dead sensor's lines.
import server/scenarios { CommandResult, run_command, write_file }
import ../batch
import ./helpers {
  details, expect_same_files, has_made_folder, input_header, no_readings, silo, table, totals,
  with_tool,
}
import ./logger_lines { Cell, Line, csv_of }

const dead_sensors = """
  sensor,time,temperature
  bin1/3m,2026-03-01T08:00:00Z,-999
  bin1/6m,2026-03-01T08:00:00Z,48
  bin1/9m,2026-03-01T08:00:00Z,85
  bin1/3m,2026-03-01T08:15:00Z, "ERR"\u{20}
  bin1/9m,2026-03-01T08:15:00Z,85.0

  """

test "a dead sensor's lines are skipped and named, and the rest are stored" with scenarios {
  with_tool(() => {
    write_file("log.csv", dead_sensors)
    expect run_command("db add log.csv --fault -999 --fault ERR --fault 85") == CommandResult {
      stdout: "added 2 readings, 0 already stored, 3 skipped\n",
      stderr: """
        silo: skipped 2 lines with a fault code from bin1/3m
        silo: skipped 1 line with a fault code from bin1/9m

        """,
    }

    // A skipped line contradicts nothing, in its own batch or an earlier one.
    input = """
      bin1/6m,2026-03-01T08:00:00Z,-999
      bin1/6m,2026-03-01T08:00:00Z,48
      bin1/3m,2026-03-01T08:00:00Z,-999
      bin1/3m,2026-03-01T08:00:00Z,21

      """
    expect run_command("db add --fault -999", input: input) == CommandResult {
      stdout: "added 1 reading, 1 already stored, 2 skipped\n",
      stderr: """
        silo: skipped 1 line with a fault code from bin1/3m
        silo: skipped 1 line with a fault code from bin1/6m

        """,
    }

    expect silo("hot-spots --above 0") == table([
      "bin1/3m,day,2026-03-01T00:00:00Z,1,21,21,21,21",
      "bin1/6m,day,2026-03-01T00:00:00Z,1,48,48,48,48",
      "bin1/9m,day,2026-03-01T00:00:00Z,1,85,85,85,85",
    ])
  })
}

test "with --fault, the acknowledgment has a third part even if it's 0" with scenarios {
  with_tool(() => {
    expect silo("add --fault ERR in") == "added 5 readings, 0 already stored, 0 skipped\n"
  })
}

test "any text can be a code, and a batch of just such lines makes no day" with scenarios {
  code = each("", "-INF", "---", "n/a", "85")
  with_tool(() => {
    input = "a,2027-01-01T00:00:00Z,{code}\n".repeat(1000)
    expect run_command("db add --fault '{code}' --fault='{code}'", input: input) == CommandResult {
      stdout: "added 0 readings, 0 already stored, 1000 skipped\n",
      stderr: "silo: skipped 1000 lines with a fault code from a\n",
    }

    expect run_command("db {totals}") == no_readings
  })
}

test "a batch that's refused with --fault adds nothing, and names no dead sensor" with scenarios {
  (line, problem) = each(
    ("a,yesterday,-999", "line 3: {batch.Problem.bad_time.message}"),
    ("a,2027-01-01T08:10:00Z,ERR", "line 3: {batch.Problem.bad_temperature.message}"),
    ("a,2027-01-01T08:10:00Z,21", "a has another temperature at 2027-01-01T08:10:00Z"),
  )
  with_tool(() => {
    _ = silo("add in")
    before = silo(details)
    input = "b,2027-01-01T08:15:00Z,49\nc,2027-01-01T08:15:00Z,-999\n{line}\n"
    expect run_command("db add --fault -999", input: input)
      == CommandResult { exit_code: 1, stderr: "silo: nothing was added: {problem}\n" }
    expect silo(details) == before
  })
}

test "with --fault, the files are just as they'd be without the skipped lines" (
  lines: [Line],
  faults: [Cell],
) with scenarios {
  kept = lines.filter(line => not faults.any(fault => fault.code == line.cell.code))
  options = faults.map(fault => "--fault '{fault.code}'").join(" ")
  with_tool(() => {
    outcome = run_command("db add {options}", input: input_header + csv_of(lines))
    expect outcome.exit_code
      == run_command("plain add", input: input_header + csv_of(kept)).exit_code
    expect_same_files("db", "plain")
  })
}

const joined_codes = CommandResult {
  exit_code: 2,
  stderr: "silo: a fault code can't have a comma, so repeat --fault for each code (see --help)\n",
}

test "fault codes that are joined by a comma don't let an 85 be stored" with scenarios {
  with_tool(() => {
    expect run_command("db add --fault -999,85", input: "bin1/3m,2026-03-03T08:00:00Z,85\n")
      == joined_codes
    expect not has_made_folder()
  })
}

test "a comma anywhere in any code is a wrong command line, whatever the input" (
  earlier: [Cell],
  halves: [Cell; 2],
  later: [Cell],
  lines: [Line],
) with scenarios {
  separator = each(" ", "=")
  codes = earlier.map(cell => "{cell.code}")
    + ["{halves[0].code},{halves[1].code}"]
    + later.map(cell => "{cell.code}")
  options = codes.map(code => "--fault{separator}'{code}'").join(" ")
  with_tool(() => {
    for file in ["", "missing.csv"] {
      expect run_command("db add {file} {options}", input: csv_of(lines)) == joined_codes
    }

    expect not has_made_folder()
  })
}
