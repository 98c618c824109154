// `add --zone`, which reads a logger's local times.
import time
import zone
import server/scenarios { CommandResult, run_command, write_file }
import ../batch
import ./helpers { details, expect_same_files, silo, table, with_tool }
import ./logger_lines { Line, csv_of }

const chicago_export = """
  sensor,time,temperature
  bin1/3m,2026-01-15 08:00:00,4.5
  bin1/3m,2026-07-15T08:00:00,21
  bin1/3m,2026-07-15 21:30:00.123456,31.5
  bin1/3m,2026-07-15T08:00:00Z,19
  bin1/3m,2026-07-15T12:00:00+02:00,20

  """

fn add_chicago_export() {
  write_file("export.csv", chicago_export)
  expect silo("add export.csv --zone America/Chicago") == "added 5 readings, 0 already stored\n"
}

test "with --zone, a time with no zone is local, and any other keeps its own" with scenarios {
  with_tool(() => {
    add_chicago_export()
    expect silo("history bin1/3m") == table([
      "bin1/3m,reading,2026-01-15T14:00:00Z,1,4.5,4.5,4.5,4.5",
      "bin1/3m,reading,2026-07-15T08:00:00Z,1,19,19,19,19",
      "bin1/3m,reading,2026-07-15T10:00:00Z,1,20,20,20,20",
      "bin1/3m,reading,2026-07-15T13:00:00Z,1,21,21,21,21",
      "bin1/3m,reading,2026-07-16T02:30:00.123456Z,1,31.5,31.5,31.5,31.5",
    ])
  })
}

test "a reading is the same from any zone, after a rollup and with --fault" with scenarios {
  with_tool(() => {
    add_chicago_export()
    expect silo("rollup --today 2026-07-30")
      == "folded 2 days into hourly summaries and 1 into daily ones\n"
    input = """
      bin1/3m,2026-07-15 22:30:00,21
      bin1/3m,2026-07-15 22:50:00,23
      bin1/3m,2026-01-16 00:30:00,4.5
      bin1/3m,2026-01-16 10:29:59,5.5
      bin1/6m,2026-07-15 22:50:00,ERR

      """
    expect run_command("db add --zone Australia/Adelaide --fault ERR", input: input)
      == CommandResult {
        stdout: "added 2 readings, 2 already stored, 1 skipped\n",
        stderr: "silo: skipped 1 line with a fault code from bin1/6m\n",
      }

    expect silo("history bin1/3m") == table([
      "bin1/3m,day,2026-01-15T00:00:00Z,2,10,4.5,5.5,5",
      "bin1/3m,hour,2026-07-15T08:00:00Z,1,19,19,19,19",
      "bin1/3m,hour,2026-07-15T10:00:00Z,1,20,20,20,20",
      "bin1/3m,hour,2026-07-15T13:00:00Z,2,44,21,23,22",
      "bin1/3m,hour,2026-07-16T02:00:00Z,1,31.5,31.5,31.5,31.5",
    ])
  })
}

test "the store doesn't remember a zone, and a bad local time adds nothing" with scenarios {
  with_tool(() => {
    add_chicago_export()
    before = silo(details)
    good = "bin1/3m,2026-07-15 09:00:00,22\n"
    expect run_command("db add", input: good) == CommandResult {
      exit_code: 1,
      stderr: "silo: nothing was added: line 1: {batch.Problem.bad_time.message}\n",
    }

    for (rest, problem) in [
      ("2026-07-15 09:10,22", batch.Problem.bad_local_time),
      ("2026-07-15,22", batch.Problem.bad_local_time),
      ("2026-11-01 01:30:00,22", batch.Problem.repeated_time),
      ("2026-11-01 01:30:00,ERR", batch.Problem.repeated_time),
      ("2026-11-01 01:00:00,ERR", batch.Problem.repeated_time),
      ("2026-03-08 02:30:00,22", batch.Problem.skipped_time),
      ("2026-03-08 02:30:00,ERR", batch.Problem.skipped_time),
    ] {
      input = "{good}bin1/3m,{rest}\n"
      expect run_command("db add --zone America/Chicago --fault ERR", input: input)
        == CommandResult {
          exit_code: 1,
          stderr: "silo: nothing was added: line 2: {problem.message}\n",
        }
    }

    expect silo(details) == before
  })
}

test "both readings of a repeated hour count once they have their offsets" with scenarios {
  with_tool(() => {
    input = """
      a,2026-11-01 00:30:00,20
      a,2026-11-01 01:30:00-05:00,20
      a,2026-11-01 01:30:00-06:00,20
      a,2026-11-01 02:30:00,20

      """
    expect silo("add --zone America/Chicago", input) == "added 4 readings, 0 already stored\n"
    expect silo("history a")
      == table([5, 6, 7, 8].map(hour => "a,reading,2026-11-01T0{hour}:30:00Z,1,20,20,20,20"))
  })
}

test "a zone that isn't known is a wrong command line, and makes nothing" with scenarios {
  with_tool(() => {
    for name in [
      "America/Chicgo", "america/chicago", "America", "", "+02:00", "localtime", "../UTC",
    ] {
      for file in ["", "missing.csv"] {
        input = "bin1/3m,2026-07-15T14:00:00Z,22\n"
        outcome = run_command("db add {file} --zone '{name}'", input: input)
        expect outcome.exit_code == 2 and outcome.stdout == "" and outcome.stderr.contains("--zone")
      }
    }

    expect run_command("db history a").stderr == "silo: \"db\": no such file or folder\n"
    expect silo("add in --zone US/Central") == "added 5 readings, 0 already stored\n"
  })
}

// Where a logger is, and its offset from UTC on the 1st and 2nd of January 2027.
table Site | zone: Str            | ahead: Duration {
  chicago  | "America/Chicago"    | -6h
  adelaide | "Australia/Adelaide" | 630m
  utc      | "UTC"                | 0h
}

test "local times give the same answer and the same files as their instants in UTC" (
  lines: [Line],
  site: Site,
) with scenarios {
  in_utc = csv_of(lines)
  local = in_utc.lines().map(line => {
    [sensor, taken, degrees] = line.split(',').list() else panic("it has three cells")
    moment = time.parse(taken) else panic("it's a time")
    "{sensor},{zone.format("%F %T", moment + site.ahead)},{degrees}\n"
  })

  faults = "--fault ERR --fault ''"
  with_tool(() => {
    outcome = run_command("db add {faults} --zone {site.zone}", input: local.join(""))
    expect outcome == run_command("plain add {faults}", input: in_utc)
    expect_same_files("db", "plain")
  })
}

test "--zone changes nothing if every time has its own, even a bad one" (lines: [Line], site: Site)
    with scenarios {
  last = each("2027-01-03 01:30:00+01", "2027-02-30T08:00:00Z", "2027-01-03 08:00-06:00")
  input = "{csv_of(lines)}c,{last},20\n"
  faults = "--fault ERR --fault ''"
  with_tool(() => {
    outcome = run_command("db add {faults} --zone {site.zone}", input: input)
    expect outcome == run_command("plain add {faults}", input: input)
    expect_same_files("db", "plain")
  })
}
