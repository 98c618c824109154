// The `warming` command. damage.tests has what it does with a day that's damaged.
import server/scenarios { CommandResult, run_command }
import ./helpers { add_four_days, rise_table, silo, with_tool }

const trial_season = """
  bin1/3m,2026-03-01T03:00:00Z,10
  bin1/3m,2026-03-01T15:00:00Z,12
  bin1/3m,2026-03-02T03:00:00Z,11
  bin1/3m,2026-03-02T15:00:00Z,11
  bin1/3m,2026-03-03T03:00:00Z,13
  bin1/3m,2026-03-03T15:00:00Z,13
  bin1/3m,2026-03-04T03:00:00Z,13
  bin1/3m,2026-03-04T15:00:00Z,14
  bin1/3m,2026-03-04T21:00:00Z,14
  bin1/3m,2026-03-09T03:00:00Z,15
  bin1/3m,2026-03-09T15:00:00Z,15
  bin1/3m,2026-03-10T03:00:00Z,15.5
  bin1/3m,2026-03-10T15:00:00Z,15.5
  bin1/top,2026-03-02T03:00:00Z,0
  bin1/top,2026-03-02T15:00:00Z,18
  bin1/top,2026-03-03T03:00:00Z,1
  bin1/top,2026-03-04T03:00:00Z,0.5
  bin1/top,2026-03-04T15:00:00Z,18.5
  bin2/3m,2026-03-01T03:00:00Z,-5
  bin2/3m,2026-03-01T15:00:00Z,-4
  bin2/3m,2026-03-04T03:00:00Z,-2
  bin2/3m,2026-03-04T15:00:00Z,-2
  bin2/3m,2026-03-12T03:00:00Z,30
  bin2/3m,2026-03-12T15:00:00Z,30

  """

pub fn add_trial_season() {
  expect silo("add", trial_season) == "added 24 readings, 0 already stored\n"
}

pub fn not_compared(sensors: [Str]) -> Text {
  reason = "none of its chosen days is usable and has a base"
  sensors.map(sensor => "silo: {sensor} was not compared: {reason}\n").join("")
}

pub const nothing_to_compare =
  "silo: nothing to compare: no sensor has a chosen day that's usable and has a base\n"

test "warming reports the days whose mean has risen, in every tier" with scenarios {
  with_tool(() => {
    add_trial_season()
    rows = rise_table([
      "bin1/3m,2026-03-04,13.6667,14,2026-03-02,11,2.6667",
      "bin1/top,2026-03-04,9.5,18.5,2026-03-03,1,8.5",
      "bin2/3m,2026-03-04,-2,-2,2026-03-01,-4.5,2.5",
      "bin1/3m,2026-03-09,15,15,2026-03-02,11,4",
      "bin1/3m,2026-03-10,15.5,15.5,2026-03-03,13,2.5",
    ])
    expect silo("warming --rise 2") == rows
    expect silo("rollup --today 2026-03-13 --raw-days 3 --hourly-days 9")
      == "folded 2 days into hourly summaries and 3 into daily ones\n"
    expect silo("warming --rise 2") == rows
    expect silo("warming --rise 8.5") == rise_table([])
  })
}

test "warming's base may be before --from, but may not be half finished" with scenarios {
  with_tool(() => {
    add_trial_season()
    _ = silo("rollup --today 2026-03-13 --raw-days 3 --hourly-days 9")
    expect silo("warming --rise 2 --min-readings 2 --from 2026-03-04 --to 2026-03-09")
      == rise_table([
        "bin1/3m,2026-03-04,13.6667,14,2026-03-02,11,2.6667",
        "bin2/3m,2026-03-04,-2,-2,2026-03-01,-4.5,2.5",
        "bin1/3m,2026-03-09,15,15,2026-03-02,11,4",
      ])
  })
}

test "warming writes and orders names as hot-spots does, at both ends of the calendar"
    with scenarios {
  (first, second) = each(("0000-01-01", "0000-01-02"), ("9999-12-30", "9999-12-31"))
  names: List<Text> = ["B", "a10", "a9", `"ü, ""2"""`]
  with_tool(() => {
    for name in names.reversed() {
      _ = silo("add", "{name},{second}T00:00:00Z,0.5\n{name},{first}T23:59:59Z,-1\n")
    }

    expect silo("warming --rise 0 --days 365 --from {first} --to {second}")
      == rise_table(names.map(name => "{name},{second},0.5,0.5,{first},-1,1.5"))
  })
}

test "warming refuses a wrong command line, and names the option" with scenarios {
  with_tool(() => {
    add_trial_season()
    for (options, wrong) in [
      ("", "--rise"),
      ("--rise -0.0001", "--rise"),
      ("--rise 10000", "--rise"),
      ("--rise 2.00001", "--rise"),
      ("--rise warm", "--rise"),
      ("--rise 2 --days 0", "--days"),
      ("--rise 2 --days 366", "--days"),
      ("--rise 2 --days 1.5", "--days"),
      ("--rise 2 --min-readings 0", "--min-readings"),
      ("--rise 2 --min-readings 1.5", "--min-readings"),
      ("--rise 2 --from 2026-03-05 --to 2026-03-04", "--from"),
    ] {
      outcome = run_command("db warming {options}")
      expect outcome.exit_code == 2 and outcome.stdout == "" and outcome.stderr.contains(wrong)
    }

    expect silo("warming --rise 9999.9999 --days 365 --min-readings 1") == rise_table([])
  })
}

test "warming names a sensor that wasn't compared, and still succeeds" with scenarios {
  with_tool(() => {
    add_trial_season()
    _ = silo("rollup --today 2026-03-13 --raw-days 3 --hourly-days 9")
    expect silo("add", "bin1/3m,2026-03-02T05:00:00Z,8\n") == "added 1 reading, 0 already stored\n"
    expect run_command("db warming --rise 0 --days 1") == CommandResult {
      stdout: rise_table([
        "bin1/3m,2026-03-03,13,13,2026-03-02,10,3",
        "bin1/3m,2026-03-04,13.6667,14,2026-03-03,13,0.6667",
        "bin1/top,2026-03-04,9.5,18.5,2026-03-03,1,8.5",
        "bin1/3m,2026-03-10,15.5,15.5,2026-03-09,15,0.5",
      ]),
      stderr: not_compared(["bin2/3m"]),
    }
  })
}

test "a sensor that's new, has stopped or has too few readings is named, in order" with scenarios {
  days = [
    ("gone", 1, 2),
    ("stopped", 2, 2),
    ("stopped", 3, 2),
    ("sparse", 3, 1),
    ("sparse", 4, 1),
    ("steady", 3, 2),
    ("steady", 4, 2),
    ("new", 4, 2),
    ("later", 5, 2),
  ]
  with_tool(() => {
    for (sensor, day, count) in days {
      lines = List.filled_by(count, hour => "{sensor},2027-01-0{day}T0{hour}:00:00Z,20\n")
      _ = silo("add", lines.join(""))
    }

    expect run_command(
      "db warming --rise 2 --days 2 --min-readings 2 --from 2027-01-04 --to 2027-01-04"
    )
      == CommandResult {
        stdout: rise_table([]),
        stderr: not_compared(["new", "sparse", "stopped"]),
      }
  })
}

test "a sensor that wasn't compared is named as it was sent, with no escapes" with scenarios {
  with_tool(() => {
    add_four_days()
    _ = silo("add", `"{""b""}"` + ",2027-01-01T08:00:00Z,20\n")
    expect run_command("db warming --rise 2")
      == CommandResult { stdout: rise_table([]), stderr: not_compared([`{"b"}`]) }
  })
}

test "with nothing to compare, warming prints no table and fails" with scenarios {
  with_tool(() => {
    add_trial_season()
    stderr = not_compared(["bin1/3m", "bin1/top", "bin2/3m"]) + nothing_to_compare
    expect run_command("db warming --rise 2 --from 2026-03-11")
      == CommandResult { exit_code: 3, stderr }
    expect run_command("db warming --rise 2 --min-readings 4")
      == CommandResult { exit_code: 3, stderr }
    expect run_command("db warming --rise 2 --from 2026-03-20")
      == CommandResult { exit_code: 3, stderr: nothing_to_compare }
  })
}
