// These tests run the real main on a simulated machine.
import server/scenarios {
  CommandResult, check_all_or_nothing, check_concurrent, power_loss, read_file_bytes, run_command,
  write_file,
}
import ./tests/helpers {
  add_four_days, details, four_days, header, input_header, no_readings, rollups, set_clock, silo,
  table, totals, two_days, with_tool,
}

test "history shows a sensor by reading, hour or day" with scenarios {
  with_tool(() => {
    _ = silo("add in")
    expect silo("history b") == table(["b,reading,2027-01-01T09:00:00Z,1,30,30,30,30"])
    expect silo("history a --by hour --to 2027-01-01") == table([
      "a,hour,2027-01-01T08:00:00Z,2,55.5,20,35.5,27.75",
      "a,hour,2027-01-01T09:00:00Z,1,21,21,21,21",
    ])
    expect silo("history a --by day") == table([
      "a,day,2027-01-01T00:00:00Z,3,76.5,20,35.5,25.5",
      "a,day,2027-01-02T00:00:00Z,1,-1.25,-1.25,-1.25,-1.25",
    ])
    expect silo("history b --from 2027-01-02") == header
    expect silo("history nobody") == header
  })
}

test "odd names and the ends of the calendar come back as they were sent" with scenarios {
  with_tool(() => {
    _ = silo(
      "add",
      "\"../ü, 2\",9999-12-31T23:59:59.999999Z,0\n\"../ü, 2\",0000-01-01T00:00:00Z,100\n",
    )
    expect silo("history '../ü, 2'") == table([
      `"../ü, 2",reading,0000-01-01T00:00:00Z,1,100,100,100,100`,
      `"../ü, 2",reading,9999-12-31T23:59:59.999999Z,1,0,0,0,0`,
    ])
  })
}

test "a stray copy of a day's file isn't counted" with scenarios {
  with_tool(() => {
    _ = silo("add in")
    before = silo("history a")
    name = each("2027-01-01.day.bak", "2027-1-1.day", "20270101.day", "+2027-01-01.day")
    write_file("db/{name}", read_file_bytes("db/2027-01-01.day") else panic("it was just added"))
    expect silo("history a") == before
  })
}

// The first release wrote these, one in each tier, so never write them again. A change to both the
// writer and the reader would keep every round trip, and still misread the stores that people have.
const first_release_files = embed "golden/"

test "the first release's files still have their readings and times" with scenarios {
  with_tool(() => {
    for (name, contents) in first_release_files { write_file("db/{name}", contents) }
    expect silo("history a") == table([
      "a,day,2027-01-01T00:00:00Z,4,75.3125,-1.25,35.5,18.8281",
      "a,hour,2027-01-02T00:00:00Z,3,39.8125,-1.25,21.0625,13.2708",
      "a,hour,2027-01-02T23:00:00Z,1,35.5,35.5,35.5,35.5",
      "a,reading,2027-01-03T00:00:00Z,1,20,20,20,20",
      "a,reading,2027-01-03T00:10:00Z,1,-1.25,-1.25,-1.25,-1.25",
      "a,reading,2027-01-03T00:20:00Z,1,21.0625,21.0625,21.0625,21.0625",
      "a,reading,2027-01-03T23:59:59.999999Z,1,35.5,35.5,35.5,35.5",
    ])

    readings = ["00:00:00Z,20", "00:10:00Z,-1.25", "00:20:00Z,21.0625", "23:59:59.999999Z,35.5"]
    for date in four_days[..3] {
      expect silo("add", readings.map(reading => "a,{date}T{reading}\n").join(""))
        == "added 0 readings, 4 already stored\n"
    }
  })
}

test "a mistyped store or period isn't taken for an empty history" with scenarios {
  with_tool(() => {
    expect run_command(
      "db {each("history a", "hot-spots --above 30", "warming --rise 2", "rollup")}"
    ) == CommandResult { exit_code: 3, stderr: "silo: \"db\": no such file or folder\n" }
    expect run_command("db history a --from 2027-01-02 --to 2027-01-01").exit_code == 2
  })
}

test "a folder that isn't a store doesn't give an all-clear" with scenarios {
  with_tool(() => {
    write_file("papers/notes.txt", "not a store\n")
    expect run_command("papers hot-spots --above 30") == CommandResult {
      exit_code: 3,
      stderr: "silo: \"papers\" has no readings: there's no day's file in it\n",
    }
  })
}

const no_readings_in_period = CommandResult {
  exit_code: 3,
  stderr: "silo: \"db\" has no readings in that period: there's no day's file for it\n",
}

test "a stopped logger doesn't look like cool grain" with scenarios {
  with_tool(() => {
    _ = silo("add", "bin1/3m,2026-03-01T08:00:00Z,48\nbin1/3m,2026-03-05T08:00:00Z,12\n")
    for period in ["--from 2026-04-01", "--from 2026-03-02 --to 2026-03-04", "--to 2026-02-28"] {
      expect run_command("db hot-spots --above 5 {period}") == no_readings_in_period
      expect silo("history bin1/3m {period}") == header
    }

    expect silo("hot-spots --above 30 --from 2026-03-02 --to 2026-03-05") == header
  })
}

// What else a folder may have in it. None of these is a day's file.
table Stray  | path: Str {
  notes      | "notes.txt"
  backup     | "2027-01-01.day.bak"
  no_date    | "2027-02-30.day"
  moved_away | "old/2027-01-01.day"
  mount      | "lost+found/1"
}

table Reader  | arguments: Str {
  history     | "history a"
  hot_spots   | "hot-spots --above 30"
  other_dates | "hot-spots --above 30 --from 2027-06-01"
  no_history  | "history a --from 2027-06-01"
  rollup      | "rollup"
  nothing_due | "rollup --today 2020-01-01"
}

test "a folder has no readings until it has a day's file" (strays: [Stray], is_damaged: Bool)
    with scenarios {
  with_tool(() => {
    _ = silo("add", input_header)
    for stray in strays { write_file("db/{stray.path}", "") }
    for reader in Reader.all { expect run_command("db {reader.arguments}") == no_readings }
    expect run_command("db warming --rise 2") == no_readings

    expect silo("add", "b,2027-01-01T00:00:00Z,20\n") == "added 1 reading, 0 already stored\n"
    if is_damaged { write_file("db/2027-01-01.day", "") }
    for reader in Reader.all {
      outcome = run_command("db {reader.arguments}")
      if reader == :other_dates {
        expect outcome == no_readings_in_period
        continue
      }

      is_left_out = is_damaged and reader is not :no_history | :nothing_due
      expect outcome.stdout != "" and not outcome.stderr.contains("no readings")
      expect outcome.exit_code == if is_left_out { 3 } else { 0 }
    }
  })
}

test "a day is raw for 7 more days, hourly for 90, and then daily" with scenarios {
  with_tool(() => {
    _ = silo("add in")
    expect silo("rollup --today 2027-01-08")
      == "folded 0 days into hourly summaries and 0 into daily ones\n"
    expect silo("rollup --today 2027-01-09")
      == "folded 1 day into hourly summaries and 0 into daily ones\n"
    expect silo("history a") == table([
      "a,hour,2027-01-01T08:00:00Z,2,55.5,20,35.5,27.75",
      "a,hour,2027-01-01T09:00:00Z,1,21,21,21,21",
      "a,reading,2027-01-02T00:00:00Z,1,-1.25,-1.25,-1.25,-1.25",
    ])
    expect silo("rollup --today 2027-04-02")
      == "folded 1 day into hourly summaries and 1 into daily ones\n"

    // A clock that goes back can't unfold anything.
    expect silo("rollup --today 2027-01-10")
      == "folded 0 days into hourly summaries and 0 into daily ones\n"
    expect silo("history a") == table([
      "a,day,2027-01-01T00:00:00Z,3,76.5,20,35.5,25.5",
      "a,hour,2027-01-02T00:00:00Z,1,-1.25,-1.25,-1.25,-1.25",
    ])
  })
}

test "after a rollup, a late reading joins its hour or day, and a repeat doesn't" with scenarios {
  with_tool(() => {
    _ = silo("add in")
    _ = silo("rollup --today 2027-01-03 --raw-days 0 --hourly-days 1")
    late = "a,2027-01-01T03:00:00Z,43.5\na,2027-01-02T00:59:59Z,2.25\n"
    expect silo("add", two_days + late) == "added 2 readings, 5 already stored\n"
    expect silo("history a") == table([
      "a,day,2027-01-01T00:00:00Z,4,120,20,43.5,30",
      "a,hour,2027-01-02T00:00:00Z,2,1,-1.25,2.25,0.5",
    ])
  })
}

test "a rollup goes by the clock, and leaves today alone" with scenarios {
  with_tool(() => {
    _ = silo("add", "a,2028-01-01T00:00:00Z,20\na,2027-12-31T23:59:59Z,21\n")
    expect run_command("db rollup --hourly-days 0").exit_code == 2
    expect silo("rollup --raw-days 0 --hourly-days 0")
      == "folded 0 days into hourly summaries and 1 into daily ones\n"
  })
}

test "a mistyped --today is refused, and folds nothing" with scenarios {
  with_tool(() => {
    _ = silo("add in")
    before = silo(details)
    expect run_command("db rollup --today 2207-01-06") == CommandResult {
      exit_code: 2,
      stderr: "silo: --today is after the clock's date, which is 2028-01-01 in UTC (see --help)\n",
    }

    expect silo(details) == before
  })
}

test "--today may be the clock's date or earlier, at any time of day" with scenarios {
  time_of_day = each("00:00:00", "23:59:50")
  (today, raw_days) =
    each(("2027-01-02", 3), ("2027-01-03", 2), ("2027-01-04", 4), ("2028-01-03", 4))
  with_tool(() => {
    set_clock("2027-01-03T{time_of_day}Z")
    add_four_days()
    outcome = run_command("db rollup --today {today} --raw-days 0")
    expect silo("history a").count(",reading,") == raw_days
    if today <= "2027-01-03" {
      expect outcome.exit_code == 0
    } else {
      expect outcome.exit_code == 2 and outcome.stdout == ""
      expect outcome.stderr.contains("--today") and outcome.stderr.contains("2027-01-03")
    }
  })
}

test "a day with a hot spot is reported in every tier" with scenarios {
  with_tool(() => {
    _ = silo("add in")
    _ = silo("rollup --today {each("2027-01-02", "2027-02-01", "2028-01-01")}")
    hot_a = "a,day,2027-01-01T00:00:00Z,3,76.5,20,35.5,25.5"
    expect silo("hot-spots --above 29.9999")
      == table([hot_a, "b,day,2027-01-01T00:00:00Z,1,30,30,30,30"])
    expect silo("hot-spots --above 30") == table([hot_a])
    expect silo("hot-spots --above 35.5") == header
    expect silo("hot-spots --above -2 --from 2027-01-02")
      == table(["a,day,2027-01-02T00:00:00Z,1,-1.25,-1.25,-1.25,-1.25"])
  })
}

test "every hot sensor of a day is reported, in order of name" with scenarios {
  sensors = List.filled_by(40, depth => "bin/{depth.zero_pad(2)}")
  with_tool(() => {
    _ = silo("add", sensors.reversed().map(name => "{name},2027-01-01T08:00:00Z,40\n").join(""))
    _ = silo(each(rollups))
    expect silo("hot-spots --above 30")
      == table(sensors.map(name => "{name},day,2027-01-01T00:00:00Z,1,40,40,40,40"))
  })
}

test "a hot spot can be narrowed down as far as its tier allows" with scenarios {
  with_tool(() => {
    _ = silo("add in")
    expect silo("hot-spots --above 30 --by reading")
      == table(["a,reading,2027-01-01T08:40:00Z,1,35.5,35.5,35.5,35.5"])
    _ = silo("rollup --today 2027-02-01")
    expect silo("hot-spots --above 30 --by reading")
      == table(["a,hour,2027-01-01T08:00:00Z,2,55.5,20,35.5,27.75"])
  })
}

test "whatever fails, an add to one day happens once or not at all" with scenarios {
  with_tool(() => {
    _ = silo("add in")
    _ = silo(each(rollups))
    late = "a,2027-01-01T08:20:00Z,50\nc,2027-01-01T08:20:00Z,7\n"
    check_all_or_nothing("db add", input: late, reads: ["db {details}"])
  })
}

test "whatever fails, a day is rolled up once or not at all" with scenarios {
  with_tool(() => {
    _ = silo("add in")
    check_all_or_nothing("db rollup --today 2027-01-09", reads: ["db {details}"])
  })
}

test "whatever stops a rollup of several days, no total changes" with scenarios {
  with_tool(() => {
    _ = silo("add in")
    _ = silo(each(rollups[..2]))
    before = silo(totals)
    _ = simulate(() => run_command("db {rollups[2]}"))
    expect silo(totals) == before

    _ = silo(rollups[2])
    power_loss()
    expect silo(details) == table([
      "a,day,2027-01-01T00:00:00Z,3,76.5,20,35.5,25.5",
      "b,day,2027-01-01T00:00:00Z,1,30,30,30,30",
      "a,hour,2027-01-02T00:00:00Z,1,-1.25,-1.25,-1.25,-1.25",
    ])
  })
}

test "whatever stops the first add, sending it again counts each reading once" with scenarios {
  expected = table([
    "a,day,2027-01-01T00:00:00Z,3,76.5,20,35.5,25.5",
    "b,day,2027-01-01T00:00:00Z,1,30,30,30,30",
    "a,day,2027-01-02T00:00:00Z,1,-1.25,-1.25,-1.25,-1.25",
  ])
  rolls_up_between = each(false, true)
  with_tool(() => {
    first = simulate(() => run_command("db add in"))
    if first.stdout.starts_with("added") {
      power_loss()
      expect silo(totals) == expected
    }

    // This fails if the first add didn't get as far as saving a day.
    if rolls_up_between { _ = run_command("db {rollups[2]}") }
    _ = silo("add in")
    power_loss()
    expect silo(totals) == expected
  })
}

table Concurrent | arguments: Str {
  add_late       | "db add late"
  add_overlap    | "db add overlap"
  rollup         | "db rollup --today 2027-04-02"
  query          | "db hot-spots --above 0 --by reading"
}

test "two commands at once act as if one ran after the other" with scenarios {
  first = each(Concurrent.all)
  second = each(Concurrent.all)
  with_tool(() => {
    _ = silo("add in")
    write_file("late", "a,2027-01-01T08:20:00Z,50\na,2027-01-02T08:20:00Z,51\n")
    write_file("overlap", "a,2027-01-01T08:20:00Z,50\nb,2027-01-02T08:20:00Z,52\n")
    check_concurrent(first.arguments, second.arguments, reads: ["db {details}"])
  })
}

test "warming sees all of an add that runs at the same time, or none of it" with scenarios {
  with_tool(() => {
    _ = silo("add in")

    // Each half of this batch alone would give another rise than the whole does.
    write_file("late", "a,2027-01-01T08:20:00Z,-60\na,2027-01-02T08:20:00Z,51\n")
    check_concurrent("db add late", "db warming --rise 0", reads: ["db {details}"])
  })
}
