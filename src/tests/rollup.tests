// Which days `rollup` folds, and how far.
import server/scenarios { CommandResult, run_command }
import ./helpers { add_four_days, details, set_clock, silo, table, two_days, with_tool }

test "a day is raw for 7 more days, hourly for 90, and then daily" with scenarios {
  with_tool(() => {
    _ = silo("add in")
    expect silo("rollup --today 2027-01-08")
      == "folded 0 days into hourly summaries and 0 into daily ones\n"
    expect silo("rollup --today 2027-01-09")
      == "folded 1 day into hourly summaries and 0 into daily ones\n"
    expect silo("history a") == table([
      "a,hour,2027-01-01T08:00:00Z,2,55.5,20,35.5,27.75",
      "a,hour,2027-01-01T09:00:00Z,1,21,21,21,21",
      "a,reading,2027-01-02T00:00:00Z,1,-1.25,-1.25,-1.25,-1.25",
    ])
    expect silo("rollup --today 2027-04-02")
      == "folded 1 day into hourly summaries and 1 into daily ones\n"

    // A clock that goes back can't unfold anything.
    expect silo("rollup --today 2027-01-10")
      == "folded 0 days into hourly summaries and 0 into daily ones\n"
    expect silo("history a") == table([
      "a,day,2027-01-01T00:00:00Z,3,76.5,20,35.5,25.5",
      "a,hour,2027-01-02T00:00:00Z,1,-1.25,-1.25,-1.25,-1.25",
    ])
  })
}

test "after a rollup, a late reading joins its hour or day, and a repeat doesn't" with scenarios {
  with_tool(() => {
    _ = silo("add in")
    _ = silo("rollup --today 2027-01-03 --raw-days 0 --hourly-days 1")
    late = "a,2027-01-01T03:00:00Z,43.5\na,2027-01-02T00:59:59Z,2.25\n"
    expect silo("add", two_days + late) == "added 2 readings, 5 already stored\n"
    expect silo("history a") == table([
      "a,day,2027-01-01T00:00:00Z,4,120,20,43.5,30",
      "a,hour,2027-01-02T00:00:00Z,2,1,-1.25,2.25,0.5",
    ])
  })
}

test "a rollup goes by the clock, and leaves today alone" with scenarios {
  with_tool(() => {
    _ = silo("add", "a,2028-01-01T00:00:00Z,20\na,2027-12-31T23:59:59Z,21\n")
    expect run_command("db rollup --hourly-days 0").exit_code == 2
    expect silo("rollup --raw-days 0 --hourly-days 0")
      == "folded 0 days into hourly summaries and 1 into daily ones\n"
  })
}

test "a mistyped --today is refused, and folds nothing" with scenarios {
  with_tool(() => {
    _ = silo("add in")
    before = silo(details)
    expect run_command("db rollup --today 2207-01-06") == CommandResult {
      exit_code: 2,
      stderr: "silo: --today is after the clock's date, which is 2028-01-01 in UTC (see --help)\n",
    }

    expect silo(details) == before
  })
}

test "--today may be the clock's date or earlier, at any time of day" with scenarios {
  time_of_day = each("00:00:00", "23:59:50")
  (today, raw_days) =
    each(("2027-01-02", 3), ("2027-01-03", 2), ("2027-01-04", 4), ("2028-01-03", 4))
  with_tool(() => {
    set_clock("2027-01-03T{time_of_day}Z")
    add_four_days()
    outcome = run_command("db rollup --today {today} --raw-days 0")
    expect silo("history a").count(",reading,") == raw_days
    if today <= "2027-01-03" {
      expect outcome.exit_code == 0
    } else {
      expect outcome.exit_code == 2 and outcome.stdout == ""
      expect outcome.stderr.contains("--today") and outcome.stderr.contains("2027-01-03")
    }
  })
}
