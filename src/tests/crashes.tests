// Kills, power cuts and disk errors, at each file operation of `add` and `rollup`.
import server/scenarios { check_all_or_nothing, power_loss, run_command }
import ./helpers { details, rollups, silo, table, totals, with_tool }

test "whatever fails, an add to one day happens once or not at all" with scenarios {
  with_tool(() => {
    _ = silo("add in")
    _ = silo(each(rollups))
    late = "a,2027-01-01T08:20:00Z,50\nc,2027-01-01T08:20:00Z,7\n"
    check_all_or_nothing("db add", input: late, reads: ["db {details}"])
  })
}

test "whatever fails, a day is rolled up once or not at all" with scenarios {
  with_tool(() => {
    _ = silo("add in")
    check_all_or_nothing("db rollup --today 2027-01-09", reads: ["db {details}"])
  })
}

test "whatever stops a rollup of several days, no total changes" with scenarios {
  with_tool(() => {
    _ = silo("add in")
    _ = silo(each(rollups[..2]))
    before = silo(totals)
    _ = simulate(() => run_command("db {rollups[2]}"))
    expect silo(totals) == before

    _ = silo(rollups[2])
    power_loss()
    expect silo(details) == table([
      "a,day,2027-01-01T00:00:00Z,3,76.5,20,35.5,25.5",
      "b,day,2027-01-01T00:00:00Z,1,30,30,30,30",
      "a,hour,2027-01-02T00:00:00Z,1,-1.25,-1.25,-1.25,-1.25",
    ])
  })
}

test "whatever stops the first add, sending it again counts each reading once" with scenarios {
  expected = table([
    "a,day,2027-01-01T00:00:00Z,3,76.5,20,35.5,25.5",
    "b,day,2027-01-01T00:00:00Z,1,30,30,30,30",
    "a,day,2027-01-02T00:00:00Z,1,-1.25,-1.25,-1.25,-1.25",
  ])
  rolls_up_between = each(false, true)
  with_tool(() => {
    first = simulate(() => run_command("db add in"))
    if first.stdout.starts_with("added") {
      power_loss()
      expect silo(totals) == expected
    }

    // This fails if the first add didn't get as far as saving a day.
    if rolls_up_between { _ = run_command("db {rollups[2]}") }
    _ = silo("add in")
    power_loss()
    expect silo(totals) == expected
  })
}
