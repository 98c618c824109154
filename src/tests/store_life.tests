// One store, followed through several commands in turn.
import server/scenarios { CommandResult, run_command, write_file }
import ../batch
import ./helpers { silo, table, with_tool }

const joined_exports = """
  \u{feff}sensor,time,temperature\r
  "bin 1, top",2026-03-01T08:10:00Z,20.0001\r
  "bin 1, top",2026-03-01T08:40:00Z,20.0004\r
  \u{feff}sensor,time,temperature
  "bin 1, top",2026-03-01T10:20:00+01:00,30
  "bin 1, top",2026-03-01T08:10:00Z,20.0001
  bin2,2026-03-01T23:59:59Z,30.0001
  bin2,2026-03-02T00:00:00Z,31

  """

fn expect_nothing_added(input: Str, exit_code: u8, reason: Str) {
  expect run_command("db add", input: input)
    == CommandResult { exit_code, stderr: "silo: nothing was added: {reason}\n" }
}

test "a store has just what was acknowledged, after refusals, a rollup and damage" with scenarios {
  top = `"bin 1, top"`
  left_out = "silo: these files are damaged, and were left out: 2026-02-27.day\n"
  with_tool(() => {
    write_file("joined.csv", joined_exports)
    expect silo("add joined.csv") == "added 5 readings, 1 already stored\n"
    expect silo("history 'bin 1, top' --by hour") == table([
      "{top},hour,2026-03-01T08:00:00Z,2,40.0005,20.0001,20.0004,20.0002",
      "{top},hour,2026-03-01T09:00:00Z,1,30,30,30,30",
    ])

    cut_off = "bin2,2026-03-02T01:00:00Z,45\nbin2,2026-03-02T01:10:00Z,4"
    expect_nothing_added(cut_off, 1, "line 2: {batch.Problem.cut_off.message}")

    write_file("db/2026-02-27.day", "junk\n")
    expect run_command("db rollup --today 2026-03-03 --raw-days 0 --hourly-days 1")
      == CommandResult {
        exit_code: 3,
        stdout: "folded 1 day into hourly summaries and 1 into daily ones\n",
        stderr: left_out,
      }

    // The top sensor's day is now one summary, which ranges from 20.0001 to 30.
    outside_range = "bin2,2026-03-02T00:20:00Z,50\n{top},2026-03-01T08:10:00Z,30.5\n"
    conflict = "bin 1, top has another temperature at 2026-03-01T08:10:00Z"
    expect_nothing_added(outside_range, 1, conflict)
    within_range = "{top},2026-03-01T08:10:00Z,25\nbin2,2026-03-02T00:30:00Z,33\n"
    expect silo("add", within_range) == "added 1 reading, 1 already stored\n"

    touches_damage = "bin2,2026-03-02T05:00:00Z,60\nbin2,2026-02-27T08:00:00Z,20\n"
    expect_nothing_added(touches_damage, 3, "2026-02-27.day is damaged")

    expect run_command("db hot-spots --above 30 --by reading") == CommandResult {
      exit_code: 3,
      stdout: table([
        "bin2,day,2026-03-01T00:00:00Z,1,30.0001,30.0001,30.0001,30.0001",
        "bin2,hour,2026-03-02T00:00:00Z,2,64,31,33,32",
      ]),
      stderr: left_out,
    }
  })
}
