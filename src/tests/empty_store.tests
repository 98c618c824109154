// A folder or a period that has no readings mustn't look like cool grain.
import server/scenarios { CommandResult, run_command, write_file }
import ./helpers { header, input_header, no_readings, silo, with_tool }

const no_readings_in_period = CommandResult {
  exit_code: 3,
  stderr: "silo: \"db\" has no readings in that period: there's no day's file for it\n",
}

test "a mistyped store or period isn't taken for an empty history" with scenarios {
  with_tool(() => {
    expect run_command(
      "db {each("history a", "hot-spots --above 30", "warming --rise 2", "rollup")}"
    ) == CommandResult { exit_code: 3, stderr: "silo: \"db\": no such file or folder\n" }
    expect run_command("db history a --from 2027-01-02 --to 2027-01-01").exit_code == 2
  })
}

test "a folder that isn't a store doesn't give an all-clear" with scenarios {
  with_tool(() => {
    write_file("papers/notes.txt", "not a store\n")
    expect run_command("papers hot-spots --above 30") == CommandResult {
      exit_code: 3,
      stderr: "silo: \"papers\" has no readings: there's no day's file in it\n",
    }
  })
}

test "a stopped logger doesn't look like cool grain" with scenarios {
  with_tool(() => {
    _ = silo("add", "bin1/3m,2026-03-01T08:00:00Z,48\nbin1/3m,2026-03-05T08:00:00Z,12\n")
    for period in ["--from 2026-04-01", "--from 2026-03-02 --to 2026-03-04", "--to 2026-02-28"] {
      expect run_command("db hot-spots --above 5 {period}") == no_readings_in_period
      expect silo("history bin1/3m {period}") == header
    }

    expect silo("hot-spots --above 30 --from 2026-03-02 --to 2026-03-05") == header
  })
}

// What else a folder may have in it. None of these is a day's file.
table Stray  | path: Str {
  notes      | "notes.txt"
  backup     | "2027-01-01.day.bak"
  no_date    | "2027-02-30.day"
  moved_away | "old/2027-01-01.day"
  mount      | "lost+found/1"
}

table Reader  | arguments: Str {
  history     | "history a"
  hot_spots   | "hot-spots --above 30"
  other_dates | "hot-spots --above 30 --from 2027-06-01"
  no_history  | "history a --from 2027-06-01"
  rollup      | "rollup"
  nothing_due | "rollup --today 2020-01-01"
}

test "a folder has no readings until it has a day's file" (strays: [Stray], is_damaged: Bool)
    with scenarios {
  with_tool(() => {
    _ = silo("add", input_header)
    for stray in strays { write_file("db/{stray.path}", "") }
    for reader in Reader.all { expect run_command("db {reader.arguments}") == no_readings }
    expect run_command("db warming --rise 2") == no_readings

    expect silo("add", "b,2027-01-01T00:00:00Z,20\n") == "added 1 reading, 0 already stored\n"
    if is_damaged { write_file("db/2027-01-01.day", "") }
    for reader in Reader.all {
      outcome = run_command("db {reader.arguments}")
      if reader == :other_dates {
        expect outcome == no_readings_in_period
        continue
      }

      is_left_out = is_damaged and reader is not :no_history | :nothing_due
      expect outcome.stdout != "" and not outcome.stderr.contains("no readings")
      expect outcome.exit_code == if is_left_out { 3 } else { 0 }
    }
  })
}
