// These tests run the real main on a simulated machine.
import server/scenarios { CommandResult, read_file, read_file_bytes, run_command, write_file }

const two_days = """
  a,2027-01-01T08:10:00Z,20
  a,2027-01-01T08:40:00Z,35.5
  a,2027-01-01T09:00:00Z,21
  b,2027-01-01T09:00:00Z,30
  a,2027-01-02T00:00:00Z,-1.25

  """

fn with_tool(scene: fn()) {
  scenarios.run(main, autostart: false, files: [("in", two_days)], scene)
}

// Runs a command that has to succeed, and returns what it printed.
fn silo(command: Str, input: Str = "") -> Text {
  outcome = run_command("db {command}", input: input)
  expect outcome.exit_code == 0 and outcome.stderr == ""
  outcome.stdout
}

test "add acknowledges new readings and repeats" with scenarios {
  with_tool(() => {
    expect silo("add in") == "added 5 readings, 0 already stored\n"
    expect silo("add", two_days + "b,2027-01-01T09:00:01Z,30\n")
      == "added 1 reading, 5 already stored\n"
    expect silo("add", "") == "added 0 readings, 0 already stored\n"
  })
}

test "a batch with a bad line or a conflict adds nothing" with scenarios {
  with_tool(() => {
    _ = silo("add in")
    fresh = "a,2026-12-31T00:00:00Z,20\n"
    expect run_command("db add", input: fresh + "a,20\n") == CommandResult {
      exit_code: 1,
      stderr: "silo: nothing was added: line 2: expected sensor,time,temperature\n",
    }

    expect run_command("db add", input: fresh + "b,2027-01-01T10:00:00+01:00,31\n")
      == CommandResult {
        exit_code: 1,
        stderr: "silo: nothing was added: b has another temperature at 2027-01-01T09:00:00Z\n",
      }

    expect read_file_bytes("db/2026-12-31.day") is none
  })
}

test "add doesn't write over a damaged day" with scenarios {
  with_tool(() => {
    _ = silo("add in")
    write_file("db/2027-01-02.day", "junk")
    expect run_command("db add in")
      == CommandResult { exit_code: 3, stderr: "silo: 2027-01-02.day is damaged\n" }
    expect read_file("db/2027-01-02.day") == "junk"
  })
}

test "a wrong command line or a missing input is reported" with scenarios {
  with_tool(() => {
    expect run_command("db").exit_code == 2
    expect run_command("db add x")
      == CommandResult { exit_code: 3, stderr: "silo: \"x\": no such file or folder\n" }
    expect run_command("--help").stdout.contains("usage")
  })
}
