// The command line as a whole. A command's own options are tested with that command.
import server/scenarios { CommandResult, run_command }
import ./helpers { silo, with_tool }

test "a wrong command line or a missing input is reported" with scenarios {
  with_tool(() => {
    expect run_command("db").exit_code == 2
    expect run_command("db add x")
      == CommandResult { exit_code: 3, stderr: "silo: \"x\": no such file or folder\n" }
    expect run_command("--help").stdout.contains("usage")
  })
}

test "every query refuses a period that ends before it begins" with scenarios {
  query = each("history a", "hot-spots --above 30", "warming --rise 2")
  with_tool(() => {
    expect run_command("db {query} --from 2027-01-02 --to 2027-01-01")
      == CommandResult { exit_code: 2, stderr: "silo: --from is after --to (see --help)\n" }
  })
}
