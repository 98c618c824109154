// How the tool finds its store, which may be behind a link, or be switched for another as it runs.
import file_details
import io
import server/scenarios {
  CommandResult, read_file_bytes, run_command, set_disk_fault, start_command, wait_for, write_file,
}
import ./main as tool

fn with_tool(scene: fn()) { scenarios.run(tool.main, autostart: false, () => scene()) }

fn add(store: Str, input: Str) {
  expect run_command("{store} add", input: input).exit_code == 0
}

const header = "sensor,span,start,count,sum,min,max,mean\n"

test "an add doesn't write over a store that's switched in as it saves" with scenarios {
  with_tool(() => {
    add("A", "a,2026-01-01T08:00:00Z,10\n")
    add("B", "b,2026-12-31T08:00:00Z,48\n")
    file_details.make_symlink("A", "db")
    file_details.make_symlink("B", "next")
    days = ["01-02", "01-03", "01-04", "12-31"]
    write_file("in", days.map(day => "a,2026-{day}T08:00:00Z,10\n").join(""))

    set_disk_fault(:slow(1s))
    process = start_command("db add in")
    wait_for(1m, () => read_file_bytes("A/2026-01-02.day") is not none)
    io.rename("next", "db", durable: false)
    expect process.wait_for_exit(1m) is not none
    set_disk_fault(:ok)

    expect run_command("B hot-spots --above 0")
      == CommandResult { stdout: header + "b,day,2026-12-31T00:00:00Z,1,48,48,48,48\n" }
    expect process.stdout() == "added 4 readings, 0 already stored\n"
    expect run_command("A history a").stdout.count(",reading,") == 5
  })
}
