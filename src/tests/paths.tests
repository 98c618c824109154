// How the tool finds its store, which may be behind a link, or be switched for another as it runs.
import file_details
import io
import sim
import server/scenarios {
  CommandResult, read_file_bytes, run_command, set_disk_fault, start_command, wait_for, write_file,
}
import ./helpers { silo, table, with_tool }

fn add(store: Str, input: Str) {
  expect run_command("{store} add", input: input).exit_code == 0
}

test "an add doesn't write over a store that's switched in as it saves" with scenarios {
  with_tool(() => {
    add("A", "a,2026-01-01T08:00:00Z,10\n")
    add("B", "b,2026-12-31T08:00:00Z,48\n")
    file_details.make_symlink("A", "db")
    file_details.make_symlink("B", "next")
    days = ["01-02", "01-03", "01-04", "12-31"]
    write_file("in", days.map(day => "a,2026-{day}T08:00:00Z,10\n").join(""))

    set_disk_fault(:slow(1s))
    process = start_command("db add in")
    wait_for(1m, () => read_file_bytes("A/2026-01-02.day") is not none)
    io.rename("next", "db", durable: false)
    expect process.wait_for_exit(1m) is not none
    set_disk_fault(:ok)

    expect run_command("B hot-spots --above 0")
      == CommandResult { stdout: table(["b,day,2026-12-31T00:00:00Z,1,48,48,48,48"]) }
    expect process.stdout() == "added 4 readings, 0 already stored\n"
    expect run_command("A history a").stdout.count(",reading,") == 5
  })
}

// The two stores share their days, and any mix of those gives answers that neither store does.
fn make_stores() {
  for (store, temperatures) in [("A", [10, 48, 20]), ("B", [47, 11, 30])] {
    lines = List.filled_by(3, i => "a,2026-03-0{i + 1}T08:00:00Z,{temperatures[i]}\n")
    add(store, lines.join(""))
  }
}

// Moves a day's file, and leaves a link to `target` in its place.
fn link_day(store: Path, moved_to: Path, target: Path) {
  io.make_folders("{store}/archive")
  io.rename("{store}/2026-03-02.day", moved_to)
  file_details.make_symlink(target, "{store}/2026-03-02.day")
}

fn link_both_stores() {
  link_day("A", "A/archive/first", "archive/first")
  link_day("B", "B/archive/second", "archive/second")
}

fn files_in(store: Path) -> List<(Text, List<u8>?)> {
  io.list_names(store).map(name => (name, read_file_bytes("{store}/{name}")))
}

table Command | arguments: Str {
  add         | "add in"
  rollup      | "rollup --today 2026-04-01"
  history     | "history a"
  hot_spots   | "hot-spots --above 25"
  warming     | "warming --rise 2"
}

const late_readings =
  "a,2026-03-01T09:00:00Z,1\na,2026-03-03T09:00:00Z,3\na,2026-03-04T09:00:00Z,4\n"

// Where the store that "db" led to is, and where the other one is, once they've been switched.
table Switch | first: Str | second: Str {
  by_link    | "A"        | "B"
  by_move    | "old"      | "db"
}

fn Switch.point_at_first(self) {
  match self {
    :by_link => file_details.make_symlink("A", "db")
    :by_move => io.rename("A", "db")
  }
}

fn Switch.point_at_second(self) {
  io.rename("db", "old")
  match self {
    :by_link => file_details.make_symlink("B", "db")
    :by_move => io.rename("B", "db")
  }
}

// It goes by that name so that its messages do too.
fn run_as_db(store: Path, command: Command) -> CommandResult {
  io.rename(store, "db")
  outcome = run_command("db {command.arguments}")
  io.rename("db", store)
  outcome
}

const stopped_by_switch = CommandResult {
  exit_code: 3,
  stderr: "silo: \"db\" was moved or pointed at another store during this command\n",
}

test "whenever its store is switched, a command works on one and leaves the other" with scenarios {
  command = each(Command.all)
  switch = each(Switch.all)
  has_linked_day = each(false, true)
  with_tool(() => {
    write_file("in", late_readings)

    // What the command does to each store if it's left in peace.
    make_stores()
    if has_linked_day { link_both_stores() }
    (first_before, second_before) = (files_in("A"), files_in("B"))
    on_first = (run_as_db("A", command), files_in("A"), second_before)
    on_second = (run_as_db("B", command), first_before, files_in("B"))

    var operation = 1
    loop {
      for name in ["db", "old", "A", "B"] { io.remove_tree("./{name}") }
      make_stores()
      if has_linked_day { link_both_stores() }
      switch.point_at_first()
      (outcome, switched) = sim.pause_at_file_operation(
        operation,
        1m,
        () => run_command("db {command.arguments}"),
        _ => switch.point_at_second() catch e { panic("the test's disk is sound: {e}") },
      )

      if switched is none { break }
      found = (outcome, files_in("./{switch.first}"), files_in("./{switch.second}"))
      if has_linked_day and outcome == stopped_by_switch {
        expect files_in("./{switch.second}") == second_before
      } else {
        expect found == on_first or found == on_second
      }

      operation += 1
    }

    // There was at least one for each day.
    expect operation > 3
  })
}

const hot_day = "a,day,2026-03-02T00:00:00Z,1,48,48,48,48"

test "a day's file that's a link within the store is read, but not saved" with scenarios {
  store = each("A", "db")
  with_tool(() => {
    make_stores()
    file_details.make_symlink("A", "db")
    file_details.make_symlink("archive", "A/shelf")
    target: Path = each("archive/hot", "/here/A/archive/hot", "archive/../shelf/hot")
    link_day("A", "A/archive/hot", target)
    expect run_command("{store} hot-spots --above 30") == CommandResult { stdout: table([hot_day]) }

    for command in ["add", Command.rollup.arguments] {
      outcome = run_command("{store} {command}", input: "a,2026-03-02T09:00:00Z,1\n")
      expect outcome.exit_code == 3 and outcome.stderr.contains("\"{store}/2026-03-02.day\"")
    }

    expect file_details.link_target("A/2026-03-02.day") == target.display().bytes
    expect run_command("{store} hot-spots --above 30") == CommandResult { stdout: table([hot_day]) }
  })
}

test "a day's link that's broken or leaves the store is unreadable" with scenarios {
  with_tool(() => {
    make_stores()
    target: Path =
      each("archive/gone", "archive", "2026-03-02.day", "../hot", "/here/B/2026-03-02.day")
    link_day("A", "hot", target)
    outcome = run_command("A hot-spots --above 15")
    expect outcome.stdout == table(["a,day,2026-03-03T00:00:00Z,1,20,20,20,20"])
    expect outcome.exit_code == 3 and outcome.stderr.contains("left out: \"A/2026-03-02.day\"")

    expect run_command("A add", input: "a,2026-03-02T09:00:00Z,1\n").exit_code == 3
    expect file_details.link_target("A/2026-03-02.day") == target.display().bytes
  })
}

test "every command treats a path that ends in /. as the folder itself" with scenarios {
  (spelling, plain) = each(("db/.", "db"), ("db/./.", "db"), ("db//.", "db"), ("./x/./y/.", "x/y"))
  with_tool(() => {
    write_file("in", late_readings)

    // The first is an add, which makes the folder.
    for command in Command.all {
      outcome = run_command("{spelling} {command.arguments}")
      expect outcome.exit_code == 0 and outcome == run_command("A {command.arguments}")
    }

    expect run_command("{plain} history a") == run_command("A history a")
  })
}
