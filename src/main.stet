// silo STORE COMMAND
import cli
import io
import system
import ./batch
import ./day
import ./report
import ./store

// Keeps grain silo temperatures in the folder STORE, and folds the older ones into summaries.
data Options { store: cli.File, command: Command }

type Command =
  | add(file: cli.File?)  // store CSV rows of sensor,time,temperature from FILE or standard input

Options is cli.Cli { store as "STORE", command as "COMMAND" }

const exit_refused: u8 = 1
const exit_failed: u8 = 3

fn add(folder: Path, file: Path?) {
  readings = batch.parse(io.reader_or_stdin(file).read_all())
  added = store.add(folder, readings)
  io.write_stdout(report.acknowledgment(added, readings.size))
}

fn run(options: Options) {
  folder = options.store.path()
  match options.command {
    :add(file) => add(folder, file?.path())
  }
}

fn complain(exit_code: u8, message: Str) -> u8 {
  io.report(exit_code, "silo: {system.unquoted_line(message)}")
}

fn main() -> u8 {
  options = cli.read<Options>("silo") catch e { return cli.report(e) }
  run(options) catch failure {
    return match failure {
      batch.BadLine(bad) =>
        complain(exit_refused, "nothing was added: line {bad.line}: {bad.problem.message}")
      day.Conflict(conflict) => {
        taken = report.timestamp(conflict.date, conflict.at)
        complain(
          exit_refused,
          "nothing was added: {conflict.sensor} has another temperature at {taken}",
        )
      }
      day.Damaged(damaged) => complain(exit_failed, "{store.file_name(damaged.date)} is damaged")
      io.Error(error) => complain(exit_failed, "{error}")
    }
  }

  0
}
