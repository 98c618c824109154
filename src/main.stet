// silo STORE COMMAND
//
// This has the claims about the whole program, and the exit code of each failure.
import cli
import io
import ./batch
import ./command_line { Options, program }
import ./commands
import ./day
import ./day_files
import ./report
import ./store
import ./store_folder

// No command removes a file or changes one in place, and every save is synced.
claim never uses files except [
  files.read,
  io.Folder.open_to_edit,
  io.Folder.open_or_create,
  io.Folder.lock,
  io.Folder.save,
  io.Folder.sync,
]

claim before io.Folder.save(_, _, _, _, durable) { durable }

// Files are only reached through an open folder. Beyond opening that, its path is only used to see
// where a day's link leads.
claim never uses files except [
  io.reader_or_stdin,
  io.Reader.read_all,
  io.Folder.open_to_read,
  io.Folder.open_to_edit,
  io.Folder.open_or_create,
  io.Folder.lock,
  io.Folder.list_names,
  io.Folder.read,
  io.Folder.save,
  io.Folder.sync,
  store_folder.StoreFolder.target_of,
]

// A day is only saved by the two functions that are proved to keep its readings.
claim never uses io.Folder.save except [day_files.save]
claim never uses day_files.save except [store.add, store.roll_up]

// How a command that failed has to end.
data Ending { exit_code: u8, messages: List<Text> }

fn refused(message: Str) -> Ending { Ending { exit_code: 1, messages: [message] } }
fn failed(messages: [Text]) -> Ending { Ending { exit_code: 3, messages } }

fn main() -> u8 {
  options = cli.read<Options>(program) catch e { return cli.report(e) }
  commands.run(options) catch failure {
    store_name = options.store.text()
    ending = match failure {
      cli.Error(error) => return cli.report(error)
      batch.BadLine(bad) => refused(report.bad_line(bad))
      batch.Empty(_) => refused(report.empty_input())
      day.Conflict(reading) => refused(report.conflict(reading))
      day.Damaged(damaged) => failed([report.damaged_day(damaged)])
      day_files.NoDays(_) => failed([report.no_days(store_name)])
      store.NoDaysInPeriod(_) => failed([report.no_days_in_period(store_name)])
      store_folder.Switched(_) => failed([report.switched(store_name)])
      store.LeftOut(days) => failed(report.left_out(days))
      commands.NothingToCompare(nothing) =>
        failed(report.left_out(nothing.left_out) + [report.nothing_to_compare()])
      io.Error(error) => failed(["{error}"])
    }

    for message in ending.messages { report.complain(message) }
    return ending.exit_code
  }

  0
}
