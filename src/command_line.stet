// The commands and their options, and what makes a command line wrong. The comments on Options, on
// each command and on each option are printed by `--help`.
import cli
import time
import tzdata
import zone { Zone }
import ./buckets { Tier }
import ./period { Period }
import ./retention { Days }
import ./rises
import ./summary { Temperature }

pub const program: Literal = "silo"

// Keeps grain silo temperatures in the folder STORE, and folds the older ones into summaries.
pub data Options { store: cli.File, command: CheckedCommand }

// With this rule on Options, `stet needs` couldn't tell that the store is the first operand.
pub type CheckedCommand = Command where it.has_dates_in_order(), "--from is after --to"

pub type Command =
  // store CSV rows of sensor,time,temperature from FILE or standard input
  | add(file: cli.FileOrDash?, Add)
  | rollup(Rollup)                  // fold older readings into hours, and older hours into days
  | history(sensor: Text, History)  // print a sensor's readings and summaries, oldest first
  | hot_spots(HotSpots)             // print each day on which a sensor ran above a temperature
  | warming(Warming)                // print each day on which a sensor's mean had risen

pub data Add {
  faults: List<cli.AnyText>,  // skip each line that has this text for its temperature
  zone: Text?,                // where a time with no zone was taken, such as America/Chicago
}
  where not faults.any(code => code.text().has(',')),
    "a fault code can't have a comma, so repeat --fault for each code"

// The zones' rules are built in, so that a time is read as the same instant on every machine.
pub fn Add.place(self) -> Zone? {
  tzdata.load(try @zone) else fail cli.invalid(
    program,
    "--zone has to be a time zone's IANA name, such as America/Chicago",
  )
}

pub data Rollup {
  raw_days: Days = 7,      // how many days before today keep their readings
  hourly_days: Days = 90,  // how many days before today keep their hours
  today: time.Date?,       // the day to count back from, no later than the clock's
} where raw_days <= hourly_days, "--raw-days is more than --hourly-days"

// Folding can't be undone, so a mistyped year mustn't fold days early.
pub fn Rollup.checked_today(self, clock_date: time.Date) -> time.Date {
  today = @today else clock_date
  if today > clock_date {
    fail cli.invalid(program, "--today is after the clock's date, which is {clock_date} in UTC")
  }

  today
}

pub data History {
  period: Period,
  by: Tier = :reading,  // the finest detail to show
}

pub data HotSpots {
  above: Temperature,  // in degrees Celsius
  period: Period,
  by: Tier = :day,  // the finest detail to show
}

// It can't hold a Period as the others do, because `--help` words its two dates differently.
pub data Warming {
  rise: rises.Limit,                    // report a mean that has risen by more than this
  days: rises.Window = 7,               // how many days before each one to compare it with
  min_readings: rises.MinReadings = 1,  // leave out a sensor's day if it has fewer readings
  from: time.Date?,                     // the first day to compare
  to: time.Date?,                       // the last day to compare
}

pub fn Warming.period(self) -> Period { Period { from: @from, to: @to } }

// A `where` on Period would be reported ahead of a mistake in a later option, such as `--by`.
fn Command.has_dates_in_order(self) -> Bool {
  match self {
    :add(..) | :rollup(_) => true
    :history(_, query) => query.period.is_in_order()
    :hot_spots(query) => query.period.is_in_order()
    :warming(query) => query.period().is_in_order()
  }
}

pub Options is cli.Cli { store as "STORE", command as "COMMAND" }
pub Command is cli.Cli
pub Add is cli.Cli { faults as "--fault CODE", zone as "--zone NAME" }
pub Rollup is cli.Cli { today as "--today DATE" }
pub History is cli.Cli { by as "--by" }
pub HotSpots is cli.Cli { above as "--above DEGREES", by as "--by" }

pub Warming is cli.Cli {
  rise as "--rise DEGREES", from as "--from DATE", to as "--to DATE"
}
