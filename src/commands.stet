// What each command does, from its options to its answer.
import io
import time
import ./batch
import ./command_line { Add, History, HotSpots, Options, Rollup, Warming }
import ./day_files { has_found_a_day }
import ./period { all_days }
import ./report
import ./retention { Retention }
import ./rises { Rule, SensorDay, Trends }
import ./store

pub fn run(options: Options) {
  // A command works on one store, wherever its path leads later.
  claim before io.Folder.open_to_read(path) { may_open(path, options) }
  claim before io.Folder.open_to_edit(path) { may_open(path, options) }
  claim before io.Folder.open_or_create(path) { may_open(path, options) }

  // The only file that's read by its path is the input.
  claim before io.reader_or_stdin(path) {
    options.command is :add(file, _) and path == file?.path()
  }

  // Whatever the options, only `add` saves the clock's own day or a later one.
  claim before day_files.save(_, saved) {
    options.command is :add(..)
      or (last Clock.now() returned now and saved.date.day_number() < time.date(now).day_number())
  }

  // A query or a rollup only prints its answer, or succeeds, if it has found a day in the folder.
  claim before io.write_stdout(_) { options.command is :add(..) or has_found_a_day(all_days) }

  claim if succeeds { options.command is :add(..) or has_found_a_day(all_days) }

  // `hot-spots` never gives an all-clear, or any table, for a period with no readings.
  claim before io.write_stdout(_) {
    if options.command is :hot_spots(query) { has_found_a_day(query.period) }
  }

  claim if succeeds and options.command is :hot_spots(query) { has_found_a_day(query.period) }

  store_path = options.store.path()
  match options.command {
    :add(file, settings) => add(store_path, file?.path(), settings)
    :rollup(settings) => rollup(store_path, settings)
    :history(sensor, query) => history(store_path, sensor, query)
    :hot_spots(query) => hot_spots(store_path, query)
    :warming(query) => warming(store_path, query)
  }
}

// Whether this is the store's path, and no folder has been opened yet.
spec fn may_open(path: Path, options: Options) -> Bool {
  path == options.store.path()
    and io.Folder.open_to_read never returned _
    and io.Folder.open_to_edit never returned _
    and io.Folder.open_or_create never returned _
}

fn add(store_path: Path, file: Path?, settings: Add) {
  // The acknowledgment is only printed once the store has taken the readings that were parsed.
  claim before io.write_stdout(_) {
    any batch.parse(_, _, _) returned parsed {
      any store.add(to, stored) returned _ { to == store_path and identical(stored, parsed) }
    }
  }

  // Empty input is never acknowledged, and makes no folder.
  claim before io.write_stdout(_) { batch.has_accepted_a_row() }
  claim before store.add(_, _) { batch.has_accepted_a_row() }

  place = settings.place()
  faults = settings.faults.map(code => code.text())
  readings = batch.parse(io.reader_or_stdin(file).read_all(), faults, place)
  added = store.add(store_path, readings)

  // These come first, so that a kill can't leave a batch acknowledged and its dead sensors unnamed.
  for sensor in readings.skipped.keys().sorted() {
    report.warn(report.skipped(sensor, readings.skipped[sensor]))
  }

  skipped: Int? = if faults.is_empty() { none } else { readings.skipped.values().sum() }
  io.write_stdout(report.acknowledgment(added, readings.size, skipped))
}

fn rollup(store_path: Path, settings: Rollup) {
  today = settings.checked_today(time.date(Clock.now()))
  keep = Retention { raw_days: settings.raw_days, hourly_days: settings.hourly_days }
  folded = store.roll_up(store_path, keep, today)
  print_outcome(report.rollup(folded), folded.left_out)
}

fn history(store_path: Path, sensor: Str, query: History) {
  var table = report.bucket_table()

  // A history with no rows is a true answer, and isn't an all-clear.
  left_out = store.each_day(store_path, query.period, if_empty: :allow, stored => {
    shown = stored.buckets_of(sensor).folded(query.by)
    for bucket in shown.in_order() {
      table.write_row(report.bucket_row(sensor, stored.date, shown.tier, bucket))
    }
  })

  print_outcome(table.take_text(), left_out)
}

fn hot_spots(store_path: Path, query: HotSpots) {
  var table = report.bucket_table()

  // A table with no rows is an all-clear, which a stopped logger mustn't get.
  left_out = store.each_day(store_path, query.period, if_empty: :refuse, stored => {
    for sensor in stored.sensors() {
      shown = stored.buckets_of(sensor).folded(query.by)
      for bucket in shown.hot_spots(query.above) {
        table.write_row(report.bucket_row(sensor, stored.date, shown.tier, bucket))
      }
    }
  })

  print_outcome(table.take_text(), left_out)
}

// No day of any sensor was compared, so a table without rows would be a false all-clear.
pub data NothingToCompare { left_out: store.LeftOut }

fn warming(store_path: Path, query: Warming) {
  claim never uses files except [files.read, io.Folder.lock]

  // There's only a table, or success, if a day was compared.
  claim before io.write_stdout(_) { last Trends.has_compared_a_day(_) returned true }
  claim if succeeds { last Trends.has_compared_a_day(_) returned true }

  chosen = query.period()
  rule = Rule { rise: query.rise, days: query.days, min_readings: query.min_readings, chosen }
  var trends = Trends.new(rule), table = report.rise_table()

  // A range with no days has nothing to compare, and fails below for that reason.
  left_out = store.each_day(store_path, rule.range(), if_empty: :allow, stored => {
    for sensor, totals in stored.totals() {
      rise = trends.add(sensor, SensorDay { date: stored.date, totals }) else continue
      table.write_row(report.rise_row(sensor, rise))
    }
  })

  // These come first, so that output which is cut short can't leave them unsaid.
  for sensor in trends.not_compared() { report.warn(report.not_compared(sensor)) }
  if not trends.has_compared_a_day() { fail NothingToCompare { left_out } }
  print_outcome(table.take_text(), left_out)
}

// This comes after the store is unlocked, so that a pager can't hold up new readings.
fn print_outcome(output: Str, left_out: store.LeftOut) {
  io.write_stdout(output)
  if not left_out.is_empty() { fail left_out }
}
