// The wording of the commands' answers, warnings and failures. Only a wrong command line and what's
// wrong with a line of input are worded elsewhere, in command_line.stet and `batch.Problem`.
import csv
import io
import system
import time
import ./batch { BadLine }
import ./buckets { Bucket, Offset, Tier }
import ./command_line { program }
import ./day { Conflict, Damaged }
import ./day_files { file_name }
import ./rises { Rise }
import ./store
import ./summary { Degrees }

// Answers, for standard output

// Scripts read this line, so its numbers have no commas.
pub fn acknowledgment(added: Int, sent: Int, skipped: Int?) -> Text {
  noun = if added == 1 { "reading" } else { "readings" }
  third_part = if skipped is some(lines) { ", {lines} skipped" } else { "" }
  "added {added} {noun}, {sent - added} already stored{third_part}\n"
}

pub fn rollup(folded: store.Folded) -> Text {
  into_hours = folded.into_hours.with_noun("day", "days")
  "folded {into_hours} into hourly summaries and {folded.into_days} into daily ones\n"
}

// The table of `history` and `hot-spots`, to be filled by `bucket_row`.
pub fn bucket_table() -> csv.Writer {
  csv_with_header(["sensor", "span", "start", "count", "sum", "min", "max", "mean"])
}

pub fn bucket_row(sensor: Str, date: time.Date, tier: Tier, bucket: Bucket) -> [Text; 8] {
  totals = bucket.summary
  [
    sensor,
    tier.name,
    timestamp(date, bucket.start),
    "{totals.count}",
    degrees(totals.sum),
    degrees(totals.min),
    degrees(totals.max),
    degrees(totals.mean()),
  ]
}

// The table of `warming`, to be filled by `rise_row`.
pub fn rise_table() -> csv.Writer {
  csv_with_header(["sensor", "date", "mean", "max", "base_date", "base_mean", "rise"])
}

pub fn rise_row(sensor: Str, rise: Rise) -> [Text; 7] {
  [
    sensor,
    "{rise.day.date}",
    degrees(rise.day.totals.mean()),
    degrees(rise.day.totals.max),
    "{rise.base.date()}",
    degrees(rise.base.mean),
    degrees(rise.degrees()),
  ]
}

fn csv_with_header(columns: [Text]) -> csv.Writer {
  var rows = csv.Writer.for_programs(',', line_ending: :lf)
  rows.write_row(columns)
  rows
}

fn degrees(value: Degrees) -> Text { value.text().without_trailing_zeros() }

// RFC 3339 in UTC, with a fraction only if the time has one.
fn timestamp(date: time.Date, at: Offset) -> Text {
  "{time.Timestamp.of(date.start_of_day() + 1us * at)}"
}

// Warnings, for standard error

// This prints a sensor's name just as it's stored, where `complain` would escape some.
pub fn warn(message: Str) { io.print_error("{program}: {message}") }

pub fn skipped(sensor: Str, lines: Int) -> Text {
  "skipped {lines} {if lines == 1 { "line" } else { "lines" }} with a fault code from {sensor}"
}

pub fn not_compared(sensor: Str) -> Text {
  "{sensor} was not compared: none of its chosen days is usable and has a base"
}

// Failures, for standard error

// A failure may name any path, so its message is escaped to keep it on one line.
pub fn complain(message: Str) { Log.line("{program}: {system.unquoted_line(message)}") }

pub fn bad_line(bad: BadLine) -> Text { nothing_added("line {bad.line}: {bad.problem.message}") }

pub fn empty_input() -> Text { nothing_added("the input is empty") }

pub fn conflict(reading: Conflict) -> Text {
  taken = timestamp(reading.date, reading.at)
  nothing_added("{reading.sensor} has another temperature at {taken}")
}

// Only `add` fails at a damaged day. The other commands leave it out.
pub fn damaged_day(damaged: Damaged) -> Text {
  nothing_added("{file_name(damaged.date)} is damaged")
}

fn nothing_added(reason: Str) -> Text { "nothing was added: {reason}" }

pub fn no_days(store_name: Str) -> Text {
  "\"{store_name}\" has no readings: there's no day's file in it"
}

pub fn no_days_in_period(store_name: Str) -> Text {
  "\"{store_name}\" has no readings in that period: there's no day's file for it"
}

pub fn switched(store_name: Str) -> Text {
  "\"{store_name}\" was moved or pointed at another store during this command"
}

pub fn nothing_to_compare() -> Text {
  "nothing to compare: no sensor has a chosen day that's usable and has a base"
}

pub fn left_out(days: store.LeftOut) -> List<Text> {
  var messages = days.unreadable.map(error => "this file can't be read, and was left out: {error}")
  messages += days.unsaved.map(error => "this file can't be saved: {error}")
  if not days.damaged.is_empty() {
    names = days.damaged.map(file_name).join(", ")
    messages.push("these files are damaged, and were left out: {names}")
  }

  messages
}
