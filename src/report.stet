// What the commands print.
import csv
import time
import ./buckets { Bucket, Offset, Tier }
import ./rises { Rise }
import ./store
import ./summary { Degrees }

// The table of `history` and `hot-spots`, to be filled by `bucket_row`.
pub fn bucket_table() -> csv.Writer {
  csv_with_header(["sensor", "span", "start", "count", "sum", "min", "max", "mean"])
}

pub fn bucket_row(sensor: Str, date: time.Date, tier: Tier, bucket: Bucket) -> [Text; 8] {
  totals = bucket.summary
  [
    sensor,
    tier.name,
    timestamp(date, bucket.start),
    "{totals.count}",
    degrees(totals.sum),
    degrees(totals.min),
    degrees(totals.max),
    degrees(totals.mean()),
  ]
}

// The table of `warming`, to be filled by `rise_row`.
pub fn rise_table() -> csv.Writer {
  csv_with_header(["sensor", "date", "mean", "max", "base_date", "base_mean", "rise"])
}

pub fn rise_row(sensor: Str, rise: Rise) -> [Text; 7] {
  [
    sensor,
    "{rise.day.date}",
    degrees(rise.day.totals.mean()),
    degrees(rise.day.totals.max),
    "{rise.base.date()}",
    degrees(rise.base.mean),
    degrees(rise.degrees()),
  ]
}

fn csv_with_header(columns: [Text]) -> csv.Writer {
  var rows = csv.Writer.for_programs(',', line_ending: :lf)
  rows.write_row(columns)
  rows
}

fn degrees(value: Degrees) -> Text { value.text().without_trailing_zeros() }

// RFC 3339 in UTC, with a fraction only if the time has one.
pub fn timestamp(date: time.Date, at: Offset) -> Text {
  "{time.Timestamp.of(date.start_of_day() + 1us * at)}"
}

// Scripts read this line, so its numbers have no commas.
pub fn acknowledgment(added: Int, sent: Int, skipped: Int?) -> Text {
  noun = if added == 1 { "reading" } else { "readings" }
  third_part = if skipped is some(lines) { ", {lines} skipped" } else { "" }
  "added {added} {noun}, {sent - added} already stored{third_part}\n"
}

pub fn skipped(sensor: Str, lines: Int) -> Text {
  "silo: skipped {lines} {if lines == 1 { "line" } else { "lines" }} with a fault code from {sensor}"
}

pub fn not_compared(sensor: Str) -> Text {
  "silo: {sensor} was not compared: none of its chosen days is usable and has a base"
}

pub fn rollup(folded: store.Folded) -> Text {
  into_hours = folded.into_hours.with_noun("day", "days")
  "folded {into_hours} into hourly summaries and {folded.into_days} into daily ones\n"
}
