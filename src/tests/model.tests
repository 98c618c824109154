// Compares the whole tool with a model that never discards a reading, and works out each answer
// from all of them. It's written from README.md, and calls none of the tool's code but main.
import server/scenarios {
  CommandResult, power_loss, read_file_bytes, run_command, set_disk_fault, start_command,
  write_file,
}
import ./helpers { header, no_readings, with_tool }

// The values are few, so that readings often share a day, a time or a temperature.
type Sensor = a | b
type DayOfMonth = Int where 2 <= it <= 4
type Hour = Int where 0 <= it <= 23
type Kept = Int where 0 <= it <= 2
type Span = reading | hour | day

// How far into its hour a reading was taken.
table Past    | minute: Int | seconds: Str {
  none_past   | 0           | "00"
  microsecond | 0           | "00.000001"
  half        | 30          | "07"
  last        | 59          | "59.999999"
}

// A unit is a ten-thousandth of a degree.
table Degrees | units: Int {
  zero        | 0
  warm        | 210_625
  warmer      | 210_626
  frost       | -1
  half        | 5_000
  lowest      | -2_731_500
  highest     | 99_999_999
}

// `place` is a name for `--zone` that has this offset in January.
table Zone | suffix: Str | minutes_ahead: Int | place: Str {
  utc      | "Z"         | 0                  | "UTC"
  india    | "+05:30"    | 330                | "Asia/Kolkata"
  pacific  | "-08:00"    | -480               | "America/Los_Angeles"
  kiribati | "+14:00"    | 840                | "Pacific/Kiritimati"
  adelaide | "+10:30"    | 630                | "Australia/Adelaide"
}

// Its day and hour are in UTC, and its zone is only how it's sent.
data Reading {
  sensor: Sensor,
  day: DayOfMonth,
  hour: Hour,
  past: Past,
  degrees: Degrees,
  zone: Zone,
}

// Two readings seldom share an hour by chance, so some are made from one that's stored, or that's
// earlier in their batch.
type Sent =
  | fresh(Reading)
  | same_hour(stored: u8, Past, Degrees)
  | same_time(stored: u8, Degrees, Zone)

data Query { by: Span, from: DayOfMonth?, to: DayOfMonth? }
data Rollup { raw_days: Kept, more_hourly_days: Kept }

type Few = Int where 1 <= it <= 3

// The rises among `Degrees` that a limit can equal, and those just below.
table Rise   | units: Int {
  zero       | 0
  least      | 1
  below_half | 4_999
  half       | 5_000
  highest    | 99_999_999
}

data Warming { rise: Rise, days: Few, min_readings: Few, from: DayOfMonth?, to: DayOfMonth? }

// A day's save has two syncs, one on each side of its rename.
type Syncs = Int where 0 <= it <= 7

type Step =
  | add(Sent, more: List<Sent>)
  | add_with_faults(List<Sent>, Degrees, more: List<Degrees>)
  | add_in_zone(List<Sent>, Zone)
  | send_all_again(Zone)
  | rollup(Rollup)
  | killed_add(List<Sent>, after: Syncs)
  | killed_rollup(Rollup, after: Syncs)
  | power_cut
  | history(Sensor, Query)
  | hot_spots(Degrees, Query)
  | warming(Warming)

data ModelDay { readings: List<Reading> = [], span: Span = :reading }

// Both are indexed by the day of the month. `earlier` has what a power cut may take a day back to,
// because the command that changed it was killed before it had acknowledged anything.
type Model {
  days: List<ModelDay> = List.filled(5, ModelDay {}),
  earlier: List<List<ModelDay>> = List.filled(5, []),
}

const today = 5

fn coarser(first: Span, second: Span) -> Span {
  if Int(first) > Int(second) { first } else { second }
}

fn decimal(units: Int) -> Text {
  digits = "{units.abs() / 10_000}.{(units.abs() % 10_000).zero_pad(4)}"
  (if units < 0 { "-" } else { "" }) + digits.without_trailing_zeros()
}

// A tie goes to the even digit.
fn mean(units: [Int]) -> Int {
  below = units.sum().floor_div(units.size)
  twice_left = 2 * units.sum().floor_mod(units.size)
  rounds_up = twice_left > units.size or (twice_left == units.size and below % 2 != 0)
  if rounds_up { below + 1 } else { below }
}

fn Reading.time_in(self, zone: Zone) -> Text {
  minutes = (@day * 24 + @hour) * 60 + @past.minute + zone.minutes_ahead
  clock = "{(minutes / 60 % 24).zero_pad(2)}:{(minutes % 60).zero_pad(2)}:{@past.seconds}"
  "2027-01-0{minutes / (24 * 60)}T{clock}{zone.suffix}"
}

fn Reading.start(self, span: Span) -> Text {
  hour = if span == :day { 0 } else { @hour }
  past: Past = if span == :reading { @past } else { :none_past }
  Reading { ..self, hour, past }.time_in(:utc)
}

fn ModelDay.units_with(self, reading: Reading, span: Span) -> List<Int> {
  @readings
    .filter(other => other.sensor == reading.sensor and other.start(span) == reading.start(span))
    .map(other => other.degrees.units)
    .sorted()
}

fn ModelDay.rows(self, by: Span, is_wanted: fn(Reading) -> Bool) -> Text {
  var rows = List<Text>()
  for reading in @readings.sorted_by(each => (Int(each.sensor), each.hour, Int(each.past))) {
    if not is_wanted(reading) { continue }
    span = coarser(by, @span)
    units = @units_with(reading, span)
    totals = [units.sum(), units[0], units[units.size - 1], mean(units)].map(decimal).join(",")
    rows.push_unique(
      "{reading.sensor.name},{span.name},{reading.start(span)},{units.size},{totals}\n"
    )
  }

  rows.join("")
}

fn Model.readings(self) -> List<Reading> { @days.flat_map(day => day.readings) }

fn Model.batch_of(self, lines: [Sent]) -> List<Reading> {
  var batch = List<Reading>()
  for sent in lines {
    known = batch.reversed() + @readings()
    batch.push(match sent {
      :fresh(reading) => reading
      _ if known.is_empty() => continue
      :same_hour(at, past, degrees) => Reading { ..known[Int(at) % known.size], past, degrees }
      :same_time(at, degrees, zone) => Reading { ..known[Int(at) % known.size], degrees, zone }
    })
  }

  batch
}

// Whether the reading's time has another temperature in its batch, or is seen to have in the store.
fn Model.contradicts(self, reading: Reading, batch: [Reading]) -> Bool {
  sent = ModelDay { readings: batch }.units_with(reading, :reading)
  if sent.any(units => units != reading.degrees.units) { return true }
  day = @days[reading.day]
  if day.units_with(reading, :reading).is_empty() { return false }
  near = day.units_with(reading, day.span)
  not near[0] <= reading.degrees.units <= near[near.size - 1]
}

// Returns what the tool prints, which is nothing if it refuses the batch.
fn Model.add(edit self, lines: [Reading], codes: [Degrees] = []) -> Text {
  sent = lines.filter(each => not codes.has(each.degrees))
  if lines.is_empty() or sent.any(reading => @contradicts(reading, sent)) { return "" }
  var added = 0
  for reading in sent {
    edit day = @days[reading.day]
    if day.units_with(reading, :reading).is_empty() {
      day.readings.push(reading)
      added += 1
    }
  }

  for reading in sent { @earlier[reading.day].clear() }
  "added {added} reading{if added == 1 { "" } else { "s" }}, {sent.size - added} already stored\n"
}

// Returns what the tool prints, which is nothing if there are no readings.
fn Model.roll_up(edit self, keep: Rollup) -> Text {
  if @readings().is_empty() { return "" }
  var hourly = 0, daily = 0
  for day_of_month in 0..@days.size {
    edit day = @days[day_of_month]
    age = today - day_of_month
    if day.readings.is_empty() { continue }
    if age > keep.raw_days + keep.more_hourly_days and day.span != :day {
      day.span = :day
      daily += 1
    } else if age > keep.raw_days and day.span == :reading {
      day.span = :hour
      hourly += 1
    }
  }

  for edit states in @earlier { states.clear() }
  noun = if hourly == 1 { "day" } else { "days" }
  "folded {hourly} {noun} into hourly summaries and {daily} into daily ones\n"
}

fn csv_of(sent: [Reading]) -> Text {
  sent
    .map(each => "{each.sensor.name},{each.time_in(each.zone)},{decimal(each.degrees.units)}\n")
    .join("")
}

fn Rollup.command(self) -> Text {
  hourly_days = @raw_days + @more_hourly_days
  "db rollup --today 2027-01-0{today} --raw-days {@raw_days} --hourly-days {hourly_days}"
}

fn check_add(edit model: Model, sent: [Reading]) {
  expected = model.add(sent)
  outcome = run_command("db add", input: csv_of(sent))
  expect outcome.stdout == expected and outcome.exit_code == if expected == "" { 1 } else { 0 }
}

// The readings that are sent in this zone leave it off, and the others keep their own.
fn check_add_in_zone(edit model: Model, sent: [Reading], zone: Zone) {
  expected = model.add(sent)
  input = csv_of(sent).replace("{zone.suffix},", ",")
  outcome = run_command("db add --zone {zone.place}", input: input)
  expect outcome.stdout == expected and outcome.exit_code == if expected == "" { 1 } else { 0 }
}

// Any temperature will do for a code, as 85 does.
fn check_add_with_faults(edit model: Model, sent: [Reading], codes: [Degrees]) {
  options = codes.map(code => "--fault {decimal(code.units)}").join(" ")
  outcome = run_command("db add {options}", input: csv_of(sent))
  expected = model.add(sent, codes)
  if expected == "" {
    expect outcome.exit_code == 1
      and outcome.stdout == ""
      and not outcome.stderr.contains("skipped")
    return
  }

  skipped = sent.filter(each => codes.has(each.degrees))
  var stderr = ""
  for sensor in Sensor.all {
    count = skipped.count(each => each.sensor == sensor)
    lines = count.with_noun("line", "lines")
    if count > 0 {
      stderr.add("silo: skipped {lines} with a fault code from {sensor.name}\n")
    }
  }

  expect outcome == CommandResult { stdout: "{expected.trim()}, {skipped.size} skipped\n", stderr }
}

// How a query or a rollup ends, if it has this to print.
fn Model.outcome(self, stdout: Str) -> CommandResult {
  if @readings().is_empty() { no_readings } else { CommandResult { stdout } }
}

fn check_query(model: Model, command: Str, query: Query, is_wanted: fn(Reading) -> Bool) {
  var arguments = "db {command} --by {query.by.name}"
  if query.from is some(day) { arguments.add(" --from 2027-01-0{day}") }
  if query.to is some(day) { arguments.add(" --to 2027-01-0{day}") }
  outcome = run_command(arguments)

  (first, last) = (query.from else 2, query.to else 4)
  if first > last {
    expect outcome.exit_code == 2 and outcome.stdout == ""
    return
  }

  has_only_other_days =
    not model.readings().is_empty() and not model.readings().any(each => first <= each.day <= last)
  if command.starts_with("hot-spots") and has_only_other_days {
    stderr = "silo: \"db\" has no readings in that period: there's no day's file for it\n"
    expect outcome == CommandResult { exit_code: 3, stderr }
    return
  }

  var stdout: Text = header
  for day in model.days[first..last + 1] { stdout.add(day.rows(query.by, is_wanted)) }
  expect outcome == model.outcome(stdout)
}

fn Model.units_of(self, sensor: Sensor, day: Int) -> List<Int> {
  if day < 0 { return [] }
  @days[day].readings.filter(each => each.sensor == sensor).map(each => each.degrees.units).sorted()
}

// Returns none if the day isn't compared.
fn Model.base_of(self, sensor: Sensor, day: Int, query: Warming) -> Int? {
  if @units_of(sensor, day).size < query.min_readings { return none }
  var base: Int? = none
  for earlier in day - query.days..day {
    units = @units_of(sensor, earlier)
    if units.size < query.min_readings { continue }
    if base is some(best) and mean(@units_of(sensor, best)) < mean(units) { continue }
    base = earlier
  }

  base
}

// The model has no readings for the days that are `damaged`, which are in order.
fn Model.warming(self, query: Warming, damaged: [Int]) -> CommandResult {
  if @readings().is_empty() and damaged.is_empty() { return no_readings }
  (first, last) = (query.from else 2, query.to else 4)
  var stdout = "sensor,date,mean,max,base_date,base_mean,rise\n", compared = List<Sensor>()
  for day in first..=last {
    for sensor in Sensor.all {
      base = @base_of(sensor, day, query) else continue
      compared.push(sensor)
      units = @units_of(sensor, day)
      (after, before) = (mean(units), mean(@units_of(sensor, base)))
      if after - before <= query.rise.units { continue }
      stdout.add("{sensor.name},2027-01-0{day},{decimal(after)},{decimal(units[units.size - 1])},")
      stdout.add("2027-01-0{base},{decimal(before)},{decimal(after - before)}\n")
    }
  }

  var stderr = ""
  in_range = @readings().filter(each => first - query.days <= each.day <= last)
  for sensor in Sensor.all {
    if in_range.any(each => each.sensor == sensor) and not compared.has(sensor) {
      stderr.add("silo: {sensor.name} was not compared: ")
      stderr.add("none of its chosen days is usable and has a base\n")
    }
  }

  names = damaged.filter(day => first - query.days <= day <= last).map(day => "2027-01-0{day}.day")
  if not names.is_empty() {
    stderr.add("silo: these files are damaged, and were left out: {names.join(", ")}\n")
  }

  if compared.is_empty() {
    stderr.add(
      "silo: nothing to compare: no sensor has a chosen day that's usable and has a base\n"
    )
    return CommandResult { exit_code: 3, stderr }
  }

  CommandResult { exit_code: if names.is_empty() { 0 } else { 3 }, stdout, stderr }
}

fn check_warming(model: Model, query: Warming, damaged: [Int] = []) {
  var arguments = "db warming --rise {decimal(query.rise.units)}"
  arguments.add(" --days {query.days} --min-readings {query.min_readings}")
  if query.from is some(day) { arguments.add(" --from 2027-01-0{day}") }
  if query.to is some(day) { arguments.add(" --to 2027-01-0{day}") }
  outcome = run_command(arguments)
  if (query.from else 2) > (query.to else 4) {
    expect outcome.exit_code == 2 and outcome.stdout == ""
  } else {
    expect outcome == model.warming(query, damaged)
  }
}

// Finds which of these a day is in, when a kill or a power cut has left that open.
fn state_found(day: Int, allowed: [ModelDay]) -> ModelDay {
  period = "--from 2027-01-0{day} --to 2027-01-0{day}"
  printed = Sensor.all.map(sensor => run_command("db history {sensor.name} {period}"))
  has_days = [2, 3, 4].any(other => read_file_bytes("db/2027-01-0{other}.day") is not none)
  matching = allowed.filter(state => {
    if not has_days {
      return state.readings.is_empty() and printed.all(each => each == no_readings)
    }

    printed == Sensor.all.map(sensor => CommandResult {
      stdout: header + state.rows(:reading, each => each.sensor == sensor),
    })
  })

  expect not matching.is_empty()
  matching[0]
}

// Each sync is slowed to a second, so that the kill comes in the middle of a chosen one. `finished`
// is the model after the whole command, which prints `expected`.
fn check_kill(edit model: Model, command: Str, after: Syncs, finished: Model, expected: Str) {
  set_disk_fault(:slow(1s), optional: true)
  process = start_command(command)
  if process.wait_for_exit(1s * after + 500ms) is none { process.signal(:kill) }
  expect process.wait_for_exit(5s) is not none
  set_disk_fault(:ok)
  if process.stdout() != "" or process.exit_code() == 0 {
    expect process.stdout() == expected
    model = finished
    return
  }

  for day in 2..today {
    before = model.days[day]
    found = state_found(day, [before, finished.days[day]])
    if found != before { model.earlier[day].push(before) }
    model.days[day] = found
  }
}

fn check_step(edit model: Model, step: Step) {
  match step {
    :add(first, more) => check_add(edit model, model.batch_of(more + [first]))
    :add_with_faults(sent, code, more) =>
      check_add_with_faults(edit model, model.batch_of(sent), more + [code])
    :add_in_zone(sent, zone) => check_add_in_zone(edit model, model.batch_of(sent), zone)
    :send_all_again(zone) =>
      check_add(edit model, model.readings().reversed().map(each => Reading { ..each, zone }))
    :rollup(keep) => {
      expected = model.roll_up(keep)
      expect run_command(keep.command()) == model.outcome(expected)
    }
    :killed_add(sent, after) => {
      readings = model.batch_of(sent)
      write_file("in", csv_of(readings))
      var finished = copy model
      expected = finished.add(readings)
      check_kill(edit model, "db add in", after, finished, expected)
    }
    :killed_rollup(keep, after) => {
      var finished = copy model
      expected = finished.roll_up(keep)
      check_kill(edit model, keep.command(), after, finished, expected)
    }
    :power_cut => {
      power_loss()
      for day in 2..today {
        model.days[day] = state_found(day, model.earlier[day] + [model.days[day]])
        model.earlier[day].clear()
      }
    }
    :history(sensor, query) =>
      check_query(model, "history {sensor.name}", query, each => each.sensor == sensor)
    :hot_spots(limit, query) => {
      command = "hot-spots --above {decimal(limit.units)}"
      check_query(model, command, query, each => each.degrees.units > limit.units)
    }
    :warming(query) => check_warming(model, query)
  }
}

// It starts with some readings, so that the first steps have something to work on.
test "the tool agrees with a model that keeps every reading" (first: [Reading], steps: [Step])
    with scenarios {
  with_tool(() => {
    var model = Model {}
    expect run_command("db add", input: "sensor,time,temperature\n")
      == CommandResult { stdout: "added 0 readings, 0 already stored\n" }
    for reading in first { check_add(edit model, [reading]) }
    for step in steps { check_step(edit model, step) }
    for day in 2..today { _ = state_found(day, [model.days[day]]) }
    check_step(edit model, :power_cut)
    for sensor in Sensor.all {
      check_step(edit model, :history(sensor, Query { by: :reading, from: none, to: none }))
    }
  })
}

// Few of the runs above have enough readings for a rise, so this starts with a dozen.
test "warming agrees with the model, whenever readings came and whichever day is damaged" (
  readings: [Reading; 12],
  keep: Rollup,
  damaged: DayOfMonth,
  queries: [Warming; 4],
) with scenarios {
  with_tool(() => {
    var model = Model {}
    for reading in readings[..8] { check_add(edit model, [reading]) }
    for query in queries { check_warming(model, query) }

    check_step(edit model, :rollup(keep))
    for reading in readings[8..] { check_add(edit model, [reading]) }
    for query in queries { check_warming(model, query) }

    write_file("db/2027-01-0{damaged}.day", "junk")
    model.days[damaged] = ModelDay {}
    for query in queries { check_warming(model, query, [damaged]) }
  })
}

// Nor do many ask about a period that's empty, in a store that isn't.
test "hot-spots agrees with the model for every period of a sparse store" (
  readings: [Reading; 2],
  limit: Degrees,
) with scenarios {
  ends: List<DayOfMonth?> = [none, 2, 3, 4]
  with_tool(() => {
    var model = Model {}
    for reading in readings { check_add(edit model, [reading]) }
    for from in ends {
      for to in ends {
        check_step(edit model, :hot_spots(limit, Query { by: :day, from, to }))
      }
    }
  })
}
