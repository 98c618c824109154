// The readings that one `add` is given, as CSV rows of sensor, time and temperature.
import csv
import time
import zone { Zone }
import ./buckets { Offset, Sample, micros_per_day }
import ./local_time
import ./summary { Temperature }

pub type Readings = Map<Text, List<Sample>>

pub data Batch {
  by_date: Map<time.Date, Readings> = Map(),
  size: Int = 0,
  skipped: Map<Text, Int> = Map(),  // how many lines of each sensor had a fault code
}

pub table Problem | message: Literal {
  not_utf8        | "it isn't UTF-8"
  cut_off         | "it doesn't end with a newline, so it may have been cut off"
  not_csv         | "it isn't valid CSV"
  bad_cells       | "expected sensor,time,temperature"
  bad_sensor      | "the sensor's name is empty or has a control character"
  bad_time        | "expected a time with its zone, such as 2027-01-06T08:00:00Z"
  bad_local_time  | "expected a date and a time with its seconds, such as 2027-01-06 08:00:00"
  repeated_time   | "the clocks went back and showed this time twice, so it needs its own offset"
  skipped_time    | "the clocks went forward and skipped this time, so it needs its own offset"
  bad_temperature | "expected a temperature from -273.15 to 9999.9999, with up to four decimals"
}

pub data BadLine { line: Int, problem: Problem }

// The input has no reading, skipped line or header, so the export may not have been read at all.
pub data Empty {}

const byte_order_mark = "\u{feff}"
const date_size = "2027-01-06".size

// `faults` are the codes that a logger writes in place of a dead sensor's temperature, and `place`
// is the zone of any time that doesn't have its own.
pub fn parse(input: [u8], faults: [Text] = [], place: Zone? = none) -> Batch {
  claim if succeeds { has_accepted_a_row() }

  text = complete_text(input)

  // Most input is strict CSV already, and a large batch is worth not copying.
  if not text.has('"') and not text.contains(byte_order_mark) {
    return parse_strict(text, faults, place)
  }

  // Each of several joined exports may begin with a mark. One that was left in a name would make
  // another sensor that looks the same.
  unmarked = text.replace(byte_order_mark, "")
  parse_strict(csv.repair(unmarked, ',', csv.Leniency { trim_around_quotes: true }), faults, place)
}

// Refuses input that's cut off or isn't UTF-8. The order of these checks decides what the sender is
// told, since some input would fail more than one.
fn complete_text(input: [u8]) -> Str {
  decoded = input.utf8()

  // Blank input has no line that could have been cut off, so it needs no newline. It has no rows.
  if decoded is some(text) and text.is_blank() { return "" }

  // A writer that died may have left "3" of "35.2", which couldn't be corrected once it's stored.
  if input.last() != '\n' {
    fail BadLine { line: input.count(byte => byte == '\n') + 1, problem: :cut_off }
  }

  // This comes last because a cut may fall inside a character, and then the cut is what's wrong.
  decoded else fail BadLine { line: first_line_not_utf8(input), problem: :not_utf8 }
}

fn first_line_not_utf8(input: [u8]) -> Int {
  index = input.split('\n').list().find_where(line => line.utf8() is none)
    else panic("a newline is never inside a character")
  index + 1
}

fn parse_strict(text: Str, faults: [Text], place: Zone?) -> Batch {
  var rows = csv.reader(text, ','), batch = Batch {}, has_row = false
  while rows.next() catch e { fail BadLine { line: e.line, problem: :not_csv } } {
    if rows.row is [only] and only.is_blank() { continue }
    has_row = true
    batch.add_row(rows.row, faults, place) catch problem {
      fail BadLine { line: rows.line, problem }
    }
  }

  if not has_row { fail Empty {} }
  batch
}

// Whether there has been a reading, a skipped line or a header, each of which has three cells.
pub spec fn has_accepted_a_row() -> Bool {
  any Batch.add_row(_, cells, _, _) returned _ { cells.size == 3 }
}

// Checks a row's cells, and files its reading under its day and sensor. A row with a fault code is
// counted as skipped instead, once its sensor and time have passed. A header is ignored wherever it
// is, so that several exports can be joined into one input.
fn Batch.add_row(edit self, cells: [Text], faults: [Text], place: Zone?) {
  // A row with a fault code leaves the readings as they were, and no other row counts as skipped.
  claim if cells.size == 3 and faults.has(cells[2].trim()) {
    identical(@by_date, old @by_date) and @size == old @size
  } else {
    identical(@skipped, old @skipped)
  }

  // Any other row is refused, or else filed with its own sensor, time and temperature.
  claim if succeeds and cells.size == 3 and not faults.has(cells[2].trim()) {
    cells[0].trim() == "sensor" and cells[1].trim() == "time" and cells[2].trim() == "temperature"
      or any Batch.add(_, sensor, moment, temperature) returned _ {
        sensor == cells[0].trim()
          and moment_of(cells[1].trim(), place) == moment
          and summary.parse_temperature(cells[2].trim()) == temperature
      }
  }

  [sensor, taken, degrees] = cells.map(cell => cell.trim()) else fail Problem.bad_cells
  if sensor == "sensor" and taken == "time" and degrees == "temperature" { return }
  if not is_sensor_name(sensor) { fail Problem.bad_sensor }
  moment = moment_of(taken, place)
  if faults.has(degrees) {
    @skipped.increment(sensor)
    return
  }

  temperature = summary.parse_temperature(degrees) else fail Problem.bad_temperature
  @add(sensor, moment, temperature)
}

fn moment_of(taken: Str, place: Zone?) -> Moment {
  // A time that has its own zone is read the same whatever the place.
  claim if time.parse(taken) is some(moment) { succeeds and result == moment }
  claim if time.parse(taken) is none and (place is none or has_own_zone(taken)) {
    fails Problem.bad_time
  }

  // Any other is only accepted as a local time of that place.
  claim if succeeds and time.parse(taken) is none {
    place is some(local_zone) and local_time.parse(taken, local_zone) == result
  }

  if time.parse(taken) is some(moment) { return moment }
  local_zone = place else fail Problem.bad_time
  if has_own_zone(taken) { fail Problem.bad_time }
  local_time.parse(taken, local_zone) catch refusal {
    fail match refusal {
      :invalid => Problem.bad_local_time
      :repeated => Problem.repeated_time
      :skipped => Problem.skipped_time
    }
  }
}

// Whether a Z or an offset follows the date, even if the time is bad in some other way.
fn has_own_zone(taken: Str) -> Bool {
  taken.size > date_size and taken.bytes[date_size..].any(byte => byte is 'Z' | 'z' | '+' | '-')
}

fn Batch.add(edit self, sensor: Str, moment: Moment, temperature: Temperature) {
  // The reading joins its sensor and the day when it was taken, and no other is changed.
  claim every date: time.Date, name: Text {
    before = (old self).samples_of(date, name)
    if name == sensor and date == time.date(moment) {
      @samples_of(date, name) == before + [Sample { at: offset_of(moment), temperature }]
    } else {
      @samples_of(date, name) == before
    }
  }

  edit readings = @by_date.get_or_insert(time.date(moment), Map())
  readings.get_or_insert(sensor, []).push(Sample { at: offset_of(moment), temperature })
  @size += 1
}

fn is_sensor_name(name: Str) -> Bool {
  not name.is_empty() and not name.chars.any(c => c.is_unsafe_to_print())
}

fn offset_of(moment: Moment) -> Offset {
  // Together with its date, this gives the moment back. `time.parse` keeps to these years.
  claim if time.min_millis <= moment.ms() <= time.max_millis {
    time.date(moment).start_of_day().micros() + result == moment.micros()
  }

  moment.micros().floor_mod(micros_per_day)
}

spec fn Batch.samples_of(self, date: time.Date, sensor: Str) -> [Sample] {
  readings = @by_date.get(date) else return []
  if readings.get(sensor) is some(samples) { samples } else { [] }
}
