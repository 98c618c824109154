// Compares the whole tool with a model that never discards a reading, and works out each answer
// from all of them. It's written from README.md, and calls none of the tool's code but main.
import server/scenarios { run_command }
import ./main as tool

// The values are few, so that readings often share a day, an hour or a time.
type Sensor = a | b
type DayOfMonth = Int where 1 <= it <= 3
type Hour = Int where 0 <= it <= 1
type Minute = Int where 0 <= it <= 2
type Whole = Int where -2 <= it <= 3
type Kept = Int where 0 <= it <= 2
type Span = reading | hour | day

data Reading { sensor: Sensor, day: DayOfMonth, hour: Hour, minute: Minute, degrees: Whole }

type Step =
  | add(Reading)
  | add_two(Reading, Reading)
  | send_all_again
  | rollup(raw_days: Kept, more_hourly_days: Kept)
  | history(Sensor, Span)
  | hot_spots(Whole, Span)

type Model { readings: List<Reading> = [], spans: [Span; 4] = [:reading; 4] }

fn coarser(first: Span, second: Span) -> Span {
  if Int(first) > Int(second) { first } else { second }
}

fn Reading.start(self, span: Span) -> Text {
  hour = if span == :day { 0 } else { @hour }
  minute = if span == :reading { @minute } else { 0 }
  "2027-01-0{@day}T0{hour}:0{minute}:00Z"
}

fn Model.readings_with(self, reading: Reading, span: Span) -> List<Reading> {
  @readings.filter(
    other => other.sensor == reading.sensor and other.start(span) == reading.start(span)
  )
}

// Returns what the tool prints, which is nothing if it refuses the batch.
fn Model.add(edit self, sent: [Reading]) -> Text {
  before = copy @readings
  for reading in sent {
    if @readings_with(reading, :reading).is_empty() { @readings.push(reading) }
    near = @readings_with(reading, @spans[reading.day])
    if near.all(other => other.degrees < reading.degrees)
        or near.all(other => other.degrees > reading.degrees) {
      @readings = before
      return ""
    }
  }

  added = @readings.size - before.size
  "added {added} reading{if added == 1 { "" } else { "s" }}, {sent.size - added} already stored\n"
}

fn Model.table(self, by: Span, is_wanted: fn(Reading) -> Bool) -> Text {
  var rows = List<Text>()
  for reading in @readings.sorted_by(each => (each.day, Int(each.sensor), each.hour, each.minute)) {
    if not is_wanted(reading) { continue }
    span = coarser(by, @spans[reading.day])
    values = @readings_with(reading, span).map(each => each.degrees).sorted()
    mean = (F64(values.sum()) / F64(values.size)).to_fixed(4).without_trailing_zeros()
    totals = "{values.size},{values.sum()},{values[0]},{values[values.size - 1]},{mean}"
    rows.push_unique("{reading.sensor.name},{span.name},{reading.start(span)},{totals}\n")
  }

  "sensor,span,start,count,sum,min,max,mean\n" + rows.join("")
}

fn check_add(edit model: Model, sent: [Reading]) {
  input = sent.map(each => "{each.sensor.name},{each.start(:reading)},{each.degrees}\n").join("")
  expected = model.add(sent)
  outcome = run_command("db add", input: input)
  expect outcome.stdout == expected and outcome.exit_code == if expected == "" { 1 } else { 0 }
}

fn check_step(edit model: Model, step: Step) {
  match step {
    :add(reading) => check_add(edit model, [reading])
    :add_two(first, second) => check_add(edit model, [first, second])
    :send_all_again => check_add(edit model, model.readings.reversed())
    :rollup(raw_days, more) => {
      limits = "--raw-days {raw_days} --hourly-days {raw_days + more}"
      expect run_command("db rollup --today 2027-01-04 {limits}").exit_code == 0
      for reading in model.readings {
        age = 4 - reading.day
        due: Span = if age > raw_days + more {
          :day
        } else if age > raw_days {
          :hour
        } else {
          :reading
        }

        model.spans[reading.day] = coarser(model.spans[reading.day], due)
      }
    }
    :history(sensor, by) => {
      printed = run_command("db history {sensor.name} --by {by.name}").stdout
      expect printed == model.table(by, reading => reading.sensor == sensor)
    }
    :hot_spots(limit, by) => {
      printed = run_command("db hot-spots --above {limit} --by {by.name}").stdout
      expect printed == model.table(by, reading => reading.degrees > limit)
    }
  }
}

test "the tool agrees with a model that keeps every reading" (steps: [Step]) with scenarios {
  scenarios.run(tool.main, autostart: false, () => {
    var model = Model {}
    check_add(edit model, [])
    for step in steps { check_step(edit model, step) }
    for sensor in Sensor.all { check_step(edit model, :history(sensor, :reading)) }
  })
}
