// Finds the days on which a sensor's mean has risen, by comparing it with the days before.
import time
import ./store { Period }
import ./summary { Degrees, Summary }

pub type Limit = Degrees where 0 <= it <= 9999.9999
pub type Window = Int where 1 <= it <= 365
pub type MinReadings = Int where it >= 1

// `chosen` has the days to compare.
pub data Rule { rise: Limit, days: Window, min_readings: MinReadings, chosen: Period }

// The days to read: those that are chosen, and those that may be their bases.
pub fn Rule.range(self) -> Period {
  // A start that's before the calendar's is as good as open.
  Period { from: @chosen.from?.plus_days(-@days), to: @chosen.to }
}

// One sensor's readings of one day.
pub data SensorDay { date: time.Date, totals: Summary }

// What's kept of a usable day. Its date is a number, since it's compared with each later day's.
pub data Base { day_number: time.DayNumber, mean: Degrees }

pub fn Base.date(self) -> time.Date { time.Date.from_day_number(@day_number) }

// A day that's reported.
pub data Rise { day: SensorDay, base: Base }

pub fn Rise.degrees(self) -> Degrees { @day.totals.mean() - @base.mean }

// What's kept of one sensor's days. `recent` has the usable ones that may still be a base.
type Trend { recent: List<Base> = [], was_compared: Bool = false }

// The days have to come in order.
fn Trend.add(edit self, rule: Rule, day: SensorDay) -> Rise? {
  if day.totals.count < rule.min_readings { return none }
  today = day.date.day_number()
  @recent.retain(base => today - base.day_number <= rule.days)
  lowest: Base? = @recent.min_by(base => (base.mean, -base.day_number))
  @recent.push(Base { day_number: today, mean: day.totals.mean() })

  if not rule.chosen.has(day.date) { return none }
  rise = Rise { day, base: try lowest }
  @was_compared = true
  if rise.degrees() > rule.rise { rise } else { none }
}

// Follows every sensor through the days of a rule's range.
pub type Trends { rule: Rule, by_sensor: Map<Text, Trend> }

pub fn Trends.new(rule: Rule) -> Trends { Trends { rule, by_sensor: Map() } }

// Takes a sensor's next day, and returns its rise if that's to be reported.
pub fn Trends.add(edit self, sensor: Str, day: SensorDay) -> Rise? {
  @by_sensor.get_or_insert(sensor, Trend {}).add(@rule, day)
}

// The sensors that had days but none compared, in order of name.
pub fn Trends.not_compared(self) -> List<Text> {
  @by_sensor.keys().filter(sensor => not @by_sensor[sensor].was_compared).sorted()
}

pub fn Trends.has_compared_a_day(self) -> Bool { @by_sensor.any((_, trend) => trend.was_compared) }
