// Finds the days on which a sensor's mean has risen, by comparing it with the days before.
import time
import ./period { Period }
import ./summary { Degrees, Summary }

pub type Limit = Degrees where 0 <= it <= 9999.9999
pub type Window = Int where 1 <= it <= 365
pub type MinReadings = Int where it >= 1

// `chosen` has the days to compare.
pub data Rule { rise: Limit, days: Window, min_readings: MinReadings, chosen: Period }

// The days to read: those that are chosen, and those that may be their bases.
pub fn Rule.range(self) -> Period {
  claim every date: time.Date {
    result.has(date)
      == ((if @chosen.from is some(first) { first.day_number() - @days <= date.day_number() })
        and if @chosen.to is some(last) { date.day_number() <= last.day_number() })
  }

  // A start that's before the calendar's is as good as open.
  Period { from: @chosen.from?.plus_days(-@days), to: @chosen.to }
}

// One sensor's readings of one day.
pub data SensorDay { date: time.Date, totals: Summary }

// What's kept of a usable day. Its date is a number, since it's compared with each later day's.
pub data Base { day_number: time.DayNumber, mean: Degrees }

pub fn Base.date(self) -> time.Date { time.Date.from_day_number(@day_number) }

// A day that's reported.
pub data Rise { day: SensorDay, base: Base }

pub fn Rise.degrees(self) -> Degrees { @day.totals.mean() - @base.mean }

// What's kept of one sensor's days. `recent` has the usable ones that may still be a base.
type Trend { recent: List<Base> = [], was_compared: Bool = false }

fn Trend.add(edit self, rule: Rule, day: SensorDay) -> Rise? {
  claim every earlier: [SensorDay] {
    if (old self).holds(rule, earlier) and day.follows(earlier) {
      @holds(rule, earlier + [day]) and rule.is_answer(result, day, earlier)
    }
  }

  if day.totals.count < rule.min_readings { return none }
  today = day.date.day_number()
  @recent.retain(base => today - base.day_number <= rule.days)
  lowest: Base? = @recent.min_by(base => (base.mean, -base.day_number))
  @recent.push(Base { day_number: today, mean: day.totals.mean() })

  if not rule.chosen.has(day.date) { return none }
  rise = Rise { day, base: try lowest }
  @was_compared = true
  if rise.degrees() > rule.rise { rise } else { none }
}

// Follows every sensor through the days of a rule's range.
pub type Trends { pub readonly rule: Rule, by_sensor: Map<Text, Trend> }

pub fn Trends.new(rule: Rule) -> Trends {
  claim result.rule == rule and every sensor: Text { result.holds(sensor, []) }

  Trends { rule, by_sensor: Map() }
}

// Takes a sensor's next day, and returns its rise if that's to be reported.
pub fn Trends.add(edit self, sensor: Str, day: SensorDay) -> Rise? {
  claim @rule == old @rule
  claim every earlier: [SensorDay] {
    if (old self).holds(sensor, earlier) and day.follows(earlier) {
      @holds(sensor, earlier + [day]) and @rule.is_answer(result, day, earlier)
    }
  }

  claim every other: Text, days: [SensorDay] {
    if other != sensor and (old self).holds(other, days) { @holds(other, days) }
  }

  // Whatever order the days come in, a row never shows a fall, or a day that's half finished.
  claim if result is some(rise) {
    rise.degrees() > 0 and rise.day.totals.count >= @rule.min_readings
  }

  @by_sensor.get_or_insert(sensor, Trend {}).add(@rule, day)
}

// The sensors that had days but none compared, in order of name.
pub fn Trends.not_compared(self) -> List<Text> {
  claim every sensor: Text, days: [SensorDay] {
    if @holds(sensor, days) {
      result.has(sensor) == (days.size > 0 and not @rule.compares_any(days))
    }
  }

  claim every i in 1..result.size { result[i - 1] < result[i] }

  @by_sensor.keys().filter(sensor => not @by_sensor[sensor].was_compared).sorted()
}

pub fn Trends.has_compared_a_day(self) -> Bool {
  claim every sensor: Text, days: [SensorDay] {
    if @holds(sensor, days) and @rule.compares_any(days) { result }
  }

  claim if result {
    any sensor, _ in @by_sensor {
      every days: [SensorDay] {
        if @holds(sensor, days) { @rule.compares_any(days) }
      }
    }
  }

  @by_sensor.any((_, trend) => trend.was_compared)
}

// Whether this is what's due for a day: a rise just if its mean is far enough above that of any day
// that could be its base, and then from the lowest of those, which on a tie is the latest.
pub spec fn Rule.is_answer(self, answer: Rise?, day: SensorDay, earlier: [SensorDay]) -> Bool {
  has_risen = any other in earlier {
    @compares(day, other) and day.totals.mean().units - other.totals.mean().units > @rise.units
  }

  (answer is not none) == has_risen
    and if answer is some(rise) {
      rise.day == day
        and (any other in earlier { @compares(day, other) and rise.base == other.as_base() })
        and every other in earlier {
          if @compares(day, other) {
            rise.base.mean < other.totals.mean()
              or (rise.base.mean == other.totals.mean()
                and rise.base.day_number >= other.date.day_number())
          }
        }
    }
}

// Whether the day is chosen, both are usable, and the other is among the days before it.
spec fn Rule.compares(self, day: SensorDay, other: SensorDay) -> Bool {
  (if @chosen.from is some(first) { first <= day.date })
    and (if @chosen.to is some(last) { day.date <= last })
    and @can_use(day)
    and @can_use(other)
    and 1 <= day.date.day_number() - other.date.day_number() <= @days
}

spec fn Rule.can_use(self, day: SensorDay) -> Bool { day.totals.count >= @min_readings }

pub spec fn Rule.compares_any(self, days: [SensorDay]) -> Bool {
  any day in days {
    any other in days { @compares(day, other) }
  }
}

pub spec fn SensorDay.follows(self, earlier: [SensorDay]) -> Bool {
  every other in earlier { other.date.day_number() < @date.day_number() }
}

spec fn SensorDay.as_base(self) -> Base {
  Base { day_number: @date.day_number(), mean: @totals.mean() }
}

// Whether this is what's kept once the sensor has had just these days.
pub spec fn Trends.holds(self, sensor: Str, days: [SensorDay]) -> Bool {
  if @by_sensor.get(sensor) is some(trend) {
    days.size > 0 and trend.holds(@rule, days)
  } else {
    days.size == 0
  }
}

// A usable day is only forgotten once there's another that it's too early to be the base of.
spec fn Trend.holds(self, rule: Rule, days: [SensorDay]) -> Bool {
  @was_compared == rule.compares_any(days)
    and (every base in @recent {
      any day in days { rule.can_use(day) and base == day.as_base() }
    })
    and every day in days {
      if rule.can_use(day) {
        @recent.has(day.as_base())
          or any later in days { later.date.day_number() - day.date.day_number() > rule.days }
      }
    }
}
