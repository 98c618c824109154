import ./period { all_days }
import ./summary { Temperature }

fn date(text: Str) -> time.Date { time.Date.parse(text) else panic("it's a date") }

const weekly = Rule { rise: 2, days: 7, min_readings: 1, chosen: all_days }

fn sensor_day(on: Str, readings: [Temperature]) -> SensorDay {
  var totals = Summary.of_one(readings[0])
  for reading in readings[1..] { totals = totals.merged(Summary.of_one(reading)) }
  SensorDay { date: date(on), totals }
}

// Gives one sensor's days to a rule, and describes those that are reported.
fn reported(rule: Rule, days: [SensorDay]) -> List<Text> {
  var trends = Trends.new(rule), rows = List<Text>()
  for day in days {
    rise = trends.add("a", day) else continue
    rows.push("{day.date} is {rise.degrees()} above {rise.base.date()}")
  }

  rows
}

test "a rise is only reported if it's more than the limit" {
  base = sensor_day("2026-03-01", [10])
  expect reported(weekly, [base, sensor_day("2026-03-02", [12])]) == []
  expect reported(weekly, [base, sensor_day("2026-03-02", [12.0001])])
    == ["2026-03-02 is 2.0001 above 2026-03-01"]
}

test "the base is the day with the lowest mean, and the latest on a tie" {
  days = [
    sensor_day("2026-03-01", [10]),
    sensor_day("2026-03-02", [9, 11]),
    sensor_day("2026-03-03", [0, 22]),
    sensor_day("2026-03-04", [13]),
  ]
  expect reported(weekly, days) == ["2026-03-04 is 3.0000 above 2026-03-02"]
}

test "means are rounded before they're compared" {
  // The exact means are 0, 0.00005 and 0.00015.
  days = [
    sensor_day("2026-03-01", [0]),
    sensor_day("2026-03-02", [0, 0.0001]),
    sensor_day("2026-03-03", [0.0001, 0.0002]),
  ]
  expect reported(Rule { ..weekly, rise: 0 }, days) == ["2026-03-03 is 0.0002 above 2026-03-02"]
}

test "the days before are calendar days, whether or not they have readings" {
  (days, base, last_within, first_beyond) = each(
    (1, "2026-12-31", "2027-01-01", "2027-01-02"),
    (7, "2028-02-25", "2028-03-03", "2028-03-04"),
    (365, "2027-06-01", "2028-05-31", "2028-06-01"),
  )
  sent = [sensor_day(base, [10]), sensor_day(last_within, [20]), sensor_day(first_beyond, [20])]
  expect reported(Rule { ..weekly, days }, sent) == ["{last_within} is 10.0000 above {base}"]
}

test "a day with too few readings is neither a base nor compared" {
  days = [
    sensor_day("2026-03-01", [10, 10]),
    sensor_day("2026-03-02", [0]),
    sensor_day("2026-03-03", [30]),
    sensor_day("2026-03-04", [13, 13]),
  ]
  expect reported(Rule { ..weekly, min_readings: 2 }, days)
    == ["2026-03-04 is 3.0000 above 2026-03-01"]
}

test "a day before the chosen ones is only a base" {
  rule = Rule { ..weekly, chosen: Period { from: date("2026-03-03"), to: none } }
  days = [
    sensor_day("2026-03-01", [0]),
    sensor_day("2026-03-02", [5]),
    sensor_day("2026-03-03", [5]),
  ]
  expect reported(rule, days) == ["2026-03-03 is 5.0000 above 2026-03-01"]
}

test "a rise can span every temperature" {
  days = [sensor_day("9999-12-30", [-273.15]), sensor_day("9999-12-31", [9999.9999])]
  expect reported(Rule { ..weekly, rise: 9999.9999 }, days)
    == ["9999-12-31 is 10273.1499 above 9999-12-30"]
}

test "a sensor is only compared with itself" {
  var trends = Trends.new(weekly)
  expect trends.add("a", sensor_day("2026-03-01", [0])) is none
  expect trends.add("b", sensor_day("2026-03-02", [30])) is none
}

test "the range starts --days before --from, or is open" {
  to = date("2026-03-09")
  (from, start) =
    each(("2026-03-04", "2026-02-25"), ("0000-01-08", "0000-01-01"), ("0000-01-07", ""), ("", ""))
  rule = Rule { ..weekly, chosen: Period { from: time.Date.parse(from), to } }
  expect rule.range() == Period { from: time.Date.parse(start), to }
}
