// A set of times of day, in a form that takes a few bytes if a logger keeps to a schedule, and
// about two bytes a reading if it's a few seconds off each time.
import ./buckets { Offset }

// A positive step is the gap to the next time, in `unit`s. A step of -n repeats that gap n times.
pub data PackedTimes { first: Offset, unit: Offset, steps: List<Int> }

pub fn pack(times: [Offset]) -> PackedTimes {
  require not times.is_empty(), every i in 1..times.size { times[i - 1] < times[i] }

  var unit = 0
  for time in times { unit = unit.gcd(time - times[0]) }

  var steps = List<Int>(), last_gap = 0
  for i in 1..times.size {
    gap = (times[i] - times[i - 1]) / unit
    if gap != last_gap {
      steps.push(gap)
    } else if steps[steps.size - 1] < 0 {
      steps[steps.size - 1] -= 1
    } else {
      steps.push(-1)
    }

    last_gap = gap
  }

  PackedTimes { first: times[0], unit, steps }
}

// Returns the times in order, or none if the steps stand still or leave the day.
pub fn PackedTimes.unpack(self) -> List<Offset>? {
  var times: List<Offset> = [@first], at: Offset = @first, gap: Offset = 0
  for step in @steps {
    if step >= 0 { gap = try Offset.of(try step.checked_mul(@unit)) }
    if gap == 0 { return none }
    for _ in min(step, -1)..0 {
      at = try Offset.of(at + gap)
      times.push(at)
    }
  }

  times
}
