// A set of times of day, in a form that takes a few bytes if a logger keeps to a schedule, and
// about two bytes a reading if it's a few seconds off each time.
import ./buckets { Offset }

// A positive step is the gap to the next time, in `unit`s. A step of -n repeats that gap n times.
pub data PackedTimes { first: Offset, unit: Offset, steps: List<Int> }

pub fn pack(times: [Offset]) -> PackedTimes {
  require not times.is_empty(), every i in 1..times.size { times[i - 1] < times[i] }
  claim result.spells(times)

  var unit = 0
  for done, time in times {
    // The unit divides every time's distance from the first, so no gap is rounded below.
    invariant every i in 0..done { divides(unit, times[i] - times[0]) }

    spec before = unit
    unit = unit.gcd(time - times[0])
    prove every i in 0..done { divides(unit, times[i] - times[0]) } by {
      divides_in_turn(unit, before, times[i] - times[0])
    }
  }

  var steps = List<Int>(), last_gap = 0
  for i in 1..times.size {
    invariant gaps_of(steps).size == i - 1
    invariant last_gap == (gaps_of(steps).last() else 0)
    invariant every j in 0..i - 1 { gaps_of(steps)[j] * unit == times[j + 1] - times[j] }

    gap = (times[i] - times[i - 1]) / unit
    proof divides_difference(unit, times[i] - times[0], times[i - 1] - times[0])
    if gap != last_gap {
      steps.push(gap)
    } else if steps[steps.size - 1] < 0 {
      steps[steps.size - 1] -= 1
    } else {
      steps.push(-1)
    }

    last_gap = gap
  }

  PackedTimes { first: times[0], unit, steps }
}

// Returns the times in order, or none if the steps stand still or leave the day.
pub fn PackedTimes.unpack(self) -> List<Offset>? {
  claim every packed: [Offset] {
    if @spells(packed) { result == packed }
  }

  var times: List<Offset> = [@first], at: Offset = @first, gap: Offset = 0
  for done, step in @steps {
    invariant times.size == gaps_of(@steps[..done]).size + 1
    invariant at == times[times.size - 1]
    invariant gap == (gaps_of(@steps[..done]).last() else 0) * @unit
    invariant every packed: [Offset] {
      if @spells(packed) { times.is_prefix_of(packed) }
    }

    // This step stands for one gap or several, all alike, which are the next of the whole list's.
    spec start = times.size
    spec each_gap = if step >= 0 { step } else { gaps_of(@steps[..done]).last() else 0 }
    proof gaps_of_prefix(@steps, done + 1)
    prove every j in start - 1..start - 1 + max(-step, 1) { gaps_of(@steps)[j] == each_gap }
    if step >= 0 { gap = try Offset.of(try step.checked_mul(@unit)) }
    if gap == 0 { return none }
    for left in min(step, -1)..0 {
      invariant times.size == start + left - min(step, -1)
      invariant at == times[times.size - 1]

      prove gaps_of(@steps)[times.size - 1] * @unit == gap
      at = try Offset.of(at + gap)
      times.push(at)
    }
  }

  times
}

// Whether this stands for just these times, which are in order and have no repeats.
pub spec fn PackedTimes.spells(self, times: [Offset]) -> Bool {
  gaps = gaps_of(@steps)
  times.size == gaps.size + 1 and times[0] == @first and every i in 0..gaps.size {
    times[i] < times[i + 1] and gaps[i] * @unit == times[i + 1] - times[i]
  }
}

pub proof fn has_no_repeats(packed: PackedTimes, times: [Offset]) {
  require packed.spells(times)
  claim every j in 0..times.size {
    every i in 0..j { times[i] < times[j] }
  }
}

// The gap between each time and the next, in units.
spec fn gaps_of(steps: [Int]) -> [Int] {
  step = steps.last() else return []
  before = gaps_of(steps[..steps.size - 1])
  before + if step >= 0 { [step] } else { repeated(before.last() else 0, -step) }
}

spec fn repeated(gap: Int, count: Int) -> [Int] {
  claim result.size == max(count, 0) and every each in result { each == gap }

  if count <= 0 { [] } else { repeated(gap, count - 1) + [gap] }
}

spec fn divides(unit: Int, n: Int) -> Bool {
  if unit == 0 { n == 0 } else { n % unit == 0 }
}

proof fn divides_in_turn(a: Int, b: Int, c: Int) {
  require a >= 0, b >= 0, divides(a, b), divides(b, c)
  claim divides(a, c)
}

proof fn divides_difference(unit: Int, a: Int, b: Int) {
  require unit >= 0, a > b, divides(unit, a), divides(unit, b)
  claim unit > 0 and (a - b) / unit * unit == a - b
}

proof fn gaps_of_prefix(steps: [Int], size: Int) {
  require 0 <= size <= steps.size
  claim gaps_of(steps[..size]).is_prefix_of(gaps_of(steps))

  if size < steps.size { gaps_of_prefix(steps[..steps.size - 1], size) }
}
