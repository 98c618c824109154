test "any times read back" (first: Offset, others: [Offset]) {
  times = Set.of(others + [first]).keys().sorted()
  expect pack(times).unpack() == times
}

type Gap = Int where 1 <= it <= 3

test "times whose gaps repeat read back" (gaps: [Gap]) {
  var times: List<Offset> = [17]
  for gap in gaps { times.push(times[times.size - 1] + gap * 1_000_000) }
  expect pack(times).unpack() == times
}

test "a day on a schedule takes two steps" {
  times: List<Offset> = List.filled_by(1440, minute => minute * 60_000_000)
  expect pack(times) == PackedTimes { first: 0, unit: 60_000_000, steps: [1, -1438] }
}

test "steps that stand still or leave the day are refused" {
  step = each(0, -1, 24, Int.max_value(), Int.min_value())
  expect PackedTimes { first: 0, unit: 3_600_000_000, steps: [step] }.unpack() is none
  expect PackedTimes { first: 0, unit: 3_600_000_000, steps: [1, -23] }.unpack() is none
}
