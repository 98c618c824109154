fn buckets_of(tier: Tier, samples: [Sample]) -> Buckets {
  var buckets = Buckets.new(tier)
  for sample in samples { buckets.add(sample) }
  buckets
}

test "an hour runs from its first microsecond to its last" {
  raw = buckets_of(:reading, [
    Sample { at: 0, temperature: 10 },
    Sample { at: 3_599_999_999, temperature: 12 },
    Sample { at: 3_600_000_000, temperature: 40 },
  ])
  hours = raw.folded(:hour)
  expect hours.by_start.size == 2
  expect hours.by_start.get(0) == Summary { count: 2, sum: 22, min: 10, max: 12 }
  expect hours.by_start.get(3_600_000_000) == Summary { count: 1, sum: 40, min: 40, max: 40 }
  expect hours.folded(:day).by_start.values() == [Summary { count: 3, sum: 62, min: 10, max: 40 }]
  expect hours.folded(:reading) == hours
}

test "late samples end up where punctual ones would" (early: [Sample], late: [Sample], tier: Tier) {
  var buckets = buckets_of(:reading, early).folded(tier)
  for sample in late { buckets.add(sample) }
  expect buckets == buckets_of(:reading, late + early).folded(tier)
}
