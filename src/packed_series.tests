test "a series reads back in every tier" (first: Sample, others: [Sample], tier: Tier) {
  var original = Series.new(tier)
  for sample in others + [first] { _ = original.record(sample) }
  expect pack(original).unpack(tier) == original
}

test "values that don't fit the times or the tier are refused" {
  times = packed_times.pack([0, 1])
  expect PackedSeries { times, values: :raw([20]) }.unpack(:reading) is none
  expect PackedSeries { times, values: :raw([20, 21]) }.unpack(:hour) is none

  at_noon = PackedSummary { hour: 12, count: 2, sum: 41, min: 20, max: 21 }
  expect PackedSeries { times, values: :folded([at_noon]) }.unpack(each(:reading, :day)) is none
}
