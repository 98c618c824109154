import ./summary { Summary }

test "a repeat isn't counted, in any tier" {
  var series = Series.new(:reading)
  expect series.record(Sample { at: 5, temperature: 20 }) == :added
  series.fold(each(Tier.all))
  expect series.record(Sample { at: 5, temperature: 20 }) == :repeat
  expect series.record(Sample { at: 5, temperature: each(19, 21) }) == :conflict
  expect series.record(Sample { at: 6, temperature: 20 }) == :added
  expect series.buckets.folded(:day).by_start.get(0)
    == Summary { count: 2, sum: 40, min: 20, max: 20 }
}

test "once it's folded, another temperature within the range passes for a repeat" {
  var series = Series.new(:reading)
  _ = series.record(Sample { at: 5, temperature: 20 })
  _ = series.record(Sample { at: 6, temperature: 30 })
  expect series.record(Sample { at: 5, temperature: 25 }) == :conflict
  series.fold(:hour)
  expect series.record(Sample { at: 5, temperature: 25 }) == :repeat
}
