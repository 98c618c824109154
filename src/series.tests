import ./summary { Summary }

test "a repeat isn't counted, in any tier" {
  var series = Series.new(:reading)
  first = Sample { at: 5, temperature: 20 }
  expect series.record(first)
  series.fold(each(Tier.all))
  expect series.first_conflict([first, first]) is none and not series.record(first)
  other = Sample { at: 5, temperature: each(19, 21) }
  expect series.first_conflict([other]) == other
  expect series.record(Sample { at: 6, temperature: 20 })
  expect series.buckets.folded(:day).by_start.get(0)
    == Summary { count: 2, sum: 40, min: 20, max: 20 }
}

test "once it's folded, another temperature within the range passes for a repeat" {
  var series = Series.new(:reading)
  _ = series.record(Sample { at: 5, temperature: 20 })
  _ = series.record(Sample { at: 6, temperature: 30 })
  other = Sample { at: 5, temperature: 25 }
  expect series.first_conflict([other]) == other
  series.fold(:hour)
  expect series.first_conflict([other]) is none and not series.record(other)
}
