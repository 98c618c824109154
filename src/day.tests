import ./summary { Summary }

const new_year = time.Date { year: 2027, month: 1, day: 1 }

fn sample_day(tier: Tier) -> Day {
  var day = Day.new(new_year)
  _ = day.record("b", [Sample { at: 0, temperature: 20 }, Sample { at: 60, temperature: 35.5 }])
  _ = day.record("a", [Sample { at: 7_200_000_000, temperature: -4 }])
  if tier == :reading { day } else { day.folded(tier) }
}

test "a late reading joins its day, even from a sensor that's new to it" {
  var day = sample_day(:day)
  late = Sample { at: 30, temperature: 41 }
  expect day.record("b", [late, late]) == 1 and day.record("c", [late]) == 1
  expect day.sensors() == ["a", "b", "c"]
  expect day.buckets_of("b").by_start.values()
    == [Summary { count: 3, sum: 96.5, min: 20, max: 41 }]
  expect day.buckets_of("c").by_start.get(0) == Summary.of_one(41)
  expect day.record("b", [Sample { at: 30, temperature: 42 }]) fails Conflict { at: 30, .. }
}

test "a day has the same totals in every tier, in order of name" {
  totals = sample_day(each(Tier.all)).totals()
  expect totals.keys() == ["a", "b"]
  expect totals.values()
    == [Summary.of_one(-4), Summary { count: 2, sum: 55.5, min: 20, max: 35.5 }]
  expect Day.new(new_year).totals().is_empty()
}

// Its first sensor is sound, and its last is in the wrong tier.
pub fn partly_damaged_day() -> Day {
  var day = sample_day(:reading)
  day.by_sensor["b"] = sample_day(:hour).by_sensor["b"]
  day
}

// It says that it's folded into hours, but each of its series is raw.
pub fn mislabeled_day() -> Day { Day { ..sample_day(:reading), tier: :hour } }

test "a day with one damaged series has no totals" {
  expect partly_damaged_day().totals() fails Damaged { .. }
}

test "a day reads back, but only under its own date" {
  day = sample_day(each(Tier.all))
  expect decode(day.encode(), new_year) == day
  expect decode(day.encode(), new_year.with_day(2)) fails Damaged { .. }
}

test "a file that's cut short or has a bit flipped is refused" {
  file = sample_day(each(Tier.all)).encode()
  for at in 0..file.size {
    expect decode(file[..at], new_year) fails Damaged { .. }
    for bit in 0..8 {
      var changed = copy file
      changed[at] ^= u8(1 << bit)
      expect decode(changed, new_year) fails Damaged { .. }
    }
  }
}

test "damage that the checksum misses doesn't cause a panic" (tier: Tier, at: u8, byte: u8) {
  var file = sample_day(tier).encode()
  file.truncate(file.size - checksum_size)
  file[Int(at) % file.size] = byte
  day = decode(with_checksum(file), new_year) catch _ { return }
  for sensor in day.sensors() {
    _ = day.series_of(sensor) catch _ {}
  }
}
