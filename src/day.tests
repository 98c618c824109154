import server/scenarios { CommandResult, move_clock, read_file_bytes, run_command, write_file }
import ./main as tool
import ./summary { Summary }

const new_year = time.Date { year: 2027, month: 1, day: 1 }

fn sample_day(tier: Tier) -> Day {
  var day = Day.new(new_year)
  _ = day.record("b", [Sample { at: 0, temperature: 20 }, Sample { at: 60, temperature: 35.5 }])
  _ = day.record("a", [Sample { at: 7_200_000_000, temperature: -4 }])
  if tier == :reading { day } else { day.folded(tier) }
}

test "a late reading joins its day, even from a sensor that's new to it" {
  var day = sample_day(:day)
  late = Sample { at: 30, temperature: 41 }
  expect day.record("b", [late, late]) == 1 and day.record("c", [late]) == 1
  expect day.sensors() == ["a", "b", "c"]
  expect day.buckets_of("b").by_start.values()
    == [Summary { count: 3, sum: 96.5, min: 20, max: 41 }]
  expect day.buckets_of("c").by_start.get(0) == Summary.of_one(41)
  expect day.record("b", [Sample { at: 30, temperature: 42 }]) fails Conflict { at: 30, .. }
}

test "a day has the same totals in every tier, in order of name" {
  totals = sample_day(each(Tier.all)).totals()
  expect totals.keys() == ["a", "b"]
  expect totals.values()
    == [Summary.of_one(-4), Summary { count: 2, sum: 55.5, min: 20, max: 35.5 }]
  expect Day.new(new_year).totals().is_empty()
}

// Its first sensor is sound, and its last is in the wrong tier.
fn partly_damaged_day() -> Day {
  var day = sample_day(:reading)
  day.by_sensor["b"] = sample_day(:hour).by_sensor["b"]
  day
}

test "a day with one damaged series has no totals" {
  expect partly_damaged_day().totals() fails Damaged { .. }
}

test "warming uses none of a day that's partly damaged" with scenarios {
  scenarios.run(tool.main, autostart: false, () => {
    input = "a,2026-12-31T00:00:00Z,-10\na,2027-01-02T00:00:00Z,40\n"
    expect run_command("db add", input: input).exit_code == 0
    write_file("db/2027-01-01.day", partly_damaged_day().encode())

    // Sensor a's part of that day would have been a row, 6 degrees above its base.
    expect run_command("db warming --rise 2") == CommandResult {
      exit_code: 3,
      stdout: "sensor,date,mean,max,base_date,base_mean,rise\na,2027-01-02,40,40,2026-12-31,-10,50\n",
      stderr: "silo: these files are damaged, and were left out: 2027-01-01.day\n",
    }
  })
}

test "a day reads back, but only under its own date" {
  day = sample_day(each(Tier.all))
  expect decode(day.encode(), new_year) == day
  expect decode(day.encode(), new_year.with_day(2)) fails Damaged { .. }
}

test "a file that's cut short or has a bit flipped is refused" {
  file = sample_day(each(Tier.all)).encode()
  for at in 0..file.size {
    expect decode(file[..at], new_year) fails Damaged { .. }
    for bit in 0..8 {
      var changed = copy file
      changed[at] ^= u8(1 << bit)
      expect decode(changed, new_year) fails Damaged { .. }
    }
  }
}

test "damage that the checksum misses doesn't cause a panic" (tier: Tier, at: u8, byte: u8) {
  var file = sample_day(tier).encode()
  file.truncate(file.size - checksum_size)
  file[Int(at) % file.size] = byte
  day = decode(with_checksum(file), new_year) catch _ { return }
  for sensor in day.sensors() {
    _ = day.series_of(sensor) catch _ {}
  }
}

test "a day that has a good checksum but doesn't unpack is damaged to every command"
    with scenarios {
  file = Day { ..sample_day(:reading), tier: :hour }.encode()
  scenarios.run(tool.main, autostart: false, () => {
    move_clock(24h * 365)  // This takes it past the rollup's --today.
    expect run_command("db add", input: "a,2027-01-02T00:00:00Z,40\n").exit_code == 0
    write_file("db/2027-01-01.day", file)
    stderr = "silo: these files are damaged, and were left out: 2027-01-01.day\n"
    expect run_command("db rollup --today 2028-01-01") == CommandResult {
      exit_code: 3,
      stdout: "folded 0 days into hourly summaries and 1 into daily ones\n",
      stderr,
    }

    stdout = "sensor,span,start,count,sum,min,max,mean\na,day,2027-01-02T00:00:00Z,1,40,40,40,40\n"
    for query in ["history a", "hot-spots --above 30"] {
      expect run_command("db {query}") == CommandResult { exit_code: 3, stdout, stderr }
    }

    expect run_command("db add", input: "a,2027-01-01T00:00:00Z,40\n") == CommandResult {
      exit_code: 3,
      stderr: "silo: nothing was added: 2027-01-01.day is damaged\n",
    }

    expect read_file_bytes("db/2027-01-01.day") == file
  })
}
