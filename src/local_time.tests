import tzdata

fn zone_named(name: Str) -> Zone { tzdata.load(name) else panic("it's a zone") }

fn parse_in(name: Str, text: Str) -> Moment { parse(text, zone_named(name)) }

test "a local time is read by the offset that its place had then" {
  (name, text, offset) = each(
    ("UTC", "2026-07-15 08:00:00", "Z"),
    ("America/Chicago", "2026-01-15 08:00:00", "-06:00"),
    ("America/Chicago", "2026-07-15T08:00:00", "-05:00"),
    ("America/Chicago", "2006-03-20t08:00:00", "-06:00"),  // Summer time began in April then.
    ("America/Chicago", "2007-03-20 08:00:00", "-05:00"),
    ("America/Chicago", "2426-07-15 08:00:00", "-05:00"),
    ("Australia/Adelaide", "2026-01-16 00:30:00", "+10:30"),
    ("Australia/Adelaide", "2026-07-15 22:30:00", "+09:30"),
    ("Asia/Kathmandu", "2026-01-01 00:00:00", "+05:45"),
  )
  fraction = each("", ".5", ".000001", ".123456", ".9999999999")
  expect parse_in(name, text + fraction) == time.parse(text + fraction + offset)
}

test "an offset may have seconds, and a time before 1970 keeps its fraction" {
  expect parse_in("Africa/Monrovia", "1969-12-31 23:15:29.999999")
    == time.parse("1969-12-31T23:59:59.999999Z")
}

test "a time that the clocks showed twice or skipped is refused, and its neighbors aren't" {
  (name, first, length, refusal, before, after) = each(
    ("America/Chicago", "2026-11-01T01:00:00Z", 1h, Refusal.repeated, -5h, -6h),
    ("America/Chicago", "2026-03-08T02:00:00Z", 1h, Refusal.skipped, -6h, -5h),
    ("America/Chicago", "9999-11-07T01:00:00Z", 1h, Refusal.repeated, -5h, -6h),
    ("America/Havana", "2026-03-08T00:00:00Z", 1h, Refusal.skipped, -5h, -4h),
    ("Australia/Lord_Howe", "2026-04-05T01:30:00Z", 30m, Refusal.repeated, 11h, 630m),
    ("Pacific/Apia", "2011-12-30T00:00:00Z", 24h, Refusal.skipped, -10h, 14h),
  )
  start = time.parse(first) else panic("it's a time")
  end = start + length
  expect parse_in(name, written(start - 1us)) == start - 1us - before
  expect parse_in(name, written(end)) == end - after
  for shown in [start, start + length / 2, end - 1us] {
    expect refusal_of(name, written(shown)) == refusal
  }
}

fn refusal_of(name: Str, text: Str) -> Refusal? {
  _ = parse_in(name, text) catch refusal { return refusal }
  none
}

fn written(shown: Moment) -> Text { zone.format("%F %T.%f", shown) }

test "any other form of time is refused" {
  text = each(
    "",
    "2026-07-15",
    "2026-07-15 ",
    "2026-07-15 08",
    "2026-07-15 08:00",
    "2026-07-15 8:00:00",
    "2026-07-15  08:00:00",
    "2026-07-15 24:00:00",
    "2026-02-30 08:00:00",
    "2026-07-15 08:00:00.",
    "2026-07-15 08:00:00,5",
    "20260715T080000",
    "2026-W29-3T08:00:00",
    "2026-07-15 08:00:00 CDT",
    "2026-07-15 08:00:00Z",
    "2026-07-15 08:00:00-05:00",
    "2026-07-15 08:00é60",
    "2026-07-15 08:é:60",
  )
  expect parse_in("America/Chicago", text) fails :invalid
}

test "a local time has to be in the years 0 to 9999 in UTC" {
  expect parse_in("America/Chicago", "9999-12-31 17:59:59.999999")
    == time.parse("9999-12-31T23:59:59.999999Z")
  expect parse_in("America/Chicago", "9999-12-31 {each("17:59:60", "18:00:00")}") fails :invalid
  expect parse_in("Etc/GMT-9", "0000-01-01 09:00:00") == time.parse("0000-01-01T00:00:00Z")
  expect parse_in("Etc/GMT-9", "0000-01-01 08:59:59.999999") fails :invalid
}

test "a leap second is taken just where it would be with its offset written" {
  expect parse_in("America/Chicago", "2016-12-31 17:59:60.25")
    == time.parse("2016-12-31T17:59:60.25-06:00")
  expect parse_in("Australia/Adelaide", "2015-07-01 09:29:60") == time.parse("2015-07-01T00:00:00Z")
  expect parse_in("UTC", "2016-12-31 23:59:60") == time.parse("2017-01-01T00:00:00Z")
  expect parse_in("America/Chicago", "2016-12-31 23:59:60") fails :invalid
  expect parse_in("America/Chicago", "2016-12-30 17:59:60") fails :invalid
  expect parse_in("Africa/Monrovia", "1970-12-31 23:14:60") fails :invalid
}
