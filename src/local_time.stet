// Finds the instant that a time with no zone stands for, on the clocks of a given place.
import time
import zone { LocalTime, Zone }

// `repeated` and `skipped` are for a time that the clocks showed twice, or jumped over. Guessing at
// one could merge two readings or misplace one, and a stored reading can't be corrected.
pub type Refusal = invalid | repeated | skipped

// Every field up to a time's fraction has a fixed width, so its seconds are always in one place.
const minute_end = "2016-12-31 23:59".size
const second_end = "2016-12-31 23:59:60".size

// Takes just what `time.parse` does, with the zone left off.
pub fn parse(text: Str, place: Zone) -> Moment {
  claim if succeeds { time.min_millis <= result.ms() <= time.max_millis }

  // A time that's accepted is the one instant at which the place's clocks showed it.
  claim if succeeds and not spells_second_60(text) {
    time.parse("{text}Z") is some(shown)
      and if is_mid_calendar(shown) {
        every moment: Moment { shows(place, moment, shown) == (moment == result) }
      }
  }

  // One that's well written is only refused if they showed it more than once, or never.
  claim if fails and not spells_second_60(text) and time.parse("{text}Z") is some(shown) {
    if is_mid_calendar(shown) { shows_twice(place, shown) or never_shows(place, shown) }
  }

  if text.slice(minute_end, second_end) == ":60" { return parse_leap_second(text, place) }
  instant_of(as_if_utc(text), place)
}

// A leap second is only valid at certain times in UTC, so it's found from the second before it.
fn parse_leap_second(text: Str, place: Zone) -> Moment {
  before = instant_of(as_if_utc("{text[..minute_end]}:59{text[second_end..]}"), place)
  in_utc = time.parse(zone.format("%FT%H:%M:60.%fZ", before))
  if in_utc != before + 1s { fail Refusal.invalid }
  before + 1s
}

fn as_if_utc(text: Str) -> Moment { time.parse("{text}Z") else fail Refusal.invalid }

// `shown` is what the place's clocks showed, read as if it were UTC.
fn instant_of(shown: Moment, place: Zone) -> Moment {
  claim if succeeds { time.min_millis <= result.ms() <= time.max_millis }
  claim if succeeds and is_mid_calendar(shown) {
    every moment: Moment { shows(place, moment, shown) == (moment == result) }
  }

  claim if fails and is_mid_calendar(shown) {
    shows_twice(place, shown) or never_shows(place, shown)
  }

  // A LocalTime stops at milliseconds, and readings may differ by less.
  wall = LocalTime { date: time.date(shown), time: time.time_of_day(shown) }
  rest = 1us * shown.micros().floor_mod(1000)
  moment = match place.to_moment(wall) {
    :unique(only) => only + rest
    :ambiguous(first, last) => {
      prove if is_mid_calendar(shown) {
        shows(place, first + rest, shown) and shows(place, last + rest, shown)
      }

      fail Refusal.repeated
    }
    :skipped(..) => fail Refusal.skipped
  }

  if not time.min_millis <= moment.ms() <= time.max_millis { fail Refusal.invalid }
  moment
}

// The claims leave out leap seconds. This counts the 16 bytes of YYYY-MM-DD hh:mm for itself, so
// that a slip in the code's constants can't change what they leave out.
spec fn spells_second_60(text: Str) -> Bool { text.slice(16, 16 + ":60".size) == ":60" }

spec fn shows_twice(place: Zone, shown: Moment) -> Bool {
  any first: Moment, last: Moment {
    first < last and shows(place, first, shown) and shows(place, last, shown)
  }
}

spec fn never_shows(place: Zone, shown: Moment) -> Bool {
  every moment: Moment { not shows(place, moment, shown) }
}

// It goes by the offset as the millisecond began. That's the offset all through it in any IANA
// zone, since their clocks only change on a whole second.
spec fn shows(place: Zone, moment: Moment, shown: Moment) -> Bool {
  offset = place.offset_at(moment - 1us * moment.micros().floor_mod(1000))
  moment.micros() + 1_000_000 * offset.seconds == shown.micros()
}

// The zone library's claims leave out the calendar's first and last years.
spec fn is_mid_calendar(shown: Moment) -> Bool { 0 < time.date(shown).year < 9999 }
