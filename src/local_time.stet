// Finds the instant that a time with no zone stands for, on the clocks of a given place.
import time
import zone { LocalTime, Zone }

// `repeated` and `skipped` are for a time that the clocks showed twice, or jumped over. Guessing at
// one could merge two readings or misplace one, and a stored reading can't be corrected.
pub type Refusal = invalid | repeated | skipped

// Takes just what `time.parse` does, with the zone left off.
pub fn parse(text: Str, place: Zone) -> Moment {
  if text.slice(16, 19) == ":60" { return parse_leap_second(text, place) }
  instant_of(as_if_utc(text), place)
}

// A leap second is only valid at certain times in UTC, so it's found from the second before it.
fn parse_leap_second(text: Str, place: Zone) -> Moment {
  before = instant_of(as_if_utc("{text[..17]}59{text[19..]}"), place)
  in_utc = time.parse(zone.format("%FT%H:%M:60.%fZ", before))
  if in_utc != before + 1s { fail Refusal.invalid }
  before + 1s
}

fn as_if_utc(text: Str) -> Moment { time.parse("{text}Z") else fail Refusal.invalid }

// `shown` is what the place's clocks showed, read as if it were UTC.
fn instant_of(shown: Moment, place: Zone) -> Moment {
  wall = LocalTime { date: time.date(shown), time: time.time_of_day(shown) }
  whole_ms = match place.to_moment(wall) {
    :unique(only) => only
    :ambiguous(..) => fail Refusal.repeated
    :skipped(..) => fail Refusal.skipped
  }

  // A LocalTime stops at milliseconds, and readings may differ by less.
  moment = whole_ms + 1us * shown.micros().floor_mod(1000)
  if not time.min_millis <= moment.ms() <= time.max_millis { fail Refusal.invalid }
  moment
}
