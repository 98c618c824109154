// What the commands print.
import time
import ./buckets { Offset }

// RFC 3339 in UTC, with a fraction only if the time has one.
pub fn timestamp(date: time.Date, at: Offset) -> Text {
  "{time.Timestamp.of(date.start_of_day() + 1us * at)}"
}

pub fn acknowledgment(added: Int, sent: Int) -> Text {
  "added {added.with_noun("reading", "readings")}, {sent - added} already stored\n"
}
