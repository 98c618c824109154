# Notes

## Open questions
- **What makes two readings the same one?** The spec doesn't say, but a sender whose `add` was
  killed can't know what was stored, and has to send it again. So a sensor has one reading at each
  instant, and a repeat isn't counted. To know a repeat after a rollup, the store discards the
  folded temperatures but keeps the times at which they were taken. Is that enough discarding?
- **What if a repeat has another temperature?** It's refused, since storing it would count one
  instant twice, and ignoring it could lose a maximum. Within one batch that's always seen. Against
  a reading that's been folded, it's only seen if the temperature is outside the range that its
  summary had before the batch. One inside the range is taken for a repeat.
- **Whose day is a day?** Hours and days are in UTC. A manager far from Greenwich may want local
  days, which can't be worked out from days that are already folded.
- **Should an `add` go ahead of new queries?** It waits until none is running, so queries that keep
  overlapping hold it off for as long as they do. A second lock in the store would let it go first,
  but then one stalled query would hold up the other queries too.
- **Should a missing file be noticed?** A deleted day has no hot spots and gives no warning.
  Noticing would take a list of the days that should be there.
- **What about a faulty sensor?** Its -999 refuses the whole batch, hot readings and all, and a
  false 85 is a hot spot for good. The alternatives are to skip and report bad lines, and a command
  that withdraws a raw reading.

## Rules that must always hold
1. A reading that was acknowledged is never lost, whenever the program is killed.
2. No reading counts twice, even if it's sent again or a rollup is killed and run again.
3. A rollup never changes a day's count, sum, minimum or maximum, nor an hour's while it's kept.
4. A day that had a hot spot is always reported as having one, and no other day is.
5. A late reading joins the hour and the day when it was taken.
6. A file that's damaged or can't be read is reported. It's never read as other temperatures, never
   written over, and never keeps a query or a rollup from the other days. Nor does one that can't
   be saved.
7. A rollup never folds the clock's own day or a later one, whatever options it's given.
8. A folder with no days in it is never reported as having no hot spots.

## Other rules that a user would notice
- An `add` that's stopped may have stored some of its days and not others. It has acknowledged none.
- A temperature is from -273.15 to 9999.9999, with at most four decimals. Anything else, such as a
  dead sensor's -999, refuses its batch, and is never rounded or skipped.
- A time needs a zone, and is kept to the microsecond. One in the future is accepted, but it has to
  be in the years 0 to 9999 in UTC. A leap second counts as the second after it.
- A sensor's name is any text without control characters or direction marks. It's compared byte for
  byte, so case matters, and so does a no-break space or the way that an accent is encoded.
- Spaces around a cell, blank lines, byte-order marks and `sensor,time,temperature` lines are
  ignored wherever they are, so exports can be joined.
- A stored reading can't be corrected or removed.
- A late reading for a day that has no file yet stays raw until the next rollup.
- A longer retention, or a clock that goes back, doesn't unfold a day.
- A reading that equals `--above` isn't a hot spot.
- `mean` is rounded to four decimals, with a tie going to the even digit.
- An unknown sensor has an empty history, but a query or a rollup of a missing folder fails.
- An `add` that touches a damaged or unreadable day adds nothing. Restore that file, or move it away
  to start the day again.
- A rollup needs room for a day's new file, so it can't free space on a disk that's already full.
