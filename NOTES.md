# Notes

## Open questions
None.

## Rules that must always hold
1. A reading that was acknowledged is never lost, whenever the program is killed.
2. No reading counts twice, even if it's sent again or a rollup is killed and run again.
3. A rollup never changes a day's count, sum, minimum or maximum, nor an hour's while it's kept.
4. A day that had a hot spot is always reported as having one, and no other day is.
5. A late reading joins the hour and the day when it was taken.
6. A file that's damaged or can't be read is reported. It's never read as other temperatures, never
   written over, and never keeps a query or a rollup from the other days. Nor does one that can't
   be saved.
7. A rollup never folds the clock's own day or a later one, whatever options it's given.
8. `hot-spots` never gives an all-clear for a period with no readings, or for a folder with none.
9. An `add` with `--fault` leaves every day just as the same batch would without its skipped lines,
   and no other line is ever skipped.
10. `warming` reports a sensor's day just when it's usable and its mean is more than `--rise` above
    that of one of its usable days in the `--days` before.
11. `warming`'s answer depends only on the readings counted. No rollup changes it, nor the order in
    which they came.
12. A sensor with a reading in `warming`'s range is always either compared or named as not compared,
    unless all its days there were named as damaged or unreadable.
13. A batch whose times all have their own zone gives the same answer and the same store, with
    `--zone` or without.
14. A local time that's accepted leaves the store just as that instant written in UTC would.
15. A command reads and writes one store only, even if its path is pointed at another as it runs.
16. An `add` never acknowledges empty input.

## Other rules that a user would notice
- An `add` that's stopped may have stored some of its days and not others. It has acknowledged none.
- A temperature is from -273.15 to 9999.9999, with at most four decimals. Anything else is never
  rounded, and refuses its batch unless it's a `--fault` code.
- A `--fault` code is taken as it's typed, so one with a space at either end matches nothing. It may
  begin with a dash. A blank line or a header is never counted as skipped.
- Sensors with skipped lines are named in order of name, just before the acknowledgment. A batch
  that's refused names none.
- A time needs a zone, its own or `--zone`'s, and is kept to the microsecond. One in the future is
  accepted, but it has to be in the years 0 to 9999 in UTC. A leap second counts as the second after
  it, and has to be at the end of June or December in UTC, as 17:59:60 is in Chicago in winter.
- A `--zone` name has to match in case. Old IANA names, such as `US/Central`, are known too. If
  `--zone` is given twice, the last one is used.
- A local time that the clocks showed twice, or skipped, is a bad line even if it has a `--fault`
  code.
- A sensor's name is any text without control characters or direction marks.
- Spaces around a cell, blank lines, byte-order marks and `sensor,time,temperature` lines are
  ignored wherever they are, so exports can be joined.
- A late reading for a day that has no file yet stays raw until the next rollup.
- A longer retention, or a clock that goes back, doesn't unfold a day.
- A reading that equals `--above` isn't a hot spot.
- `mean` is rounded to four decimals, with a tie going to the even digit.
- `--rise` is read as a temperature is, so zeros after the fourth decimal are allowed. A
  `--min-readings` that doesn't fit in 64 bits is a wrong command line.
- `warming` names the sensors that weren't compared before it prints its rows, and the days that it
  left out after them. It names both even when there's nothing to compare.
- `warming` uses no sensor's part of a damaged day, not even to name that sensor as not compared.
- An unknown sensor has an empty history, but a query or a rollup of a missing folder fails.
- An `add` of only headers or skipped lines still makes the folder, which has "no readings" until it
  gets one.
- Blank input is called empty, and not cut off, even if it doesn't end with a newline.
- An `add` that touches a damaged or unreadable day adds nothing. Restore that file, or move it away
  to start the day again. Stop adds and rollups first, and send that day's readings again
  afterwards.
- An `add` that touches a day whose file is a link, even a broken one, may have saved other days by
  the time that it fails. It acknowledges none.
- A rollup needs room for a day's new file, so it can't free space on a disk that's already full.
