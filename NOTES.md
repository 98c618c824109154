# Notes

## Open questions
None.

## Rules that must always hold
1. A reading that was acknowledged is never lost, and no reading counts twice, whenever the program
   is killed and however often a batch is sent or a rollup is run.
2. A day's count, sum, minimum and maximum depend only on the readings counted. So do an hour's
   while it's kept, and `warming`'s answer. No rollup changes them, nor does the order in which the
   readings came.
3. A late reading joins the hour and the day when it was taken.
4. A day that had a hot spot is always reported as having one, and no other day is. `hot-spots`
   never gives an all-clear for a period with no readings, or for a folder with none.
5. A file that's damaged or can't be read is reported. It's never read as other temperatures, never
   written over, and never keeps a query or a rollup from the other days. Nor does one that can't
   be saved.
6. A rollup never folds the clock's own day or a later one, whatever options it's given.
7. An `add` never acknowledges empty input.
8. An `add` with `--fault` leaves every day just as the same batch would without its skipped lines,
   and no other line is ever skipped.
9. `--zone` only affects a time that has no zone of its own. One that it accepts gives the same
   answer and the same store as that instant written in UTC would.
10. `warming` reports a sensor's day just when it's usable and its mean is more than `--rise` above
    that of one of its usable days in the `--days` before.
11. A sensor with a reading in `warming`'s range is always either compared or named as not compared,
    unless all its days there were named as damaged or unreadable.
12. A command reads and writes one store only, even if its path is pointed at another as it runs.

## Other rules that a user would notice
### Input
- A sensor's name is any text without control characters or direction marks.
- A time is kept to the microsecond. One in the future is accepted, but it has to be in the years 0
  to 9999 in UTC. A leap second counts as the second after it, and has to be at the end of June or
  December in UTC, as 17:59:60 is in Chicago in winter.
- A temperature is from -273.15 to 9999.9999, with at most four decimals. Anything else is never
  rounded, and refuses its batch unless it's a `--fault` code.
- Spaces around a cell and `sensor,time,temperature` lines are ignored wherever they are, so exports
  can be joined.
- Blank input is called empty, and not cut off, even if it doesn't end with a newline.

### `add`
- An `add` that's stopped may have stored some of its days and not others. So may one that fails at
  a day whose file is a link, even a broken one. Neither has acknowledged any.
- An `add` that touches a damaged or unreadable day adds nothing. Moving that file away starts the
  day again.
- A `--fault` code is taken as it's typed, so one with a space at either end matches nothing. It may
  begin with a dash. A blank line or a header is never counted as skipped.
- Sensors with skipped lines are named in order of name, just before the acknowledgment. A batch
  that's refused names none.
- A `--zone` name has to match in case. Old IANA names, such as `US/Central`, are known too. If
  `--zone` is given twice, the last one is used.

### `rollup`
- A late reading for a day that has no file yet stays raw until the next rollup.
- A longer retention, or a clock that goes back, doesn't unfold a day.
- A rollup needs room for a day's new file, so it can't free space on a disk that's already full.

### Queries
- An unknown sensor has an empty history, but a query or a rollup of a missing folder fails.
- A reading that equals `--above` isn't a hot spot.
- `mean` is rounded to four decimals, with a tie going to the even digit.
- `--rise` is read as a temperature is, so zeros after the fourth decimal are allowed. A
  `--min-readings` that doesn't fit in 64 bits is a wrong command line.
- `warming` names the sensors that weren't compared before it prints its rows, and the days that it
  left out after them. It names both even when there's nothing to compare.
- `warming` uses no sensor's part of a damaged day, not even to name that sensor as not compared.
