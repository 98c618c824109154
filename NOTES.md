# Notes

## Open questions
- **What makes two readings the same one?** The spec doesn't say, but a sender whose `add` was
  killed can't know what was stored, and has to send it again. So a sensor has one reading at each
  instant, and a repeat isn't counted. To know a repeat after a rollup, the store discards the
  folded temperatures but keeps the times at which they were taken. Is that enough discarding?
- **What if a repeat has another temperature?** It's refused, since storing it would count one
  instant twice, and ignoring it could lose a maximum. After a rollup that can only be seen if the
  temperature is outside its summary's range. One inside the range is taken for a repeat.
- **Whose day is a day?** Hours and days are in UTC. A manager far from Greenwich may want local
  days, which can't be worked out from days that are already folded.

## Rules that must always hold
1. A reading that was acknowledged is never lost, whenever the program is killed.
2. No reading counts twice, even if it's sent again or a rollup is killed and run again.
3. A rollup never changes a day's count, sum, minimum or maximum, nor an hour's while it's kept.
4. A day that had a hot spot is always reported as having one, and no other day is.
5. A late reading joins the hour and the day when it was taken.
6. A damaged file is reported. It's never read as other temperatures, and never written over.
