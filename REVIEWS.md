# Reviews

## 2027-01-06, of 73d98a6
One bug, which needs the store to be switched during an `add`.

### Bug: an `add` writes over another store's days if its path is switched as it runs
Here `data` is a link to the store in use, and is pointed at another while an `add` is saving:

    mkdir A && ln -s A data
    echo b,2026-12-31T08:00:00Z,48 | silo B add
    for n in $(seq 0 364); do echo "a,$(date -ud "2026-01-01 +$n days" +%F)T08:00:00Z,10"; done > year.csv
    silo data add year.csv &
    until [ -e A/2026-01-02.day ]; do :; done; ln -s B next; mv -T next data; wait
    silo B hot-spots --above 30

- **The right answer** has b's 48 on 2026-12-31. It was acknowledged, so it must still count, and
  its day must still be a hot spot (SPEC.md, and rules 1 and 4 in NOTES.md). The `add` could finish
  in A, or fail.
- **The program** printed `added 365 readings, 0 already stored` and exited with 0. Then `hot-spots`
  printed the header alone and exited with 0, and `history b` was empty. The 48 is gone, with no
  warning. The batch was also split, with its first few days in A and the rest in B.

It's the same with no link, as when a backup is put in place by `mv data old; mv B data`. The switch
has to come while the `add` is at work, which here is under a second. A folder that's replaced while
the `add` is still waiting for the lock is noticed, and the `add` exits with 3.

### For the owner to decide
Each was tried, and could hurt a user, though the documents allow it.
1. **A dead sensor ends in an all-clear.** One whose last reading was on 03-02 is named by the
   morning check for 03-09, but for 03-10 there's only the header, which README.md calls an
   all-clear. Without `--from`, it's never named. Should sensors that have gone silent be named?
2. **So does a period with no readings.** `hot-spots --above 5 --from 2026-04-01`, on a store that
   ends in March, prints the header and exits with 0. A logger that has stopped, or whose clock says
   2207, looks like cool grain. So does `history` of a mistyped name. Should they warn?
3. **The night when the clocks go back holds up a whole export,** each year. With `--zone
   America/Chicago`, a line at `2026-11-01 01:00:00` kept out a 48 at 00:50, even when that line had
   only a `--fault` code. The refusal is plain, and it's the open question in NOTES.md.
4. **`--zone EST` is accepted, and has no summer time.** A July export from New York is stored an
   hour late, for good. Sent with both `EST` and `America/New_York`, each reading counts twice. `CST`
   is refused. Should such short names be refused too?
5. **An older copy of a day's file isn't noticed.** After restoring one, as NOTES.md advises for
   damage, a later 48 was missing and `hot-spots` gave an all-clear. A missing day's file that's put
   back during an `add` of that day can be written over. Should the advice say to stop any `add`
   first, and to send that day's readings again afterwards?

The limits that the owner has already settled aren't listed again.

### Tried, with nothing found
- 32,000 generated adds, rollups and queries against a separate model in Python, with 12 zones,
  fault codes, quoted names, ties and the extreme temperatures.
- Four senders and a rollup at once, with 1,362 kills. All 66,532 readings counted once.
- A day's file cut at every length and with every bit flipped, and a folder, a pipe, a link or
  another day's copy in its place. A store behind a link or inside another, and piped into itself.
- The edges of clock changes, leap seconds, the years 0 and 9999, odd numbers, names and CSV, and
  full or closed standard streams.
- 10.5 million readings, 3 million in one sensor's day, 500,000 sensors, and ten years of days. No
  command took over 6 s or 660 MB.
