# Reviews

The bugs below are fixed, and the owner has settled the questions. README.md and NOTES.md say what
holds now.

## 2027-01-06, of 3aa67f3
A second look at the same code. The bug in the review below, which is still open, isn't limited to
`add`: a rollup loses readings too, and a query gives a false all-clear. There's also one small bug.

### Bug: a rollup writes over another store's day if its path is switched as it runs
    seq 200000 | sed 's/$/,2026-03-01T08:00:00Z,10/' | silo A add
    echo b,2026-03-01T08:00:00Z,48 | silo B add
    ln -s A data
    silo data rollup & sleep 0.1; ln -s B next; mv -T next data; wait
    silo B hot-spots --above 30

- **The right answer** has b's 48. It was acknowledged, and a rollup never changes a day's totals
  (SPEC.md, and rules 1, 3 and 4 in NOTES.md). The rollup could finish in A, or fail.
- **The program** said that it had folded 1 day, and exited with 0. Then `hot-spots` printed the
  header alone, in 6 runs of 6. B's day had A's readings in place of its own.

With 30 days of 200 sensors at ten-minute intervals, a rollup takes 0.15 s. A switch in that time
silently lost a whole day in 6 runs of 10 by a link, and in 2 of 10 by `mv data old; mv B data`.
README.md warns of this only for `add`.

### Bug: a query gives an all-clear that's true of neither store, after the same switch
    seq 200000 | sed 's/$/,2026-03-01T08:00:00Z,10/' | silo A add
    echo a,2026-03-02T08:00:00Z,48 | silo A add
    printf 'b,2026-03-01T08:00:00Z,48\nb,2026-03-02T08:00:00Z,10\n' | silo B add
    ln -s A data
    silo data hot-spots --above 30 & sleep 0.03; ln -s B next; mv -T next data; wait

- **The right answer** is A's hot spot or B's, since each store has one (rule 4), or else a failure.
- **The program** printed the header alone and exited with 0, in 3 runs of 3. Nothing stored is
  lost.

### Small bug: a store's path can't end in `/.`
    echo a,2026-03-01T08:00:00Z,48 | silo data add
    silo data/. hot-spots --above 30

- **The right answer** has the 48, since that's the same folder. `data/./` and `.` both work. A
  script gets such a path from `"$PWD/$dir"` when `dir` is `.`.
- **The program** exits with 3 and says `"(an invalid path, such as one with a name that's empty, .
  or .., or contains a slash)": the path or the operation is invalid`. So does every other command,
  though `add` first makes the folder. Nothing is lost.

### For the owner to decide
1. **An `add` that read nothing still acknowledges.** If `$code` is empty, `add --fault $code
   r.csv` takes the file's name for the code. With empty standard input, as under cron, it printed
   `added 0 readings, 0 already stored, 0 skipped` and exited with 0. A script that then deletes the
   export has lost it. Should empty input be refused, or warned of?
2. **`--fault -999,85` is taken as one code,** which matches neither. An 85 was stored with no
   warning, and is a hot spot for good. Sending it again with `--fault 85` says `1 skipped`, but the
   85 stays. Should a code with a comma be refused?

### Tried, with nothing found
- 2,980 runs of the built program, each with an error or a signal at one system call on a file, in
  `add`, `rollup`, `hot-spots` and `warming`. Each day was whole, no run claimed a false success,
  and running it again finished the job and left no stray file.
- 228,000 local times in 598 zones against Python's, around the clock changes of six years from
  1975 to 2400. All agreed in 581 zones. The other 17 are in Morocco, Western Sahara, Canada, Cuba
  and Baja California. Python had release 2025b, so those may be changes of rule in 2026f, which
  wasn't at hand to check.
- 10,000 generated exports that mix quotes, tabs, CRLF, byte-order marks, headers, fault codes and
  bad lines, checking the rows stored and the line named.
- Every Unicode character in a sensor's name. Beyond those in NOTES.md, only the line and paragraph
  separators and 128 private-use characters are refused. Names that look like options or commands.
- Other odd paths for the store, input from a pipe or a half-read file, and a day's file that's a
  link to an archive, present or missing.
- 3,000 damaged days, 100,000 warnings to a slow reader, and a limit of 16 open files.
- Input meant to be slow: times in reverse or a power of two apart, 2 million repeats, unclosed
  quotes, a 50 MB name, and `warming --days 365` on ten years of 500 sensors. None took over 8 s.

## 2027-01-06, of 73d98a6
One bug, which needs the store to be switched during an `add`.

### Bug: an `add` writes over another store's days if its path is switched as it runs
Here `data` is a link to the store in use, and is pointed at another while an `add` is saving:

    mkdir A && ln -s A data
    echo b,2026-12-31T08:00:00Z,48 | silo B add
    for n in $(seq 0 364); do echo "a,$(date -ud "2026-01-01 +$n days" +%F)T08:00:00Z,10"; done > year.csv
    silo data add year.csv &
    until [ -e A/2026-01-02.day ]; do :; done; ln -s B next; mv -T next data; wait
    silo B hot-spots --above 30

- **The right answer** has b's 48 on 2026-12-31. It was acknowledged, so it must still count, and
  its day must still be a hot spot (SPEC.md, and rules 1 and 4 in NOTES.md). The `add` could finish
  in A, or fail.
- **The program** printed `added 365 readings, 0 already stored` and exited with 0. Then `hot-spots`
  printed the header alone and exited with 0, and `history b` was empty. The 48 is gone, with no
  warning. The batch was also split, with its first few days in A and the rest in B.

It's the same with no link, as when a backup is put in place by `mv data old; mv B data`. The switch
has to come while the `add` is at work, which here is under a second. A folder that's replaced while
the `add` is still waiting for the lock is noticed, and the `add` exits with 3.

### For the owner to decide
Each was tried, and could hurt a user, though the documents allow it.
1. **A dead sensor ends in an all-clear.** One whose last reading was on 03-02 is named by the
   morning check for 03-09, but for 03-10 there's only the header, which README.md calls an
   all-clear. Without `--from`, it's never named. Should sensors that have gone silent be named?
2. **So does a period with no readings.** `hot-spots --above 5 --from 2026-04-01`, on a store that
   ends in March, prints the header and exits with 0. A logger that has stopped, or whose clock says
   2207, looks like cool grain. So does `history` of a mistyped name. Should they warn?
3. **The night when the clocks go back holds up a whole export,** each year. With `--zone
   America/Chicago`, a line at `2026-11-01 01:00:00` kept out a 48 at 00:50, even when that line had
   only a `--fault` code. The refusal is plain, and it's the open question in NOTES.md.
4. **`--zone EST` is accepted, and has no summer time.** A July export from New York is stored an
   hour late, for good. Sent with both `EST` and `America/New_York`, each reading counts twice. `CST`
   is refused. Should such short names be refused too?
5. **An older copy of a day's file isn't noticed.** After restoring one, as NOTES.md advises for
   damage, a later 48 was missing and `hot-spots` gave an all-clear. A missing day's file that's put
   back during an `add` of that day can be written over. Should the advice say to stop any `add`
   first, and to send that day's readings again afterwards?

The limits that the owner has already settled aren't listed again.

### Tried, with nothing found
- 32,000 generated adds, rollups and queries against a separate model in Python, with 12 zones,
  fault codes, quoted names, ties and the extreme temperatures.
- Four senders and a rollup at once, with 1,362 kills. All 66,532 readings counted once.
- A day's file cut at every length and with every bit flipped, and a folder, a pipe, a link or
  another day's copy in its place. A store behind a link or inside another, and piped into itself.
- The edges of clock changes, leap seconds, the years 0 and 9999, odd numbers, names and CSV, and
  full or closed standard streams.
- 10.5 million readings, 3 million in one sensor's day, 500,000 sensors, and ten years of days. No
  command took over 6 s or 660 MB.
