# silo

Stored grain heats up as it spoils, and the damage can spread through a silo before anything shows
from outside. So silos have hanging cables with temperature sensors at several depths. `silo` is a
command that keeps those sensors' readings in a folder, and tells a silo's manager on which days a
sensor ran hot or was warming. It can be killed at any moment without losing a reading that it has
acknowledged, or counting one twice.

## Getting started
Build the program with `stet release -o out/silo`. The examples on this page follow on from each
other, so run them in order, starting with no folder called `data`.

A *reading* is a line of CSV with a sensor's name, a time and a temperature in degrees Celsius. This
adds three readings to a *store* in the folder `data`:

    $ cat > readings.csv <<END
    sensor,time,temperature
    bin1/3m,2026-03-01T08:10:00Z,18.5
    bin1/3m,2026-03-01T08:40:00Z,31.25
    bin1/6m,2026-03-01T08:10:00Z,17
    END
    $ out/silo data add readings.csv
    added 3 readings, 0 already stored

A *rollup* keeps the store small. It folds readings that are over a week old into a summary for each
hour, and hours that are over 90 days old into a summary for each day. Then it discards what it
folded. This one counts back from the 20th of March. A reading that arrives late still joins the
hour when it was taken, as the sensor's history shows:

    $ out/silo data rollup --today 2026-03-20
    folded 1 day into hourly summaries and 0 into daily ones
    $ echo bin1/3m,2026-03-01T08:25:00Z,25.25 | out/silo data add
    added 1 reading, 0 already stored
    $ out/silo data history bin1/3m
    sensor,span,start,count,sum,min,max,mean
    bin1/3m,hour,2026-03-01T08:00:00Z,3,75,18.5,31.25,25

In each row, `span` says whether it covers one reading, an hour or a day, and `start` is when that
began, in UTC. `count` is how many readings it covers, and the other columns are the sum, the
lowest, the highest and the mean of their temperatures.

A *hot spot* is a sensor that ran above a temperature that you choose. Every summary keeps its
highest temperature, so a hot spot is still found after its day has been folded all the way:

    $ out/silo data rollup
    folded 0 days into hourly summaries and 1 into daily ones
    $ out/silo data hot-spots --above 30
    sensor,span,start,count,sum,min,max,mean
    bin1/3m,day,2026-03-01T00:00:00Z,3,75,18.5,31.25,25

## A morning check
Spoiling grain shows first as a steady rise, before it's hot. `warming` compares each sensor's mean
for a day with its *base*, which is that sensor's coolest day in the week before. This adds two more
days, and asks which sensors had risen by more than 2 degrees on the 7th of March:

    $ out/silo data add <<END
    bin1/6m,2026-03-04T08:10:00Z,18
    bin1/6m,2026-03-07T08:10:00Z,20.5
    bin1/6m,2026-03-07T20:10:00Z,21.5
    END
    added 3 readings, 0 already stored
    $ out/silo data warming --rise 2 --from 2026-03-07 --to 2026-03-07
    silo: bin1/3m was not compared: none of its chosen days is usable and has a base
    sensor,date,mean,max,base_date,base_mean,rise
    bin1/6m,2026-03-07,21,21.5,2026-03-01,17,4

The mean of bin1/6m has risen by 4 degrees, from 17 on the 1st to 21 on the 7th, when its highest
reading was 21.5. bin1/3m has no readings for the 7th, so it couldn't be checked. The exit code is 0
with or without rows, so it's only an all-clear if the header is all that you see.

Once your logger is feeding the store, check yesterday in this way each morning. Set the date with
`day=$(date -u -d yesterday +%F)`, and then run
`out/silo data warming --rise 2 --min-readings 130 --from $day --to $day`. That uses only the days
that had at least 130 of their 144 ten-minute readings. The store on this page has no readings for
yesterday, so there it says "nothing to compare".

## A logger's local times
If an export has the site's own times, with no zone, name the place:

    $ echo bin2/3m,2026-07-15 08:00:00,21 | out/silo data add --zone America/Chicago
    added 1 reading, 0 already stored
    $ out/silo data history bin2/3m
    sensor,span,start,count,sum,min,max,mean
    bin2/3m,reading,2026-07-15T13:00:00Z,1,21,21,21,21

When the clocks go back, they show an hour twice, and a time in that hour could be either of two
instants. So the export for that night is refused until you give that hour's lines their offsets, as
in `2026-11-01 01:30:00-05:00` for the first time round and `2026-11-01 01:30:00-06:00` for the
second. The other lines can stay as they are.

## Commands
A command is written as `silo STORE COMMAND`, where STORE is the store's folder. `add` creates it.

- **`add [FILE]`** stores CSV rows of sensor, RFC 3339 time and degrees Celsius, from FILE or
  standard input. Its `added` line is the acknowledgment. **If you don't get that line, send the
  readings again.** A sensor has one reading at each instant, and a repeat isn't counted, even after
  a rollup. Nothing is added if a line is bad, the last line has no newline, or a reading
  contradicts another for the same sensor and time. Input with no reading, skipped line or header is
  refused as empty, and makes no folder. Blank lines and byte-order marks count as nothing.
- **`add --fault CODE`** skips each line that has CODE for its temperature, such as the -999, 85 or
  ERR that a logger writes for a dead sensor. Repeat it for several codes. They're compared as text,
  without the cell's quotes and the spaces around it, so 85 doesn't match 85.0, and `''` matches an
  empty cell. The rest of the line still has to be good. It isn't a reading, so a real one can be
  added for its time. The acknowledgment then reads `added 2 readings, 0 already stored, 3 skipped`,
  and standard error has a line for each sensor that had lines skipped, with how many.
- **`add --zone NAME`** reads each time that has no zone as the local time in NAME, an IANA name
  such as `America/Chicago`, by the offset that the place had then. Such a time is written like any
  other, seconds included, with the zone left off. One that the clocks showed twice, or skipped, is
  a bad line, even if it has a fault code. A time with its own `Z` or offset keeps it, and a batch
  may have both kinds. The store doesn't remember the zone, and without `--zone` every time needs
  its own.
- **`rollup`** keeps raw readings for today and the 7 days before it (`--raw-days`), hours for the
  90 days before it (`--hourly-days`), and days forever. `--today` gives another day to count back
  from. Folding can't be undone, so one that's after the clock's date is refused.
- **`history SENSOR`** prints a sensor's rows, oldest first, in as much detail as is kept.
- **`hot-spots --above DEGREES`** prints each sensor's days that had a reading above DEGREES.
- **`warming --rise DEGREES`** prints each sensor's days whose mean is more than DEGREES above its
  base's, in order of date and then of sensor. Means are those of `history --by day`. A day is
  *usable* if it has at least `--min-readings` readings (1 by default). A usable day's *base* is the
  sensor's usable day with the lowest mean in the `--days` calendar days before it (7 by default,
  and at most 365), and the latest on a tie. A day without a base isn't compared.

Each query takes `--from DATE` and `--to DATE`, which are included. `history` and `hot-spots` also
take `--by reading`, `hour` or `day`. A day that's already folded further is shown as it's kept, and
`span` says which it is.

For `warming`, `--from` and `--to` choose the days to compare, and its *range* begins `--days`
earlier, to find their bases. Standard error names each sensor that has a reading in the range but
had no day compared. If no day of any sensor was compared, it prints no table, says "nothing to
compare" and exits with 3.

## When a command fails
The exit code is 1 if the input is refused, 2 for a wrong command line, and 3 if a file is damaged
or can't be read or written. A rollup or a query names each such day that it meets, and still does
the others. A rollup doesn't look at the days that stay raw, nor `warming` outside its range.

A query or a rollup of a folder with no day's file in it exits with 3, and says that the folder has
no readings, since it may be the wrong one or on a disk that isn't mounted. One day's file is
enough, even if it's damaged. For `hot-spots`, it has to be within `--from` and `--to`, so that a
stopped logger can't look like cool grain. If none is, it prints no table, says that there are no
readings in that period and exits with 3.

## Switching stores
The store's path may be a link. If it's pointed at another store as a command runs, or another
folder is moved into its place, the command keeps to the one that it opened and leaves the other
untouched. It usually finishes there, so an `add` may acknowledge readings that are only in the old
store. Otherwise it exits with 3, with no table or acknowledgment.

A day's file may be a link to a file within the store's folder. Queries read it, but an `add` or a
rollup can't save that day, and says so. A link that's broken or leads out of the folder is reported
as unreadable.

## Limits
### Readings
- A stored reading can't be corrected or withdrawn.
- A reading is known by its sensor and time. A rollup discards temperatures but keeps their times,
  to tell a repeat from a late reading.
- Once a reading is folded, another temperature for its time passes for a repeat if it's within the
  summary's range.
- Sensors' names are compared byte for byte, so case matters, and so does a no-break space or the
  way that an accent is encoded.
- A `--fault` code can't have a comma in it. `--fault -999,85` is a wrong command line, so write
  `--fault -999 --fault 85`.

### Clocks and time zones
- Hours and days are in UTC.
- A rollup trusts the clock. One that's set in the future folds days early, which can't be undone.
- `--zone` trusts that the logger kept the place's time, and readings added with the wrong zone
  can't be moved. For a logger that stays on winter time all year, name a fixed zone, such as
  `Etc/GMT+6` for six hours *behind* UTC.
- `--zone EST` and `--zone MST` have no summer time, so a summer export from New York or Denver
  would be stored an hour late. Name the place, as in `America/New_York`.
- The zones' rules are built in, from IANA's release 2026f. If a place changes its rules, rebuild
  with newer ones before adding its later times. One that was added by the old rules stays where it
  is, and would be a new reading if it were sent again by the new ones.

### Looking after a store
- A deleted day isn't noticed, so long as another is left.
- An older copy of a day's file isn't noticed either. Before you restore one, stop adds and rollups.
  Afterwards, send that day's readings again.
- `add` starts a new store wherever it's pointed, even on a disk that isn't mounted, or between the
  two steps of `mv data old; mv B data`. Queries then answer from that store's days alone.
- An `add` or a rollup waits until no query is running, for as long as queries keep overlapping.

### Sensors that have stopped
- `warming` doesn't name a sensor that has no reading in its range, so the morning check stops
  naming a dead one after a week. Nor does it name one that had any day compared, even if it has
  stopped since, so give `--from` to ask about the latest days.

## How it's stored
Each day is one checksummed file, such as `2026-03-01.day`, which is only ever replaced whole by a
synced rename. The rename that puts a day's summaries in place also discards what they replace, so
there's no journal and no recovery step. A command opens the folder once, and reads and saves every
file through that handle. Commands take turns by a lock on it, which queries share.

The times that a rollup keeps take a few bytes a day for a sensor that keeps to a schedule, and
about two bytes a reading if it's a few seconds off each time. A year of 200 punctual sensors at
ten-minute intervals (10.5 million readings) took 3 s and 670 MB of memory to add at once, 1 s to
roll up from 45 MB to 10 MB, and about half a second at most to query. Input with quotes or a
byte-order mark takes about 60% more time and memory, and local times take about 20% more time. An
`add` rewrites each day that it touches, so send readings in batches.

## Finding your way in the code
- src/command_line.stet declares the options, src/commands.stet carries out each command, and
  src/report.stet words what they print. src/main.stet joins those, and picks the exit code.
- src/batch.stet and src/local_time.stet read the input, and src/rises.stet finds the warming days.
- src/store.stet adds, rolls up and visits days. It loads and saves them through src/day_files.stet,
  in the folder that src/store_folder.stet opens and locks.
- src/day.stet holds one day, with a series of summaries and times for each sensor.
- A module's own tests are beside it. The tests of the whole tool are in src/tests, with a file for
  each subject, and the scripts in test/ try the built program.

## What's proved and what's tested
A rule that's *proved* has been shown by `stet prove` to hold for every input. One that's *tested*
has only been tried on the inputs that `stet test --scripts` gives it.

**Proved of a day,** for each of its sensors and whatever their readings are:
- Each hour's or day's summary has the exact count, sum, minimum and maximum of the readings taken
  in it. That stays true when the day is folded, and when a late reading joins it.
- A reading is counted just when its time is new, and the other sensors are left as they were. A new
  maximum for the day is never passed over as a repeat.
- A batch is refused if it has two temperatures for one time, or if its temperature for a stored
  time is outside the range that's kept for that time. A day only refuses readings when two for the
  same time really differ, so it's safe to send a counted one again.
- A day reads back from its file with the same summaries, raw temperatures and times. No file with
  another name is taken for that day's.
- A reading, an hour or a day is a hot spot just when it had a reading above the limit, however far
  it has been folded.

**Proved of `warming`,** so long as it's given each sensor's days in order:
- A sensor's count, sum, minimum and maximum for a day are those of its readings, whatever order
  they came in and however far they've been folded. Working out the mean from them is only tested.
- A chosen day is picked for a row just when it's usable and its mean is more than `--rise` above
  that of one of the sensor's usable days in the `--days` before. Its base is the lowest of those,
  and the latest on a tie.
- Of the sensors that it's given, it lists as not compared just those that had no day compared.
- It only prints a table, or succeeds, if a day was compared.
- Its range is from `--days` before `--from` up to `--to`, and it changes no file.

**Proved of a row,** once it has been split into its three cells:
- It's only skipped if its temperature is a `--fault` code, and such a row never adds a reading. Any
  other row, except a header, is either refused or filed under its sensor, UTC day and time of day.
- A valid time with its own zone is read as the same instant, with `--zone` or without. No other
  time is accepted without `--zone`.
- A local time that's accepted is read as the one instant at which the place's clocks showed it, by
  the zone's rules. Converting a well-written one only fails if they showed it more than once, or
  never. For leap seconds and the years 0 and 9999, both of these are only tested.

**Proved of the commands:**
- A command opens only the folder that it was given, and only once. It lists, reads and saves days
  only through that open folder, never by path.
- `add` acknowledges only after it has saved each of the batch's days, once, under that day's name.
  Each is the day that it read, with the batch's readings added as above. It only starts a day
  afresh if its file read as missing, which a broken link does too. It saves nothing if a reading
  contradicts another.
- `add` only acknowledges, or makes the folder, once it has accepted a reading, a skipped line or a
  header.
- `rollup` only saves the day that it has just read, with the same readings, folded as far as the
  retention settings say. Whatever its options, it never saves the clock's own day or a later one.
- Days are only saved in those two ways. No command removes a file, or writes one except by a synced
  save of the whole.
- A query or a rollup only prints its answer, or succeeds, if it has found a day's file in the
  folder that it was given. For `hot-spots`, that day is within `--from` and `--to`.

**Where the proofs stop.** They're about one run, and about files as this version writes them. They
don't say that a command succeeds, that a save is all or nothing, or that runs take turns. So
surviving a kill is tested and not proved. Nor do they say that a day stays as it was read, if
another program ignores the lock and changes its file.

**The rest is only tested.**
- **Input.** Only tests show that it's split into rows with none left out, that temperatures are
  read correctly, and that a zone is found by its name. They also show that every local time gets as
  far as being converted, and that options reach the proved code.
- **Whole batches.** Only tests show that a bad line adds nothing, that `--fault` leaves the same
  files as the batch would without its skipped lines, and that `--zone` gives the same answer and
  files as the batch would in UTC.
- **Leaving nothing out.** Only tests show that a query visits every day and sensor that it should,
  in order, and so that `hot-spots` and `warming` report all that they should. They also show that a
  rollup gets to every day that's due.
- **Files.** Only tests cover locking, finding where a day's link leads, and stopping if the store
  was switched by then. They also show that a link isn't written over, that a command notices a
  damaged day and uses none of it, that a query or a rollup carries on past one, and that the first
  release's files still read the same.
- **Output.** Only tests cover what's printed, including the means and the numbers in the
  acknowledgment.

The tests try kills, power cuts and disk errors at the file operations of `add` and `rollup` on a
simulated disk. They run pairs of commands at once, and switch the store at each file operation of
each command. They compare the tool with a model that keeps every reading, over generated adds,
rollups, queries, kills and power cuts. A script also sends `kill -9` to the built program as it
works on 800,000 readings, and compares its totals and rises with awk's.

**Some things are checked as the program runs.** A file's checksum and date are checked each time
that it's read, and arithmetic is checked for overflow.
