// A store is a folder with a file for each day, such as 2027-01-06.day.
//
// All that's known of a reading is in its day's file, and a file is only ever replaced whole, by a
// rename. So a kill leaves each day as it was or as it should be, and there's nothing to recover.
import io
import time
import ./batch { Batch }
import ./buckets { Tier }
import ./day { Day }
import ./retention { Retention }

// Returns how many of the readings were new, once they're all safe from a kill or a power cut. If
// it's stopped, some days may have theirs and others not, and adding the batch again finishes it.
pub fn add(folder: Path, readings: Batch) -> Int {
  claim if succeeds {
    save.calls.size == readings.by_date.size and io.save never failed
  }

  claim before save(_, _) { Day.record never failed }

  io.make_folders(folder)
  _lock = io.lock("{folder}/")

  // Nothing is saved until every day has accepted its readings.
  var days = List<Day>(), added = 0
  for date, by_sensor in readings.by_date {
    var updated = load(folder, date) catch io.Error { reason: :missing, .. } { Day.new(date) }
    for sensor, samples in by_sensor { added += updated.record(sensor, samples) }
    days.push(updated)
  }

  // A day that got only repeats is saved too. The run that first added them may have been killed
  // before its rename was synced, and this run is about to acknowledge them.
  for updated in days { save(folder, updated) }
  added
}

// How many days a rollup has folded into each tier, and which it had to leave as they were.
pub data Folded { into_hours: Int = 0, into_days: Int = 0, damaged: List<time.Date> = [] }

pub fn roll_up(folder: Path, keep: Retention, today: time.Date) -> Folded {
  _lock = io.lock("{folder}/")
  var folded = Folded {}
  for date in stored_dates(folder) {
    tier = keep.tier_for(date, today)
    if tier == :reading { continue }
    changed = fold_day(folder, date, tier) catch day.Damaged(_) {
      folded.damaged.push(date)
      continue
    }

    if not changed { continue }
    if tier == :hour { folded.into_hours += 1 } else { folded.into_days += 1 }
  }

  // A day that was skipped may have been folded by a run that was killed before its last sync.
  io.sync(folder)
  folded
}

// Returns false if the day was already folded that far. One save both writes the summaries and
// discards what they replace.
fn fold_day(folder: Path, date: time.Date, tier: Tier) -> Bool {
  stored = load(folder, date)
  if not stored.tier.is_finer_than(tier) { return false }
  save(folder, stored.folded(tier))
  true
}

// Both ends are included, and one that's none is open.
pub data Period { from: time.Date?, to: time.Date? }

fn Period.has(self, date: time.Date) -> Bool { (@from else date) <= date <= (@to else date) }

// Visits the stored days of a period in order, one in memory at a time. Returns the damaged ones,
// which it passes over so that one bad file can't hide the hot spots of every other day.
pub fn each_day(folder: Path, period: Period, visit: fn(Day) fails day.Damaged) -> List<time.Date> {
  _lock = io.lock("{folder}/", shared: true)
  var damaged = List<time.Date>()
  for date in stored_dates(folder) {
    if not period.has(date) { continue }
    visit(load(folder, date)) catch day.Damaged(_) { damaged.push(date) }
  }

  damaged
}

// Other names are left alone, such as the temporary file of a save that was killed.
fn stored_dates(folder: Path) -> List<time.Date> {
  io.list_names(folder).filter_map(name => time.Date.parse(try name.strip_suffix(".day")))
}

fn load(folder: Path, date: time.Date) -> Day { day.decode(io.read(file_of(folder, date)), date) }

fn save(folder: Path, updated: Day) { io.save(file_of(folder, updated.date), updated.encode()) }

fn file_of(folder: Path, date: time.Date) -> Path { "{folder}/{file_name(date)}" }

pub fn file_name(date: time.Date) -> Text { "{date}.day" }
