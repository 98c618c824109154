// The three jobs that a store does: adding readings, rolling them up, and visiting its days for a
// query. Each opens the folder once, and keeps it locked until it's done.
import io
import time
import ./batch { Batch }
import ./day { Day }
import ./day_files { load, load_or_start, save, stored_dates }
import ./period { Period }
import ./retention { Retention }
import ./store_folder { StoreFolder, Switched }

// The days that a rollup or a query passed over, so that one bad file can't hide the hot spots of
// every other day, or keep them from being folded.
pub data LeftOut {
  damaged: List<time.Date> = [],
  unreadable: List<io.Error> = [],
  unsaved: List<io.Error> = [],
}

pub fn LeftOut.is_empty(self) -> Bool {
  @damaged.is_empty() and @unreadable.is_empty() and @unsaved.is_empty()
}

// Runs `work`, which reads a day, and notes the day if it's damaged or can't be read. A sensor's
// readings are only unpacked when they're used, so `work` has to cover that as well as the load.
fn LeftOut.attempt(edit self, work: fn() fails day.Damaged | io.Error | Switched) {
  work() catch failure {
    match failure {
      day.Damaged(damaged) => @damaged.push(damaged.date)
      io.Error(error) => @unreadable.push(error)
      Switched(switched) => fail switched
    }
  }
}

// How many days a rollup has folded into each tier, and which it couldn't fold.
pub data Folded { into_hours: Int = 0, into_days: Int = 0, left_out: LeftOut = LeftOut {} }

// The store has days, but none in the period, so its logger may have stopped.
pub data NoDaysInPeriod {}

// What a query does with such a period. It refuses one if its answer would pass for an all-clear.
pub type EmptyPeriod = allow | refuse

// Returns how many of the readings were new, once they're all safe from a kill or a power cut. If
// it's stopped, some days may have theirs and others not, and adding the batch again finishes it.
pub fn add(path: Path, readings: Batch) -> Int {
  claim if succeeds {
    save.calls.size == readings.by_date.size and io.Folder.save never failed
  }

  // If a reading is refused, no day is saved, whether it comes before that reading's or after.
  claim before save(_, _) { Day.record never failed }
  claim before Day.record(_, _, _) { save never called }

  // Each of the batch's days is saved.
  claim if succeeds {
    every date, _ in readings.by_date {
      any save(_, saved) returned _ { saved.date == date }
    }
  }

  // All that's saved is one of the batch's days, as it was found and with its readings added.
  claim before save(_, saved) { is_found_day_with(readings, saved) }

  folder = StoreFolder.open_or_create(path)

  // Nothing is saved until every day has accepted its readings.
  var days = List<Day>(), added = 0
  for date, by_sensor in readings.by_date {
    invariant days.size + _rest.size() == readings.by_date.size
    invariant every updated in days { is_found_day_with(readings, updated) }
    invariant every other, _ in readings.by_date {
      _rest.has(other) or days.any(updated => updated.date == other)
    }

    var updated = load_or_start(folder, date)
    added += updated.record_all(by_sensor)
    days.push(updated)
  }

  // A day that got only repeats is saved too. The run that first added them may have been killed
  // before its rename was synced, and this run is about to acknowledge them.
  for done, updated in days {
    invariant save.calls.size == done
    invariant every i in 0..done {
      any save(_, saved) returned _ { saved.date == days[i].date }
    }

    save(folder, updated)
  }

  added
}

// Whether this is a day of the batch as it was found in the folder, with the batch's readings
// added.
spec fn is_found_day_with(readings: Batch, updated: Day) -> Bool {
  readings.by_date.get(updated.date) is some(sent) and any load_or_start(_, date) returned found {
    date == updated.date and updated.tier == found.tier and updated.has_added(sent, found)
  }
}

pub fn roll_up(path: Path, keep: Retention, today: time.Date) -> Folded {
  // All that's saved is the day that was just read, with the same readings in the tier that's due.
  claim before save(_, saved) {
    saved.tier == keep.tier_for(saved.date, today)
      and last load(_, date) returned stored
      and date == saved.date
      and saved.keeps(stored)
  }

  claim before save(_, saved) { saved.date.day_number() < today.day_number() }

  // A save that fails is always reported.
  claim if succeeds and result.left_out.unsaved.is_empty() { io.Folder.save never failed }

  folder = StoreFolder.open_to_edit(path)
  var folded = Folded {}
  for date in stored_dates(folder) {
    tier = keep.tier_for(date, today)
    if tier == :reading { continue }
    var due: Day? = none
    folded.left_out.attempt(() => {
      stored = load(folder, date)
      if stored.tier.is_finer_than(tier) { due = stored.folded(tier) }
    })

    coarser = due else continue

    // One save both writes the summaries and discards what they replace.
    save(folder, coarser) catch error {
      folded.left_out.unsaved.push(error)
      continue
    }

    if tier == :hour { folded.into_hours += 1 } else { folded.into_days += 1 }
  }

  // A day that was skipped may have been folded by a run that was killed before its last sync.
  folder.sync()
  folded
}

// Visits the stored days of a period in order, one in memory at a time.
pub fn each_day(
  path: Path,
  period: Period,
  if_empty: EmptyPeriod,
  visit: fn(Day) fails day.Damaged,
) -> LeftOut {
  folder = StoreFolder.open_to_read(path)
  dates = stored_dates(folder).filter(date => period.has(date))
  if dates.is_empty() and if_empty == :refuse { fail NoDaysInPeriod {} }

  var left_out = LeftOut {}
  for date in dates { left_out.attempt(() => visit(load(folder, date))) }
  left_out
}
