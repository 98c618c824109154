// A store is a folder with a file for each day, such as 2027-01-06.day.
//
// All that's known of a reading is in its day's file, and a file is only ever replaced whole, by a
// rename. So a kill leaves each day as it was or as it should be, and there's nothing to recover.
import io
import time
import ./batch { Batch }
import ./day { Day }
import ./period { Period }
import ./retention { Retention }
import ./store_folder { StoreFolder, Switched }

// Returns how many of the readings were new, once they're all safe from a kill or a power cut. If
// it's stopped, some days may have theirs and others not, and adding the batch again finishes it.
pub fn add(path: Path, readings: Batch) -> Int {
  claim if succeeds {
    save.calls.size == readings.by_date.size and io.Folder.save never failed
  }

  // If a reading is refused, no day is saved, whether it comes before that reading's or after.
  claim before save(_, _) { Day.record never failed }
  claim before Day.record(_, _, _) { save never called }

  // Each of the batch's days is saved.
  claim if succeeds {
    every date, _ in readings.by_date {
      any save(_, saved) returned _ { saved.date == date }
    }
  }

  // All that's saved is one of the batch's days, as it was found and with its readings added.
  claim before save(_, saved) { is_found_day_with(readings, saved) }

  folder = StoreFolder.open_or_create(path)

  // Nothing is saved until every day has accepted its readings.
  var days = List<Day>(), added = 0
  for date, by_sensor in readings.by_date {
    invariant days.size + _rest.size() == readings.by_date.size
    invariant every updated in days { is_found_day_with(readings, updated) }
    invariant every other, _ in readings.by_date {
      _rest.has(other) or days.any(updated => updated.date == other)
    }

    var updated = load_or_start(folder, date)
    added += updated.record_all(by_sensor)
    days.push(updated)
  }

  // A day that got only repeats is saved too. The run that first added them may have been killed
  // before its rename was synced, and this run is about to acknowledge them.
  for done, updated in days {
    invariant save.calls.size == done
    invariant every i in 0..done {
      any save(_, saved) returned _ { saved.date == days[i].date }
    }

    save(folder, updated)
  }

  added
}

// Whether this is a day of the batch as it was found in the folder, with the batch's readings
// added.
spec fn is_found_day_with(readings: Batch, updated: Day) -> Bool {
  readings.by_date.get(updated.date) is some(sent) and any load_or_start(_, date) returned found {
    date == updated.date and updated.tier == found.tier and updated.has_added(sent, found)
  }
}

// The days that a rollup or a query passed over, so that one bad file can't hide the hot spots of
// every other day, or keep them from being folded.
pub data LeftOut {
  damaged: List<time.Date> = [],
  unreadable: List<io.Error> = [],
  unsaved: List<io.Error> = [],
}

pub fn LeftOut.is_empty(self) -> Bool {
  @damaged.is_empty() and @unreadable.is_empty() and @unsaved.is_empty()
}

// How many days a rollup has folded into each tier, and which it couldn't fold.
pub data Folded { into_hours: Int = 0, into_days: Int = 0, left_out: LeftOut = LeftOut {} }

pub fn roll_up(path: Path, keep: Retention, today: time.Date) -> Folded {
  // All that's saved is the day that was just read, with the same readings in the tier that's due.
  claim before save(_, saved) {
    saved.tier == keep.tier_for(saved.date, today)
      and last load(_, date) returned stored
      and date == saved.date
      and saved.keeps(stored)
  }

  claim before save(_, saved) { saved.date.day_number() < today.day_number() }

  // A save that fails is always reported.
  claim if succeeds and result.left_out.unsaved.is_empty() { io.Folder.save never failed }

  folder = StoreFolder.open_to_edit(path)
  var folded = Folded {}
  for date in stored_dates(folder) {
    tier = keep.tier_for(date, today)
    if tier == :reading { continue }
    stored = load_or_leave_out(folder, date, edit folded.left_out) else continue
    if not stored.tier.is_finer_than(tier) { continue }
    coarser = stored.folded(tier) catch day.Damaged(_) {
      folded.left_out.damaged.push(date)
      continue
    }

    // One save both writes the summaries and discards what they replace.
    save(folder, coarser) catch error {
      folded.left_out.unsaved.push(error)
      continue
    }

    if tier == :hour { folded.into_hours += 1 } else { folded.into_days += 1 }
  }

  // A day that was skipped may have been folded by a run that was killed before its last sync.
  folder.sync()
  folded
}

// The store has days, but none in the period, so its logger may have stopped.
pub data NoDaysInPeriod {}

// What a query does with such a period. It refuses one if its answer would pass for an all-clear.
pub type EmptyPeriod = allow | refuse

// Visits the stored days of a period in order, one in memory at a time.
pub fn each_day(
  path: Path,
  period: Period,
  if_empty: EmptyPeriod,
  visit: fn(Day) fails day.Damaged,
) -> LeftOut {
  folder = StoreFolder.open_to_read(path)
  dates = stored_dates(folder).filter(date => period.has(date))
  if dates.is_empty() and if_empty == :refuse { fail NoDaysInPeriod {} }

  var left_out = LeftOut {}
  for date in dates {
    stored = load_or_leave_out(folder, date, edit left_out) else continue
    visit(stored) catch day.Damaged(_) { left_out.damaged.push(date) }
  }

  left_out
}

// The folder has no day's file, so it may be the wrong one, or on a disk that isn't mounted.
pub data NoDays {}

// Other names are left alone, such as the temporary file of a save that was killed.
fn stored_dates(folder: StoreFolder) -> List<time.Date> {
  dates = folder.list_names().filter_map(name => date_of(name))
  if dates.is_empty() { fail NoDays {} }
  dates
}

// Whether the folder has been listed, and had the file of some day in the period. It spells out
// the dates, so that a slip in `Period.has` can't change the claims too.
pub spec fn has_found_a_day(period: Period) -> Bool {
  any io.Folder.list_names(_, below) returned names {
    below == "" and any name in names {
      date_of(name) is some(date)
        and (if period.from is some(first) { first <= date })
        and if period.to is some(last) { date <= last }
    }
  }
}

fn date_of(name: Str) -> time.Date? { time.Date.parse(try name.strip_suffix(".day")) }

// A day's own file is never passed over, and no other name is taken for it.
pub proof fn each_day_has_one_name(date: time.Date, name: Str) {
  claim (date_of(name) == date) == (name == file_name(date))
}

fn load_or_leave_out(folder: StoreFolder, date: time.Date, edit left_out: LeftOut) -> Day? {
  load(folder, date) catch failure {
    match failure {
      day.Damaged(_) => left_out.damaged.push(date)
      io.Error(error) => left_out.unreadable.push(error)
      Switched(switched) => fail switched
    }

    return none
  }
}

fn load_or_start(folder: StoreFolder, date: time.Date) -> Day {
  claim if succeeds { result.date == date }

  // A day only starts empty if it has no file, so one that's damaged or can't be read isn't lost.
  claim if succeeds {
    (any load(_, on) returned stored { on == date and identical(stored, result) })
      or (load(_, date) failed io.Error { reason: :missing, .. }
        and every sensor: Text { result.holds(sensor, []) })
  }

  load(folder, date) catch io.Error { reason: :missing, .. } { Day.new(date) }
}

fn load(folder: StoreFolder, date: time.Date) -> Day {
  claim if succeeds { result.date == date }

  // If the day's file is as `save` wrote it, this gives the day that was saved.
  claim if succeeds {
    any StoreFolder.read(_, name) returned file {
      name == file_name(date) and every saved: Day {
        if day.is_file_of(file, saved) and saved.date == date {
          result == saved and result.keeps(saved)
        }
      }
    }
  }

  day.decode(folder.read(file_name(date)), date)
}

fn save(folder: StoreFolder, updated: Day) {
  claim before io.Folder.save(_, name, file, _, _) {
    name == file_name(updated.date) and day.is_file_of(file, updated)
  }

  claim if succeeds { io.Folder.save returned _ }

  folder.save(file_name(updated.date), updated.encode())
}

pub fn file_name(date: time.Date) -> Text { "{date}.day" }
