// A store's folder has a file for each day, such as 2027-01-06.day.
//
// All that's known of a reading is in its day's file, and a file is only ever replaced whole, by a
// rename. So a kill leaves each day as it was or as it should be, and there's nothing to recover.
import io
import time
import ./day { Day }
import ./period { Period }
import ./store_folder { StoreFolder }

// Names

pub fn file_name(date: time.Date) -> Text { "{date}.day" }

fn date_of(name: Str) -> time.Date? { time.Date.parse(try name.strip_suffix(".day")) }

// A day's own file is never passed over, and no other name is taken for it.
pub proof fn each_day_has_one_name(date: time.Date, name: Str) {
  claim (date_of(name) == date) == (name == file_name(date))
}

// Listing

// The folder has no day's file, so it may be the wrong one, or on a disk that isn't mounted.
pub data NoDays {}

// Other names are left alone, such as the temporary file of a save that was killed.
pub fn stored_dates(folder: StoreFolder) -> List<time.Date> {
  dates = folder.list_names().filter_map(name => date_of(name))
  if dates.is_empty() { fail NoDays {} }
  dates
}

// Whether the folder has been listed, and had the file of some day in the period. It spells out
// the dates, so that a slip in `Period.has` can't change the claims too.
pub spec fn has_found_a_day(period: Period) -> Bool {
  any io.Folder.list_names(_, below) returned names {
    below == "" and any name in names {
      date_of(name) is some(date)
        and (if period.from is some(first) { first <= date })
        and if period.to is some(last) { date <= last }
    }
  }
}

// Loading and saving

pub fn load(folder: StoreFolder, date: time.Date) -> Day {
  claim if succeeds { result.date == date }

  // If the day's file is as `save` wrote it, this gives the day that was saved.
  claim if succeeds {
    any StoreFolder.read(_, name) returned file {
      name == file_name(date) and every saved: Day {
        if day.is_file_of(file, saved) and saved.date == date {
          result == saved and result.keeps(saved)
        }
      }
    }
  }

  day.decode(folder.read(file_name(date)), date)
}

// A broken link reads as missing too, so its day also starts empty here. It's only kept from being
// written over because `StoreFolder.save` refuses a link.
pub fn load_or_start(folder: StoreFolder, date: time.Date) -> Day {
  claim if succeeds { result.date == date }

  // A day only starts empty if its file reads as missing, so one that's damaged, or can't be read
  // for another reason, isn't lost.
  claim if succeeds {
    (any load(_, on) returned stored { on == date and identical(stored, result) })
      or (load(_, date) failed io.Error { reason: :missing, .. }
        and every sensor: Text { result.holds(sensor, []) })
  }

  load(folder, date) catch io.Error { reason: :missing, .. } { Day.new(date) }
}

pub fn save(folder: StoreFolder, updated: Day) {
  claim before io.Folder.save(_, name, file, _, _) {
    name == file_name(updated.date) and day.is_file_of(file, updated)
  }

  claim if succeeds { io.Folder.save returned _ }

  folder.save(file_name(updated.date), updated.encode())
}
