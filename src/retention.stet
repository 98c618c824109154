// How long each tier is kept.
import time
import ./buckets { Tier }

pub type Days = Int where it >= 0

// Each counts whole days before today, so today is never folded.
pub data Retention { raw_days: Days, hourly_days: Days } where raw_days <= hourly_days

pub fn Retention.tier_for(self, date: time.Date, today: time.Date) -> Tier {
  claim (result == :reading) == (today.day_number() - date.day_number() <= @raw_days)
  claim (result == :day) == (today.day_number() - date.day_number() > @hourly_days)

  // Today and the future keep every reading, whatever the settings.
  claim if date.day_number() >= today.day_number() { result == :reading }

  age = time.days_between(date, today)
  if age <= @raw_days { :reading } else if age <= @hourly_days { :hour } else { :day }
}
