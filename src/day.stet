// Every sensor's readings of one UTC day. A day is one file, and is all in one tier.
import bytes { Bytes }
import crc
import time
import ./batch { Readings }
import ./buckets { Buckets, Offset, Sample, Tier }
import ./packed_series { PackedSeries }
import ./series { Series, counted, is_consistent }
import ./summary { Summary }

// A file has this mark, the day, and a CRC-32 of both.
const file_mark = "silo day 1\n"
const checksum_size = 4

pub type Day {
  pub readonly date: time.Date,
  pub readonly tier: Tier,
  by_sensor: Map<Text, PackedSeries>,
}

Day is Bytes { is_saved = true }

pub data Damaged { date: time.Date }
pub data Conflict { sensor: Text, date: time.Date, at: Offset }

pub fn Day.new(date: time.Date) -> Day {
  claim result.date == date and result.tier == :reading
  claim every sensor: Text { result.holds(sensor, []) }

  Day { date, tier: :reading, by_sensor: Map() }
}

pub fn Day.sensors(self) -> List<Text> {
  // No sensor that has a reading is left out, and none is listed twice.
  claim every sensor: Text, held: [Sample] {
    if @holds(sensor, held) and held.size > 0 { result.has(sensor) }
  }

  claim result.all_distinct(sensor => sensor)

  @by_sensor.keys().sorted()
}

pub fn Day.buckets_of(self, sensor: Str) -> Buckets {
  claim every held: [Sample] {
    if @holds(sensor, held) { succeeds and result.tier == @tier and result.describes(held) }
  }

  packed = @by_sensor.get(sensor) else return Buckets.new(@tier)
  packed.unpack_buckets(@tier) else fail Damaged { date: @date }
}

// Each sensor's summary of the whole day, in order of name. One damaged series fails them all.
pub fn Day.totals(self) -> Map<Text, Summary> {
  claim if @is_sound() { succeeds }
  claim every sensor: Text, held: [Sample] {
    if succeeds and @holds(sensor, held) { buckets.is_total_of(result.get(sensor), held) }
  }

  var totals = Map<Text, Summary>()
  sensors = @sensors()
  for done, sensor in sensors {
    invariant every name: Text, held: [Sample] {
      if @holds(name, held) {
        if sensors[..done].has(name) {
          buckets.is_total_of(totals.get(name), held)
        } else {
          not totals.has(name)
        }
      }
    }

    if @buckets_of(sensor).total() is some(total) { totals[sensor] = total }
  }

  totals
}

// Returns how many of the samples were new. They go straight into the day's tier, so a late one
// joins the hour or the day that has already been folded.
pub fn Day.record(edit self, sensor: Str, samples: [Sample]) -> Int {
  require not samples.is_empty()
  claim @date == old @date and @tier == old @tier
  claim if fails { identical(self, old self) }
  claim every other: Text, held: [Sample] {
    if other != sensor and (old self).holds(other, held) { @holds(other, held) }
  }

  // Each sample whose time is new is counted, and so is all that was counted before.
  claim every held: [Sample] {
    if succeeds and (old self).holds(sensor, held) {
      @holds(sensor, counted(held, samples)) and result == counted(held, samples).size - held.size
    }
  }

  // No maximum is lost by being taken for a repeat. Until the day is folded, nor is any sample.
  claim every held: [Sample] {
    if succeeds and (old self).holds(sensor, held) {
      every sample in samples { accounts_for(counted(held, samples), sample, @tier) }
    }
  } by {
    consistent_samples_are_accounted_for(held, samples, @tier)
  }

  // Samples are refused whenever they, or what's kept of the day, show one of them to be wrong.
  claim every held: [Sample] {
    if succeeds and (old self).holds(sensor, held) { is_consistent(held, samples, @tier) }
  }

  // Samples are only refused if two for the same time differ.
  claim every held: [Sample] {
    if fails and (old self).holds(sensor, held) {
      any sample in samples {
        (held + samples).any(other => other.at == sample.at and other != sample)
      }
    }
  }

  var updated = @series_of(sensor), added = 0
  if updated.first_conflict(samples) is some(sample) {
    fail Conflict { sensor, date: @date, at: sample.at }
  }

  for done, sample in samples {
    invariant every held: [Sample] {
      if @holds(sensor, held) {
        updated.holds(counted(held, samples[..done]))
          and added == counted(held, samples[..done]).size - held.size
      }
    }

    prove every held: [Sample] {
      if @holds(sensor, held) {
        counted(held, samples[..done]).size <= buckets.micros_per_day
      }
    } by {
      series.fits_in_a_day(updated, counted(held, samples[..done]))
    }

    prove samples[..done + 1][..done] == samples[..done]
    if updated.record(sample) { added += 1 }
  }

  prove every held: [Sample] {
    if @holds(sensor, held) { counted(held, samples).size <= buckets.micros_per_day }
  } by {
    series.fits_in_a_day(updated, counted(held, samples))
  }

  @by_sensor[sensor] = packed_series.pack(updated)
  added
}

// Records each sensor's samples, and returns how many were new.
pub fn Day.record_all(edit self, sent: Readings) -> Int {
  claim @date == old @date and @tier == old @tier
  claim if succeeds { @has_added(sent, old self) and Day.record never failed }

  var added = 0
  for sensor, samples in sent {
    invariant @date == old @date and @tier == old @tier
    invariant every name: Text, held: [Sample] {
      if (old self).holds(name, held) {
        if sent.get(name) is some(done) and not _rest.has(name) {
          @has_counted(name, held, done)
        } else {
          @holds(name, held)
        }
      }
    }

    added += @record(sensor, samples)
  }

  added
}

pub fn Day.folded(self, tier: Tier) -> Day {
  require @tier.is_finer_than(tier)
  claim if succeeds {
    result.date == @date and result.tier == tier and result.keeps(self)
  }

  claim if @is_sound() { succeeds }

  var by_sensor = Map<Text, PackedSeries>()
  for sensor, _ in @by_sensor {
    invariant every name, packed in by_sensor {
      every held: [Sample] {
        if @holds(name, held) { packed.holds(tier, held) }
      }
    }

    var coarser = @series_of(sensor)
    coarser.fold(tier)
    by_sensor[sensor] = packed_series.pack(coarser)
  }

  Day { date: @date, tier, by_sensor }
}

fn Day.series_of(self, sensor: Str) -> Series {
  claim if succeeds { result.buckets.tier == @tier }
  claim every held: [Sample] {
    if @holds(sensor, held) { succeeds and result.holds(held) }
  }

  packed = @by_sensor.get(sensor) else return Series.new(@tier)
  packed.unpack(@tier) else fail Damaged { date: @date }
}

pub fn Day.encode(self) -> List<u8> {
  claim is_file_of(result, self)

  with_checksum(concat([file_mark, bytes.encode(self)]))
}

fn with_checksum(take contents: List<u8>) -> List<u8> {
  claim has_checksum(result) and result[..result.size - checksum_size] == old contents

  contents.put_le32(crc.crc32(0, contents))
  contents
}

// A sound file of another date counts as damaged, since a copied file would count its readings
// twice.
pub fn decode(file: [u8], date: time.Date) -> Day {
  claim if succeeds { result.date == date and has_checksum(file) }

  // What `encode` wrote reads back.
  claim every saved: Day {
    if is_file_of(file, saved) and saved.date == date {
      succeeds and result == saved and result.keeps(saved)
    }
  }

  end = file.size - checksum_size
  if end < 0 or file.le32(end) != crc.crc32(0, file[..end]) { fail Damaged { date } }
  body = file[..end].strip_prefix(file_mark) else fail Damaged { date }
  day = bytes.try_decode<Day>(body) else fail Damaged { date }
  if day.date != date { fail Damaged { date } }
  day
}

// Whether these are bytes that `encode` may write for the day.
pub spec fn is_file_of(file: [u8], saved: Day) -> Bool {
  has_checksum(file)
    and file.size >= file_mark.size + checksum_size
    and file.starts_with(file_mark)
    and bytes.spells(file[file_mark.size..file.size - checksum_size], saved)
}

spec fn has_checksum(file: [u8]) -> Bool {
  end = file.size - checksum_size
  0 <= end and file.size <= 1 << 48 and file.le32(end) == crc.crc32(0, file[..end])
}

// Whether the day has counted just these samples for the sensor. Its summaries are then exact, and
// it has their times and no others.
pub spec fn Day.holds(self, sensor: Str, samples: [Sample]) -> Bool {
  if @by_sensor.get(sensor) is some(packed) {
    packed.holds(@tier, samples)
  } else {
    samples.size == 0
  }
}

// Whether each sensor has just the samples that it had in the other day.
pub spec fn Day.keeps(self, earlier: Day) -> Bool {
  every sensor: Text, held: [Sample] {
    if earlier.holds(sensor, held) { @holds(sensor, held) }
  }
}

// Whether each sensor has what it had in the earlier day, and what was sent for it, and no more.
pub spec fn Day.has_added(self, sent: Readings, earlier: Day) -> Bool {
  every sensor: Text, held: [Sample] {
    if earlier.holds(sensor, held) {
      if sent.get(sensor) is some(samples) {
        @has_counted(sensor, held, samples)
      } else {
        @holds(sensor, held)
      }
    }
  }
}

spec fn Day.has_counted(self, sensor: Str, held: [Sample], sent: [Sample]) -> Bool {
  @holds(sensor, counted(held, sent))
    and is_consistent(held, sent, @tier)
    and every sample in sent { accounts_for(counted(held, sent), sample, @tier) }
}

// Whether every series stands for some samples, as all those that `record` makes do.
spec fn Day.is_sound(self) -> Bool {
  every sensor, _ in @by_sensor {
    any held: [Sample] { @holds(sensor, held) }
  }
}

// Whether these reach the sample's temperature, and while they're raw, include the sample itself.
pub spec fn accounts_for(held: [Sample], sample: Sample, tier: Tier) -> Bool {
  held.any(each => each.temperature >= sample.temperature)
    and (tier != :reading or held.has(sample))
}

proof fn consistent_samples_are_accounted_for(held: [Sample], sent: [Sample], tier: Tier) {
  require held.all_distinct(sample => sample.at), is_consistent(held, sent, tier)
  claim every sample in sent { accounts_for(counted(held, sent), sample, tier) }
}
