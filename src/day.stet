// Every sensor's readings of one UTC day. A day is one file, and is all in one tier.
import bytes { Bytes }
import crc
import time
import ./buckets { Buckets, Offset, Sample, Tier }
import ./packed_series { PackedSeries }
import ./series { Series }

// A file has this mark, the day, and a CRC-32 of both.
const file_mark = "silo day 1\n"
const checksum_size = 4

pub type Day {
  pub readonly date: time.Date,
  pub readonly tier: Tier,
  by_sensor: Map<Text, PackedSeries>,
}

Day is Bytes { is_saved = true }

pub data Damaged { date: time.Date }
pub data Conflict { sensor: Text, date: time.Date, at: Offset }

pub fn Day.new(date: time.Date) -> Day { Day { date, tier: :reading, by_sensor: Map() } }

pub fn Day.sensors(self) -> List<Text> { @by_sensor.keys().sorted() }

pub fn Day.buckets_of(self, sensor: Str) -> Buckets {
  packed = @by_sensor.get(sensor) else return Buckets.new(@tier)
  packed.unpack_buckets(@tier) else fail Damaged { date: @date }
}

// Returns how many of the samples were new. They go straight into the day's tier, so a late one
// joins the hour or the day that has already been folded.
pub fn Day.record(edit self, sensor: Str, samples: [Sample]) -> Int {
  require not samples.is_empty()

  var updated = @series_of(sensor), added = 0
  for sample in samples {
    match updated.record(sample) {
      :added => added += 1
      :repeat => {}
      :conflict => fail Conflict { sensor, date: @date, at: sample.at }
    }
  }

  @by_sensor[sensor] = packed_series.pack(updated)
  added
}

pub fn Day.folded(self, tier: Tier) -> Day {
  require @tier.is_finer_than(tier)

  var by_sensor = Map<Text, PackedSeries>()
  for sensor, _ in @by_sensor {
    var coarser = @series_of(sensor)
    coarser.fold(tier)
    by_sensor[sensor] = packed_series.pack(coarser)
  }

  Day { date: @date, tier, by_sensor }
}

fn Day.series_of(self, sensor: Str) -> Series {
  packed = @by_sensor.get(sensor) else return Series.new(@tier)
  packed.unpack(@tier) else fail Damaged { date: @date }
}

pub fn Day.encode(self) -> List<u8> { with_checksum(concat([file_mark, bytes.encode(self)])) }

fn with_checksum(take contents: List<u8>) -> List<u8> {
  contents.put_le32(crc.crc32(0, contents))
  contents
}

// A sound file of another date counts as damaged, since a copied file would count its readings
// twice.
pub fn decode(file: [u8], date: time.Date) -> Day {
  claim if succeeds { result.date == date }

  end = file.size - checksum_size
  if end < 0 or file.le32(end) != crc.crc32(0, file[..end]) { fail Damaged { date } }
  body = file[..end].strip_prefix(file_mark) else fail Damaged { date }
  day = bytes.try_decode<Day>(body) else fail Damaged { date }
  if day.date != date { fail Damaged { date } }
  day
}
