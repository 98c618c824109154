// A series as it's saved. A query of a folded day reads its summaries and leaves its times packed.
import ./buckets { Bucket, Buckets, Sample, Tier, micros_per_hour }
import ./packed_times { PackedTimes }
import ./series { Series }
import ./summary { Degrees, Summary, Temperature }

pub data PackedSeries { times: PackedTimes, values: Values }

// Raw temperatures are in the order of their times. A whole day's summary starts at hour 0.
pub type Values = raw(List<Temperature>) | folded(List<PackedSummary>)
pub type Hour = Int where 0 <= it < 24

// This is flat, so that a list of them is saved with its field names only once.
pub data PackedSummary { hour: Hour, count: Int, sum: Degrees, min: Temperature, max: Temperature }
  where count >= 1 and min <= max

pub fn pack(series: Series) -> PackedSeries {
  require not series.times.is_empty()

  in_order = series.buckets.in_order()
  values: Values = match series.buckets.tier {
    :reading => :raw(in_order.map(bucket => bucket.summary.max))
    :hour | :day => :folded(in_order.map(pack_summary))
  }

  PackedSeries { times: packed_times.pack(series.times.keys().sorted()), values }
}

fn pack_summary(bucket: Bucket) -> PackedSummary {
  Summary { count, sum, min, max } = bucket.summary
  PackedSummary { hour: bucket.start / micros_per_hour, count, sum, min, max }
}

// Returns none if this isn't what `pack` makes of a series in that tier.
pub fn PackedSeries.unpack(self, tier: Tier) -> Series? {
  Series { buckets: try @unpack_buckets(tier), times: Set.of(try @times.unpack()) }
}

pub fn PackedSeries.unpack_buckets(self, tier: Tier) -> Buckets? {
  var unpacked = Buckets.new(tier)
  match @values {
    :raw(temperatures) => {
      times = try @times.unpack()
      if tier != :reading or times.size != temperatures.size { return none }
      for i, at in times { unpacked.add(Sample { at, temperature: temperatures[i] }) }
    }
    :folded(summaries) => for packed in summaries {
      PackedSummary { hour, count, sum, min, max } = packed
      start = hour * micros_per_hour
      if tier == :reading or tier.bucket_start(start) != start { return none }
      unpacked.by_start[start] = Summary { count, sum, min, max }
    }
  }

  unpacked
}
