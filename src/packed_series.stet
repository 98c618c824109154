// A series as it's saved. A query of a folded day reads its summaries and leaves its times packed.
import ./buckets { Bucket, Buckets, Offset, Sample, Tier, micros_per_hour }
import ./packed_times { PackedTimes }
import ./series { Series }
import ./summary { Degrees, Summary, Temperature }

pub data PackedSeries { times: PackedTimes, values: Values }

// Raw temperatures are in the order of their times. A whole day's summary starts at hour 0.
pub type Values = raw(List<Temperature>) | folded(List<PackedSummary>)
pub type Hour = Int where 0 <= it < 24

// This is flat, so that a list of them is saved with its field names only once.
pub data PackedSummary { hour: Hour, count: Int, sum: Degrees, min: Temperature, max: Temperature }
  where count >= 1 and min <= max

pub fn pack(series: Series) -> PackedSeries {
  require not series.times.is_empty()
  claim every samples: [Sample] {
    if series.holds(samples) { result.holds(series.buckets.tier, samples) }
  }

  in_order = series.buckets.in_order()
  values: Values = match series.buckets.tier {
    :reading => :raw(in_order.map(bucket => bucket.summary.max))
    :hour | :day => :folded(in_order.map(pack_summary))
  }

  times = series.times.keys().sorted()
  packed = PackedSeries { times: packed_times.pack(times), values }
  prove every at: Offset { times.has(at) == series.times.has(at) }
  prove every samples: [Sample] {
    if series.holds(samples) { packed.holds(series.buckets.tier, samples) }
  } by {
    buckets.has_just_these(series.buckets, samples)
    if series.buckets.tier == :reading {
      // The buckets and the times are sorted apart, but have the same members, so they line up.
      spec starts = in_order.map(bucket => bucket.start)
      prove every at: Offset { starts.has(at) == times.has(at) }
      prove starts.strictly_sorted((a, b) => a < b)
      same_members_sorted(starts, times, (a, b) => a < b)
      buckets.raw_buckets_are_single(series.buckets, samples)
      prove packed.values.spells(series.buckets, times)
    } else {
      prove packed.values.spells(series.buckets, times)
    }
  }

  packed
}

fn pack_summary(bucket: Bucket) -> PackedSummary {
  Summary { count, sum, min, max } = bucket.summary
  PackedSummary { hour: bucket.start / micros_per_hour, count, sum, min, max }
}

// Returns none if this isn't what `pack` makes of a series in that tier.
pub fn PackedSeries.unpack(self, tier: Tier) -> Series? {
  claim if result is some(series) { series.buckets.tier == tier }
  claim every samples: [Sample] {
    if @holds(tier, samples) { result is some(series) and series.holds(samples) }
  }

  Series { buckets: try @unpack_buckets(tier), times: Set.of(try @times.unpack()) }
}

pub fn PackedSeries.unpack_buckets(self, tier: Tier) -> Buckets? {
  claim if result is some(buckets) { buckets.tier == tier }
  claim every samples: [Sample] {
    if @holds(tier, samples) { result is some(buckets) and buckets.describes(samples) }
  }

  claim every original: Buckets, times: [Offset] {
    if original.tier == tier and @times.spells(times) and @values.spells(original, times) {
      result is some(buckets)
        and every start: Offset { buckets.by_start.get(start) == original.by_start.get(start) }
    }
  }

  var unpacked = Buckets.new(tier)
  match @values {
    :raw(temperatures) => {
      times = try @times.unpack()
      if tier != :reading or times.size != temperatures.size { return none }
      for i, at in times {
        invariant if @times.spells(times) {
          every j in 0..i {
            unpacked.by_start.get(times[j]) == Summary.of_one(temperatures[j])
          }
        }

        invariant every start: Offset { unpacked.by_start.has(start) == times[..i].has(start) }

        prove if @times.spells(times) { not times[..i].has(at) } by {
          packed_times.has_no_repeats(@times, times)
        }

        unpacked.add(Sample { at, temperature: temperatures[i] })
      }
    }
    :folded(summaries) => for i, packed in summaries {
      invariant every start: Offset {
        unpacked.by_start.has(start) == summaries[..i].any(each => each.start() == start)
      }

      invariant every start, summary in unpacked.by_start {
        summaries.any(each => each.start() == start and each.summary() == summary)
      }

      PackedSummary { hour, count, sum, min, max } = packed
      start = hour * micros_per_hour
      if tier == :reading or tier.bucket_start(start) != start { return none }
      unpacked.by_start[start] = Summary { count, sum, min, max }
    }
  }

  unpacked
}

// Whether this is the packed form of a series in that tier which has counted just these samples.
pub spec fn PackedSeries.holds(self, tier: Tier, samples: [Sample]) -> Bool {
  opaque
  any series: Series, times: [Offset] {
    @spells(series, times) and series.buckets.tier == tier and series.holds(samples)
  }
}

spec fn PackedSeries.spells(self, series: Series, times: [Offset]) -> Bool {
  @times.spells(times)
    and @values.spells(series.buckets, times)
    and every at: Offset { series.times.has(at) == times.has(at) }
}

spec fn Values.spells(self, original: Buckets, times: [Offset]) -> Bool {
  match self {
    :raw(temperatures) => original.tier == :reading
      and temperatures.size == times.size
      and (every i, at in times { original.by_start.get(at) == Summary.of_one(temperatures[i]) })
      and every start, _ in original.by_start { times.has(start) }
    :folded(summaries) => original.tier != :reading
      and (every packed in summaries {
        original.tier.bucket_start(packed.start()) == packed.start()
          and original.by_start.get(packed.start()) == packed.summary()
      })
      and every start, _ in original.by_start { summaries.any(packed => packed.start() == start) }
  }
}

spec fn PackedSummary.start(self) -> Offset { @hour * micros_per_hour }

spec fn PackedSummary.summary(self) -> Summary {
  Summary { count: @count, sum: @sum, min: @min, max: @max }
}
