// One sensor's readings of one day, summarized at one level of detail.
import ./summary { Summary, Temperature }

pub const micros_per_hour = 3_600_000_000
pub const micros_per_day = 86_400_000_000

// A time of day, in microseconds since midnight UTC.
pub type Offset = Int where 0 <= it < micros_per_day

pub data Sample { at: Offset, temperature: Temperature }

// How much time a bucket covers, from the finest tier to the coarsest. A raw reading is a bucket
// of its own, so every tier is folded and queried by the same code.
pub type Tier = reading | hour | day

pub fn Tier.bucket_start(self, at: Offset) -> Offset {
  claim if self == :reading { result == at }
  claim if self == :hour {
    result % micros_per_hour == 0 and 0 <= at - result < micros_per_hour
  }

  claim if self == :day { result == 0 }

  match self {
    :reading => at
    :hour => at / micros_per_hour * micros_per_hour
    :day => 0
  }
}

pub fn Tier.is_finer_than(self, other: Tier) -> Bool {
  claim result == ((self == :reading and other != :reading) or (self == :hour and other == :day))

  Int(self) < Int(other)
}

pub data Bucket { start: Offset, summary: Summary }
pub data Buckets { tier: Tier, by_start: Map<Offset, Summary> }

pub fn Buckets.new(tier: Tier) -> Buckets {
  claim result.tier == tier and result.describes([])

  Buckets { tier, by_start: Map() }
}

pub fn Buckets.add(edit self, sample: Sample) {
  claim @tier == old @tier
  claim every samples: [Sample] {
    if (old self).describes(samples) { @describes(samples + [sample]) }
  }

  @merge_in(sample.at, Summary.of_one(sample.temperature))
}

pub fn Buckets.in_order(self) -> List<Bucket> {
  claim every bucket in result { @by_start.get(bucket.start) == bucket.summary }
  claim every start, summary in @by_start { result.has(Bucket { start, summary }) }
  claim every i in 1..result.size { result[i - 1].start < result[i].start }

  @by_start.map((start, summary) => Bucket { start, summary }).sorted_by(bucket => bucket.start)
}

// The buckets that had a reading above the limit, in order.
pub fn Buckets.hot_spots(self, limit: Temperature) -> List<Bucket> {
  claim every samples: [Sample] {
    if @describes(samples) {
      every start: Offset {
        result.any(bucket => bucket.start == start) == samples.any(
          sample => sample.temperature > limit and @tier.bucket_start(sample.at) == start
        )
      }
    }
  }

  @in_order().filter(bucket => bucket.summary.is_above(limit))
}

// Whether the sample's temperature is within the range of the bucket for its time.
pub fn Buckets.covers(self, sample: Sample) -> Bool {
  claim every samples: [Sample] {
    if @describes(samples) { result == is_in_range(samples, sample, @tier) }
  }

  @by_start.get(@tier.bucket_start(sample.at)) is some(summary)
    and summary.min <= sample.temperature <= summary.max
}

// Detail can't be brought back, so asking for a finer tier changes nothing.
pub fn Buckets.folded(self, tier: Tier) -> Buckets {
  claim result.tier == if @tier.is_finer_than(tier) { tier } else { @tier }
  claim every samples: [Sample] {
    if @describes(samples) { result.describes(samples) }
  }

  if not @tier.is_finer_than(tier) { return self }
  var coarser = Buckets.new(tier)
  entries = @by_start.entry_list()
  spec starts = entries.map(entry => entry.key)
  for i, entry in entries {
    invariant coarser.tier == tier
    invariant every samples: [Sample] {
      if @describes(samples) { coarser.describes(in_buckets(samples, @tier, starts[..i])) }
    }

    coarser.merge_in(entry.key, entry.value)

    // This bucket's samples all fall in one coarser bucket, and none of them was counted before.
    prove every samples: [Sample] {
      if @describes(samples) {
        coarser.describes(in_buckets(samples, @tier, starts[..i + 1]))
      }
    } by {
      spec done = in_buckets(samples, @tier, starts[..i])
      spec next = in_bucket(samples, @tier, entry.key)
      prove not starts[..i].has(entry.key)
      prove starts[..i + 1] == starts[..i] + [entry.key]
      prove entry.value.describes(temperatures(next))
      prove every sample in next { tier.bucket_start(sample.at) == tier.bucket_start(entry.key) }
      prove coarser.describes(done + next)
      one_more_bucket(samples, @tier, starts[..i], entry.key)
      order_is_ignored(coarser, done + next, in_buckets(samples, @tier, starts[..i + 1]))
    }
  }

  // Every bucket has been merged in, so no sample is left out.
  prove every samples: [Sample] {
    if @describes(samples) { coarser.describes(samples) }
  } by {
    every_sample_has_a_bucket(self, samples)
    prove every sample in samples { starts.has(@tier.bucket_start(sample.at)) }
    prove in_buckets(samples, @tier, starts) == samples
  }

  coarser
}

// The summary of the whole day, or none if it had no readings.
pub fn Buckets.total(self) -> Summary? {
  claim every samples: [Sample] {
    if @describes(samples) { is_total_of(result, samples) }
  }

  @folded(:day).by_start.get(0)
}

fn Buckets.merge_in(edit self, at: Offset, summary: Summary) {
  claim @tier == old @tier
  claim every held: [Sample], added: [Sample] {
    if (old self).describes(held)
        and summary.describes(temperatures(added))
        and every sample in added { @tier.bucket_start(sample.at) == @tier.bucket_start(at) } {
      @describes(held + added)
    }
  }

  start = @tier.bucket_start(at)
  @by_start[start] = if @by_start.get(start) is some(held) { held.merged(summary) } else { summary }
}

// Whether each bucket is the exact summary of the samples that were taken in its time, and there's
// a bucket for every sample.
pub spec fn Buckets.describes(self, samples: [Sample]) -> Bool {
  every start: Offset {
    taken = temperatures(in_bucket(samples, @tier, start))
    if @by_start.get(start) is some(summary) { summary.describes(taken) } else { taken.size == 0 }
  }
}

// Whether the sample is neither colder nor hotter than all that were taken in its bucket's time.
pub spec fn is_in_range(held: [Sample], sample: Sample, tier: Tier) -> Bool {
  near = in_bucket(held, tier, tier.bucket_start(sample.at))
  near.any(each => each.temperature <= sample.temperature)
    and near.any(each => each.temperature >= sample.temperature)
}

// Whether this is the exact summary of all the samples, or none if there aren't any.
pub spec fn is_total_of(total: Summary?, samples: [Sample]) -> Bool {
  if total is some(summary) { summary.describes(temperatures(samples)) } else { samples.size == 0 }
}

// So a day's total depends neither on its tier nor on the order in which its samples came.
pub proof fn there_is_one_total(a: Summary?, these: [Sample], b: Summary?, those: [Sample]) {
  require is_permutation(these, those), is_total_of(a, these), is_total_of(b, those)
  claim a == b

  prove is_permutation(temperatures(these), temperatures(those))
}

spec fn temperatures(samples: [Sample]) -> [Temperature] {
  samples.map(sample => sample.temperature)
}

spec fn in_bucket(samples: [Sample], tier: Tier, start: Offset) -> [Sample] {
  samples.filter(sample => tier.bucket_start(sample.at) == start)
}

spec fn in_buckets(samples: [Sample], tier: Tier, starts: [Offset]) -> [Sample] {
  samples.filter(sample => starts.has(tier.bucket_start(sample.at)))
}

proof fn one_more_bucket(samples: [Sample], tier: Tier, starts: [Offset], start: Offset) {
  require not starts.has(start)
  claim is_permutation(
    in_buckets(samples, tier, starts) + in_bucket(samples, tier, start),
    in_buckets(samples, tier, starts + [start]),
  )
}

proof fn order_is_ignored(buckets: Buckets, a: [Sample], b: [Sample]) {
  require is_permutation(a, b), buckets.describes(a)
  claim buckets.describes(b)

  prove every start: Offset {
    is_permutation(
      temperatures(in_bucket(a, buckets.tier, start)),
      temperatures(in_bucket(b, buckets.tier, start)),
    )
  }

  prove every start: Offset {
    if buckets.by_start.get(start) is some(summary) {
      summary.describes(temperatures(in_bucket(b, buckets.tier, start)))
    }
  }
}

proof fn every_sample_has_a_bucket(buckets: Buckets, samples: [Sample]) {
  require buckets.describes(samples)
  claim every sample in samples { buckets.by_start.has(buckets.tier.bucket_start(sample.at)) }
}

// There's a bucket for each sample, and no others.
pub proof fn has_just_these(buckets: Buckets, samples: [Sample]) {
  require buckets.describes(samples)
  claim every start: Offset {
    buckets.by_start.has(start)
      == samples.any(sample => buckets.tier.bucket_start(sample.at) == start)
  }
}

pub proof fn raw_buckets_are_single(buckets: Buckets, samples: [Sample]) {
  require buckets.describes(samples), buckets.tier == :reading
  require samples.all_distinct(sample => sample.at)
  claim every _, summary in buckets.by_start { summary == Summary.of_one(summary.max) }

  prove every start: Offset { in_bucket(samples, :reading, start).size <= 1 }
}
