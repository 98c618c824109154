// One sensor's day, in which each reading counts once however often it's sent.
import ./buckets { Buckets, Offset, Sample, Tier, micros_per_day }
import ./summary { Temperature }

// `times` has the time of every reading, even one that has been folded. Without it, a reading that
// was sent again after a rollup would look like a late one.
pub data Series { buckets: Buckets, times: Set<Offset> }

pub fn Series.new(tier: Tier) -> Series {
  claim result.buckets.tier == tier and result.holds([])

  Series { buckets: Buckets.new(tier), times: Set() }
}

// Finds a sample whose time has another temperature, among the samples or here. Ask before any is
// recorded, since a folded bucket loses their temperatures and widens to take them in.
pub fn Series.first_conflict(self, samples: [Sample]) -> Sample? {
  claim every held: [Sample] {
    if @holds(held) {
      (result is none) == is_consistent(held, samples, @buckets.tier)
    }
  }

  var sent = Map<Offset, Temperature>()
  for done, sample in samples {
    invariant every earlier in samples[..done] {
      sent.get(earlier.at) == earlier.temperature
        and if @times.has(earlier.at) { @buckets.covers(earlier) }
    }

    invariant every at, temperature in sent { samples.has(Sample { at, temperature }) }

    if sent.get_or_insert(sample.at, sample.temperature) != sample.temperature { return sample }
    if @times.has(sample.at) and not @buckets.covers(sample) { return sample }
  }

  none
}

// Returns whether the sample was counted.
pub fn Series.record(edit self, sample: Sample) -> Bool {
  claim @buckets.tier == old @buckets.tier

  // A reading is counted if its time is new, and otherwise nothing changes.
  claim every held: [Sample] {
    if (old self).holds(held) {
      if held.any(each => each.at == sample.at) {
        not result and @holds(held)
      } else {
        result and @holds(held + [sample])
      }
    }
  }

  if @times.has(sample.at) { return false }
  @times.add(sample.at)
  @buckets.add(sample)
  true
}

pub fn Series.fold(edit self, tier: Tier) {
  claim @buckets.tier
    == if (old @buckets.tier).is_finer_than(tier) { tier } else { old @buckets.tier }
  claim every held: [Sample] {
    if (old self).holds(held) { @holds(held) }
  }

  @buckets = @buckets.folded(tier)
}

// Whether this has counted just these samples, no two of which were taken at the same time.
pub spec fn Series.holds(self, samples: [Sample]) -> Bool {
  @buckets.describes(samples)
    and samples.all_distinct(sample => sample.at)
    and every at: Offset { @times.has(at) == samples.any(sample => sample.at == at) }
}

// What's counted once `sent` has been sent after `held`: the first sample for each time.
pub spec fn counted(held: [Sample], sent: [Sample]) -> [Sample] {
  claim held.is_prefix_of(result)
  claim every sample in result { held.has(sample) or sent.has(sample) }
  claim every sample in sent { result.any(each => each.at == sample.at) }

  latest = sent.last() else return held
  before = counted(held, sent[..sent.size - 1])
  if before.any(each => each.at == latest.at) { before } else { before + [latest] }
}

// Whether `sent` has one temperature for each time, and for a time that's held, one that's within
// the range of its bucket. The order of the samples makes no difference.
pub spec fn is_consistent(held: [Sample], sent: [Sample], tier: Tier) -> Bool {
  every sample in sent {
    (every other in sent {
      if other.at == sample.at { other == sample }
    }) and if held.any(each => each.at == sample.at) { buckets.is_in_range(held, sample, tier) }
  }
}

// No two of the samples share a microsecond, so they fit in a list.
pub proof fn fits_in_a_day(series: Series, samples: [Sample]) {
  require series.holds(samples)
  claim samples.size <= micros_per_day

  pigeonhole_in_range(samples, sample => sample.at, 0, micros_per_day)
}
