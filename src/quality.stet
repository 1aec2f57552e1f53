// Judging one station's counts against a bay's limits.
import big { Nat }
import json { Json }
import ./reach { Reach }

pub const max_clean_samples = 10

pub type Tenths = Decimal(1)
pub type Hundredths = Decimal(2)

// Bacteria per 100 mL.
pub type Count = Tenths where 0 <= it <= 1_000_000_000
pub type CountLimit = Tenths where 1 <= it <= 1_000_000_000
pub type Percent = Int where 0 <= it <= 100
pub type SampleTotal = Int where 1 <= it <= 100
pub type Days = Int where 1 <= it <= 3_660
pub type WaitHours = Int where 0 <= it <= 2_160
pub type CleanSamples = Int where 1 <= it <= max_clean_samples

// One count over `count` declares an emergency, on these terms.
pub data Alarm {
  count: CountLimit,
  reach: Reach,
  wait_hours: WaitHours,
  clean_samples: CleanSamples,
}

// A station's recent history is its latest `max_samples` valid samples of the last `max_age_days`.
pub data Limits is Json {
  typical: CountLimit,
  high: CountLimit,
  max_percent_high: Percent,
  min_samples: SampleTotal,
  max_samples: SampleTotal,
  max_age_days: Days,
  alarm: Alarm? = none,
}
  where min_samples <= max_samples, "min_samples can't be more than max_samples",
    not (alarm is some(set) and set.count < high), "the alarm's count can't be less than high"

pub type Verdict = passing | failing | too_few_samples

// A verdict, with the figures that a reviewer needs to follow it.
pub data Finding is Json {
  verdict: Verdict,
  samples: Size,
  high_samples: Size,
  geometric_mean: Hundredths?,
}

// `counts` is the station's recent history, and `was_failing` is its last verdict.
pub fn judge(limits: Limits, counts: [Count], was_failing: Bool) -> Finding {
  claim (result.verdict is :passing)
    == (counts.size >= limits.min_samples and meets(limits, counts))
  claim (result.verdict is :failing)
    == (not meets(limits, counts) or (was_failing and counts.size < limits.min_samples))
  claim result.is_true_of(limits, counts)

  high_samples = counts.count(count => count > limits.high)
  is_often_high = high_samples * 100 > limits.max_percent_high * counts.size
  verdict: Verdict = if is_often_high or is_mean_over(counts, limits.typical) {
    :failing
  } else if counts.size >= limits.min_samples {
    :passing
  } else if was_failing {
    :failing  // Only good samples end a failure, and not a lack of bad ones.
  } else {
    :too_few_samples
  }

  Finding { verdict, samples: counts.size, high_samples, geometric_mean: rounded_mean(counts) }
}

// On too few counts that meet the limits, either verdict but a pass may be true. That depends on
// the last one.
pub spec fn Finding.is_true_of(self, limits: Limits, counts: [Count]) -> Bool {
  (@verdict is :passing) == (counts.size >= limits.min_samples and meets(limits, counts))
    and (@verdict is :failing or meets(limits, counts))
    and @samples == counts.size
    and @high_samples == counts.count(count => count > limits.high)
}

// The geometric mean of n counts is within a limit if their product is within its nth power.
pub spec fn meets(limits: Limits, counts: [Count]) -> Bool {
  product_in_tenths(counts) <= big.power(limits.typical.units, counts.size)
    and counts.count(count => count > limits.high) * 100 <= limits.max_percent_high * counts.size
}

pub spec fn product_in_tenths(counts: [Count]) -> Int {
  last = counts.last() else return 1
  product_in_tenths(counts[..counts.size - 1]) * if last < 1 { 10 } else { last.units }
}

// A count under 1 is taken as 1, or a single 0 would hide every other count in the mean.
fn tenths_in_mean(count: Count) -> Int { max(count.units, 10) }

// This uses whole numbers, since logarithms would round a mean that's at its limit either way.
fn is_mean_over(counts: [Count], limit: CountLimit) -> Bool {
  claim result == (product_in_tenths(counts) > big.power(limit.units, counts.size))

  var product = Nat.from_u64(1)
  for at, count in counts {
    invariant product.value() == product_in_tenths(counts[..at])

    product = product.mul(Nat.from_u64(u64(tenths_in_mean(count))))
  }

  product.compare(Nat.from_u64(u64(limit.units)).pow(counts.size)) > 0
}

// This is for people to read. No verdict depends on it.
fn rounded_mean(counts: [Count]) -> Hundredths? {
  if counts.is_empty() { return none }
  mean_log = counts.sum(count => F64(tenths_in_mean(count)).ln()) / F64(counts.size)
  Hundredths.from_float(mean_log.exp() / 10.0, :half_even)
}
