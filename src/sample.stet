// The laboratory's counts, and which of them make up a station's recent history.
import server/store
import ./bay { Words }
import ./chart { History }
import ./quality { Count, Limits, SampleTotal }
import ./roles { Stamp }

pub data Voiding { reason: Words, by: Stamp }

// A sample is valid unless it has been voided.
pub data Sample {
  station: Text,
  taken_at: Moment,
  count: Count,
  entered: Stamp,
  voided: Voiding? = none,
}

pub data Entry { id: Text, sample: Sample }

// Each is by bay, station and time taken.
pub data SampleIndexes {
  taken: store.Index<(Text, Text, Moment)>,
  valid: store.Index<(Text, Text, Moment)>,
}

pub SampleIndexes is store.Indexes<(Text, Text), Sample> {
  fn add_keys(edit self, key: (Text, Text), sample: Sample) {
    @taken.add((key.0, sample.station, sample.taken_at))

    // It's unique, so that one sample sent twice can't make up a station's numbers.
    if sample.voided is none { @valid.add_unique((key.0, sample.station, sample.taken_at)) }
  }
}

// By bay and id.
pub type Samples = store.Table<(Text, Text), Sample, store.InMemory, SampleIndexes>

spec fn day_number(time: Moment) -> Int { time.micros().floor_div(86_400_000_000) }

// Samples grow too old at midnight UTC, so that time alone changes a map at most once a day.
pub fn Sample.too_old_at(self, limits: Limits) -> Moment {
  // This is for any clock within 9,000 years of 1970.
  claim every now: Moment {
    if now.micros().abs() < 1 << 58 {
      (now < result) == (day_number(now) - day_number(@taken_at) <= limits.max_age_days)
    }
  }

  (@taken_at + 24h * (limits.max_age_days + 1)).round_down(24h)
}

// Whether the row at `key` is one of this station's own samples, and hasn't been voided.
pub spec fn is_valid_at(samples: Samples, key: (Text, Text), bay: Str, station: Str) -> Bool {
  key.0 == bay
    and samples.row(key) is some(sample)
    and sample.station == station
    and sample.voided is none
}

pub spec fn Sample.is_valid_in(self, samples: Samples, bay: Str, station: Str) -> Bool {
  any key: (Text, Text) {
    is_valid_at(samples, key, bay, station) and samples.row(key) == self
  }
}

// The order is strict, so none of them comes twice.
pub spec fn is_newest_first(chosen: [Sample]) -> Bool {
  every at, sample in chosen {
    every earlier in 0..at { chosen[earlier].taken_at > sample.taken_at }
  }
}

// Whether `chosen` has the sample from this time, or else is full of later ones.
pub spec fn accounts_for(chosen: [Sample], taken_at: Moment, limits: Limits) -> Bool {
  (any sample in chosen { sample.taken_at == taken_at })
    or (chosen.size == limits.max_samples and every sample in chosen { sample.taken_at > taken_at })
}

// Whether `chosen` is what a station should be judged on at `now`: its latest valid samples that
// aren't too old, all of them and no others.
pub spec fn is_evidence(
  chosen: [Sample],
  samples: Samples,
  bay: Str,
  station: Str,
  limits: Limits,
  now: Moment,
) -> Bool {
  opaque
  chosen.size <= limits.max_samples
    and is_newest_first(chosen)
    and (every sample in chosen {
      sample.is_valid_in(samples, bay, station) and now < sample.too_old_at(limits)
    })
    and every key: (Text, Text) {
      if is_valid_at(samples, key, bay, station)
          and samples.row(key) is some(sample)
          and now < sample.too_old_at(limits) {
        accounts_for(chosen, sample.taken_at, limits)
      }
    }
}

pub spec fn counts_of(chosen: [Sample]) -> [Count] { chosen.map(sample => sample.count) }

pub fn recent_history(
  samples: Samples,
  bay: Str,
  station: Str,
  limits: Limits,
  now: Moment,
) -> History {
  claim any chosen: List<Sample> {
    is_evidence(chosen, samples, bay, station, limits, now) and sums_up(result, chosen, limits)
  }

  recent = recent_samples(samples, bay, station, limits, now)
  History {
    counts: recent.map(entry => entry.sample.count),
    changes_at: recent.last().map(oldest => oldest.sample.too_old_at(limits)),
  }
}

// Whether `history` has these samples' counts, and changes when the first of them grows too old.
pub spec fn sums_up(history: History, chosen: [Sample], limits: Limits) -> Bool {
  history.counts == counts_of(chosen) and match history.changes_at {
    none => chosen.is_empty()
    some(time) => (any sample in chosen { sample.too_old_at(limits) == time })
      and every sample in chosen { time <= sample.too_old_at(limits) }
  }
}

fn recent_samples(
  samples: Samples,
  bay: Str,
  station: Str,
  limits: Limits,
  now: Moment,
) -> List<Entry> {
  claim is_evidence(samples_of(result), samples, bay, station, limits, now)

  var recent = latest_valid(samples, bay, station, limits.max_samples)
  recent.retain(entry => now < entry.sample.too_old_at(limits))
  recent
}

// A station's latest valid samples, newest first, however old they are.
pub fn latest_valid(samples: Samples, bay: Str, station: Str, most: SampleTotal) -> List<Entry> {
  claim result.size <= most and is_newest_first(samples_of(result))
  claim every entry in result {
    is_valid_at(samples, (bay, entry.id), bay, station)
      and samples.row((bay, entry.id)) == entry.sample
  }

  // One is only left out to make room for others, which are no earlier.
  claim every key: (Text, Text) {
    if is_valid_at(samples, key, bay, station) and samples.row(key) is some(sample) {
      (any entry in result { entry.id == key.1 })
        or (result.size == most
          and every entry in result { sample.taken_at <= entry.sample.taken_at })
    }
  }

  latest = latest_keys(samples, bay, station, most)
    .map(key => Entry { id: key.1, sample: samples.get(key) else panic("it was just found") })

  // The store keeps the index unique, but doesn't tell a proof so.
  for at in 1..latest.size {
    if latest[at - 1].sample.taken_at == latest[at].sample.taken_at { panic("a sample came twice") }
  }

  latest
}

spec fn samples_of(entries: [Entry]) -> [Sample] { entries.map(entry => entry.sample) }

spec fn is_no_later(samples: Samples, key: (Text, Text), other: (Text, Text)) -> Bool {
  samples.row(key) is some(a) and samples.row(other) is some(b) and a.taken_at <= b.taken_at
}

fn latest_keys(samples: Samples, bay: Str, station: Str, most: SampleTotal) -> List<(Text, Text)> {
  claim result.size <= most
  claim every key in result { is_valid_at(samples, key, bay, station) }
  claim every at, key in result {
    every earlier in 0..at { is_no_later(samples, key, result[earlier]) }
  }

  claim every key: (Text, Text) {
    if is_valid_at(samples, key, bay, station) and not result.has(key) { result.size == most }
  }

  claim every key: (Text, Text) {
    if is_valid_at(samples, key, bay, station) and not result.has(key) {
      every other in result { is_no_later(samples, key, other) }
    }
  }

  samples.all_by(it => it.valid).under((bay, station)).reversed().limit(most).keys()
}

pub fn was_ever_sampled(samples: Samples, bay: Str, station: Str) -> Bool {
  samples.all_by(it => it.taken).under((bay, station)).limit(1).count() > 0
}
