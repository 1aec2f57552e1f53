// The laboratory's counts, and which of them make up a station's recent history.
import time
import server/store
import ./bay { Words }
import ./chart { History }
import ./quality { Count, Limits }
import ./roles { Stamp }

pub data Voiding { reason: Words, by: Stamp }

// A sample is valid unless it has been voided.
pub data Sample {
  station: Text,
  taken_at: Moment,
  count: Count,
  entered: Stamp,
  voided: Voiding? = none,
}

// Each is by bay, station and time taken.
pub data SampleIndexes {
  taken: store.Index<(Text, Text, Moment)>,
  valid: store.Index<(Text, Text, Moment)>,
}

pub SampleIndexes is store.Indexes<(Text, Text), Sample> {
  fn add_keys(edit self, key: (Text, Text), sample: Sample) {
    @taken.add((key.0, sample.station, sample.taken_at))

    // It's unique, so that one sample sent twice can't make up a station's numbers.
    if sample.voided is none { @valid.add_unique((key.0, sample.station, sample.taken_at)) }
  }
}

// By bay and id.
pub type Samples = store.Table<(Text, Text), Sample, store.InMemory, SampleIndexes>

// Samples grow too old at midnight UTC, so that time alone changes a map at most once a day.
fn Sample.too_old_at(self, limits: Limits) -> Moment {
  time.date(@taken_at).start_of_day() + 24h * (limits.max_age_days + 1)
}

pub fn recent_history(
  samples: Samples,
  bay: Str,
  station: Str,
  limits: Limits,
  now: Moment,
) -> History {
  latest = samples.all_by(it => it.valid).under((bay, station)).reversed().limit(limits.max_samples)
  recent = latest.values().filter(sample => now < sample.too_old_at(limits))
  History {
    counts: recent.map(sample => sample.count),
    changes_at: recent.last().map(oldest => oldest.too_old_at(limits)),
  }
}

pub fn was_ever_sampled(samples: Samples, bay: Str, station: Str) -> Bool {
  samples.all_by(it => it.taken).under((bay, station)).limit(1).count() > 0
}
