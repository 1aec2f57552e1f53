// A count that's over a bay's alarm declares an emergency at its station.
import server/store
import ./bay { Bay, Station }
import ./emergency { Emergencies, Emergency, Ending, Terms }
import ./quality { Alarm }
import ./sample { Entry, Sample, Samples }

pub type Part = declared | joined

// The part that each count has in an alarm, by the bay, the alarm's id and the sample's. An alarm
// may have any number, so they're on disk.
pub type AlarmCounts = store.Table<(Text, Text, Text), Part, store.OnDisk>

// Whether all that has changed is that this bay has new waiting alarms, or ones that end later.
pub spec fn only_raises(was: Emergencies, now: Emergencies, bay: Str) -> Bool {
  now.has_same_origin(was) and every key: (Text, Text) {
    now.row(key) == was.row(key)
      or (key.0 == bay and now.row(key) is some(raised) and is_raised_from(raised, was.row(key)))
  }
}

spec fn is_raised_from(raised: Emergency, was: Emergency?) -> Bool {
  raised.alarm_station is not none
    and raised.cleared_through is none
    and raised.withdrawal is none
    and raised.ending is some(ending)
    and match was {
      none => true
      some(earlier) => earlier.ending is some(first)
        and first.at < ending.at
        and first.by == ending.by
        and raised == Emergency { ..earlier, ending }
    }
}

// Whether every count that was in an alarm still is.
pub spec fn keeps_counts(had: AlarmCounts, counts: AlarmCounts) -> Bool {
  counts.has_same_origin(had)
    and every key: (Text, Text, Text) { had.row(key) is none or counts.row(key) == had.row(key) }
}

// Whether it's one of this alarm's counts, and withdrawing the alarm doesn't take it back.
pub spec fn is_left(
  counts: AlarmCounts,
  samples: Samples,
  bay: Str,
  alarm_id: Str,
  id: Str,
) -> Bool {
  counts.row((bay, alarm_id, id)) is some(part)
    and samples.row((bay, id)) is some(sample)
    and sample.voided is none
    and (part is :joined or any other: Text {
      counts.row((bay, alarm_id, other)) is not none
        and samples.row((bay, other)) is some(mistaken)
        and mistaken.voided is not none
    })
}

// Whether it closes the same water as the `withdrawn` alarm, and can only be cleared as that could,
// on samples that are taken a full wait after this one.
pub spec fn takes_over(alarm: Emergency?, withdrawn: Emergency, sample: Sample?) -> Bool {
  alarm is some(new)
    and new.withdrawal is none
    and new.alarm_station == withdrawn.alarm_station
    and new.terms == Terms { ..withdrawn.terms, began_at: new.terms.began_at }
    and new.ending is some(ending)
    and sample is some(count)
    and new.terms.began_at <= count.taken_at <= ending.at
}

// `batch` has just been entered. `ids` has a new one for each of its samples, in rising order.
pub fn raise_alarms(
  edit emergencies: Emergencies,
  edit counts: AlarmCounts,
  bay: Str,
  layout: Bay,
  batch: [Entry],
  ids: [Text],
) {
  require ids.size == batch.size
  claim only_raises(old emergencies, emergencies, bay)
  claim keeps_counts(old counts, counts)

  alarm = layout.limits.alarm else return
  for at, entry in batch.sorted_by(entry => entry.sample.taken_at) {
    sample = entry.sample
    if sample.count > alarm.count and sample.entered.at < sample.too_old_at(layout.limits) {
      station = layout.stations.first_where(it => it.name == sample.station)
        else panic("the sample was accepted")
      (id, part) = raise(edit emergencies, bay, ids[at], alarm, station, sample)
      counts.insert((bay, id, entry.id), part)
    }
  }
}

// Returns the id of the alarm that the count is now part of.
fn raise(
  edit emergencies: Emergencies,
  bay: Str,
  id: Str,
  alarm: Alarm,
  station: Station,
  sample: Sample,
) -> (Text, Part) {
  claim only_raises(old emergencies, emergencies, bay)

  earlier = emergencies.all_with_key(it => it.alarms, (bay, station.name)).reversed().limit(1)
  if earlier.to_list() is [(key, newest)]
      and newest.stage() is :waiting
      and newest.ending is some(ending) {
    if sample.taken_at > ending.at {
      emergencies.put(key, Emergency { ..newest, ending: Ending { ..ending, at: sample.taken_at } })
    }

    return (key.1, :joined)
  }

  Alarm { reach, wait_hours, clean_samples, .. } = alarm
  terms = Terms {
    reason: "alarm",
    at: station.at,
    reach,
    began_at: sample.taken_at,
    wait_hours,
    clean_samples,
  }

  emergencies.insert((bay, id), new_alarm(terms, station.name, sample, sample.taken_at))
  (id, :declared)
}

// An alarm is declared and ended by whoever entered its `first` count. It lasts from when that was
// taken until its last one was.
fn new_alarm(terms: Terms, station: Text?, first: Sample, last_taken_at: Moment) -> Emergency {
  Emergency {
    terms: Terms { ..terms, began_at: first.taken_at },
    declared: first.entered,
    alarm_station: station,
    ending: Ending { at: last_taken_at, by: first.entered },
  }
}

// The alarm `id` has just been withdrawn. If that leaves any of its counts, this declares the alarm
// `new_id` for them.
pub fn replace_alarm(
  edit emergencies: Emergencies,
  edit counts: AlarmCounts,
  samples: Samples,
  bay: Str,
  id: Str,
  new_id: Str,
) {
  claim keeps_counts(old counts, counts)
  claim emergencies.differs_only_at(old emergencies, (bay, new_id))
  claim emergencies.row((bay, new_id)) == (old emergencies).row((bay, new_id))
    or ((old emergencies).row((bay, new_id)) is none
      and emergencies.row((bay, new_id)) is some(new)
      and new.stage() is :waiting)
  claim every count: Text {
    if is_left(old counts, samples, bay, id, count) {
      counts.row((bay, new_id, count)) is not none
        and (old emergencies).row((bay, id)) is some(withdrawn)
        and takes_over(emergencies.row((bay, new_id)), withdrawn, samples.row((bay, count)))
    }
  }

  withdrawn = emergencies.get((bay, id)) else panic("it was just withdrawn")
  left = counts_left(counts, samples, bay, id).sorted_by(entry => entry.sample.taken_at)
  if left.is_empty() { return }
  (first, last) = (left[0], left[left.size - 1])
  heir = new_alarm(withdrawn.terms, withdrawn.alarm_station, first.sample, last.sample.taken_at)
  emergencies.insert((bay, new_id), heir)
  for entry in left {
    counts.insert((bay, new_id, entry.id), if entry.id == first.id { :declared } else { :joined })
  }
}

// A withdrawal takes back an alarm's void counts, or if none is void, the one that declared it.
fn counts_left(counts: AlarmCounts, samples: Samples, bay: Str, alarm_id: Str) -> List<Entry> {
  claim every entry in result { samples.row((bay, entry.id)) == entry.sample }
  claim every id: Text {
    if is_left(counts, samples, bay, alarm_id, id) {
      any entry in result { entry.id == id }
    }
  }

  all = counts.all().under((bay, alarm_id)).to_list().map((((_, _, id), part)) => {
    (Entry { id, sample: samples.get((bay, id)) else panic("no count is removed") }, part)
  })

  has_void = all.any(((entry, _)) => entry.sample.voided is not none)
  all
    .filter(((entry, part)) => if has_void { entry.sample.voided is none } else { part is :joined })
    .map(((entry, _)) => entry)
}
