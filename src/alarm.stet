// A count that's over a bay's alarm declares an emergency at its station.
import server/store
import ./bay { Bay, Station }
import ./emergency { Emergencies, Emergency, Ending, Terms }
import ./quality { Alarm }
import ./sample { Sample, Samples }

pub type Part = declared | joined

// The part that each count has in an alarm, by the bay, the alarm's id and the sample's. An alarm
// may have any number, so they're on disk.
pub type AlarmCounts = store.Table<(Text, Text, Text), Part, store.OnDisk>

pub data Entry { id: Text, sample: Sample }

// Whether all that has changed is that this bay has new waiting alarms, or ones that end later.
pub spec fn only_raises(was: Emergencies, now: Emergencies, bay: Str) -> Bool {
  now.has_same_origin(was) and every key: (Text, Text) {
    now.row(key) == was.row(key)
      or (key.0 == bay and now.row(key) is some(raised) and is_raised_from(raised, was.row(key)))
  }
}

spec fn is_raised_from(raised: Emergency, was: Emergency?) -> Bool {
  raised.alarm_station is not none
    and raised.cleared_through is none
    and raised.withdrawal is none
    and raised.ending is some(ending)
    and match was {
      none => true
      some(earlier) => earlier.ending is some(first)
        and first.at < ending.at
        and first.by == ending.by
        and raised == Emergency { ..earlier, ending }
    }
}

// `batch` has just been entered. `ids` has a new one for each of its samples, in rising order.
pub fn raise_alarms(
  edit emergencies: Emergencies,
  edit counts: AlarmCounts,
  bay: Str,
  layout: Bay,
  batch: [Entry],
  ids: [Text],
) {
  require ids.size == batch.size
  claim only_raises(old emergencies, emergencies, bay)

  alarm = layout.limits.alarm else return
  for at, entry in batch.sorted_by(entry => entry.sample.taken_at) {
    sample = entry.sample
    if sample.count > alarm.count and sample.entered.at < sample.too_old_at(layout.limits) {
      station = layout.stations.first_where(it => it.name == sample.station)
        else panic("the sample was accepted")
      (id, part) = raise(edit emergencies, bay, ids[at], alarm, station, sample)
      counts.insert((bay, id, entry.id), part)
    }
  }
}

// Returns the id of the alarm that the count is now part of.
fn raise(
  edit emergencies: Emergencies,
  bay: Str,
  id: Str,
  alarm: Alarm,
  station: Station,
  sample: Sample,
) -> (Text, Part) {
  claim only_raises(old emergencies, emergencies, bay)

  earlier = emergencies.all_with_key(it => it.alarms, (bay, station.name)).reversed().limit(1)
  if earlier.to_list() is [(key, newest)]
      and newest.stage() is :waiting
      and newest.ending is some(ending) {
    if sample.taken_at > ending.at {
      emergencies.put(key, Emergency { ..newest, ending: Ending { ..ending, at: sample.taken_at } })
    }

    return (key.1, :joined)
  }

  Alarm { reach, wait_hours, clean_samples, .. } = alarm
  emergencies.insert((bay, id), Emergency {
    terms: Terms {
      reason: "alarm",
      at: station.at,
      reach,
      began_at: sample.taken_at,
      wait_hours,
      clean_samples,
    },
    declared: sample.entered,
    alarm_station: station.name,
    ending: Ending { at: sample.taken_at, by: sample.entered },
  })

  (id, :declared)
}

// The alarm `id` has just been withdrawn. If that leaves any of its counts, this declares the alarm
// `new_id` for them.
pub fn replace_alarm(
  edit emergencies: Emergencies,
  edit counts: AlarmCounts,
  samples: Samples,
  bay: Str,
  id: Str,
  new_id: Str,
) {
  withdrawn = emergencies.get((bay, id)) else panic("it was just withdrawn")
  left = counts_left(counts, samples, bay, id)
  first = left.min_by(entry => entry.sample.taken_at) else return
  last = left.max_by(entry => entry.sample.taken_at) else return
  emergencies.insert((bay, new_id), Emergency {
    terms: Terms { ..withdrawn.terms, began_at: first.sample.taken_at },
    declared: first.sample.entered,
    alarm_station: withdrawn.alarm_station,
    ending: Ending { at: last.sample.taken_at, by: first.sample.entered },
  })

  for entry in left {
    counts.insert((bay, new_id, entry.id), if entry.id == first.id { :declared } else { :joined })
  }
}

// A withdrawal takes back an alarm's void counts, or if none is void, the one that declared it.
fn counts_left(counts: AlarmCounts, samples: Samples, bay: Str, alarm_id: Str) -> List<Entry> {
  all = counts.all().under((bay, alarm_id)).to_list().map((((_, _, id), part)) => {
    (Entry { id, sample: samples.get((bay, id)) else panic("no count is removed") }, part)
  })

  has_void = all.any(((entry, _)) => entry.sample.voided is not none)
  all
    .filter(((entry, part)) => if has_void { entry.sample.voided is none } else { part is :joined })
    .map(((entry, _)) => entry)
}
