// A count that's over a bay's alarm declares an emergency at its station.
import ./bay { Bay, Station }
import ./emergency { Emergencies, Emergency, Ending, Terms }
import ./quality { Alarm }
import ./sample { Sample }

// Whether all that has changed is that this bay has new waiting alarms, or ones that end later.
pub spec fn only_raises(was: Emergencies, now: Emergencies, bay: Str) -> Bool {
  now.has_same_origin(was) and every key: (Text, Text) {
    now.row(key) == was.row(key)
      or (key.0 == bay and now.row(key) is some(raised) and is_raised_from(raised, was.row(key)))
  }
}

spec fn is_raised_from(raised: Emergency, was: Emergency?) -> Bool {
  raised.alarm_station is not none
    and raised.cleared_through is none
    and raised.withdrawal is none
    and raised.ending is some(ending)
    and match was {
      none => true
      some(earlier) => earlier.ending is some(first)
        and first.at < ending.at
        and first.by == ending.by
        and raised == Emergency { ..earlier, ending }
    }
}

// `batch` has just been entered. `ids` has a new one for each of its samples, in rising order.
pub fn raise_alarms(
  edit emergencies: Emergencies,
  bay: Str,
  layout: Bay,
  batch: [Sample],
  ids: [Text],
) {
  require ids.size == batch.size
  claim only_raises(old emergencies, emergencies, bay)

  alarm = layout.limits.alarm else return
  for at, sample in batch.sorted_by(sample => sample.taken_at) {
    if sample.count > alarm.count and sample.entered.at < sample.too_old_at(layout.limits) {
      station = layout.stations.first_where(it => it.name == sample.station)
        else panic("the sample was accepted")
      raise(edit emergencies, bay, ids[at], alarm, station, sample)
    }
  }
}

fn raise(
  edit emergencies: Emergencies,
  bay: Str,
  id: Str,
  alarm: Alarm,
  station: Station,
  sample: Sample,
) {
  claim only_raises(old emergencies, emergencies, bay)

  earlier = emergencies.all_with_key(it => it.alarms, (bay, station.name)).reversed().limit(1)
  if earlier.to_list() is [(key, newest)]
      and newest.stage() is :waiting
      and newest.ending is some(ending) {
    if sample.taken_at > ending.at {
      emergencies.put(key, Emergency { ..newest, ending: Ending { ..ending, at: sample.taken_at } })
    }

    return
  }

  Alarm { reach, wait_hours, clean_samples, .. } = alarm
  emergencies.insert((bay, id), Emergency {
    terms: Terms {
      reason: "alarm",
      at: station.at,
      reach,
      began_at: sample.taken_at,
      wait_hours,
      clean_samples,
    },
    declared: sample.entered,
    alarm_station: station.name,
    ending: Ending { at: sample.taken_at, by: sample.entered },
  })
}
