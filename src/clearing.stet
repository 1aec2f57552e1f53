// Clearing an emergency, which takes fresh, clean samples at every station in its water.
part grounds

import server/store
import ./bay { Bay, Station }
import ./emergency { Emergencies, Emergency, Ending, Terms }
import ./quality { Count, Limits, max_clean_samples }
import ./sample { Entry, Sample, Samples, is_valid_at, latest_valid }

// The ids of the samples that each cleared emergency was cleared on, by its bay and id. One may
// have 2,000, so they're on disk, where they can't take the room that a count needs.
pub type Clearings = store.Table<(Text, Text), List<Text>, store.OnDisk>

// As much of a sample as a clearing needs. One change may copy hundreds of thousands.
pub data Reading { id: Text, taken_at: Moment, count: Count }

// A station's latest valid samples, newest first, and as many as any emergency could ask for.
pub data Record { station: Station, latest: List<Reading> }

pub fn records_of(samples: Samples, bay: Str, layout: Bay) -> List<Record> {
  claim are_records(result, samples, bay, layout)

  layout.stations.map(station => record_of(samples, bay, station))
}

fn record_of(samples: Samples, bay: Str, station: Station) -> Record {
  claim result.station == station and are_latest(result.latest, samples, bay, station.name)

  latest = latest_valid(samples, bay, station.name, max_clean_samples).map(entry => {
    Reading { id: entry.id, taken_at: entry.sample.taken_at, count: entry.sample.count }
  })

  Record { station, latest }
}

fn Record.satisfies(self, emergency: Emergency, limits: Limits) -> Bool {
  needed = emergency.terms.clean_samples
  @latest.size >= needed and @latest[..needed].all(reading => {
    emergency.is_after_wait(reading.taken_at) and reading.count <= limits.high
  })
}

// The names of the stations that keep it from being cleared.
pub fn waiting_for(emergency: Emergency, layout: Bay, records: [Record]) -> List<Text> {
  if not emergency.holds_water() { return [] }
  water = emergency.terms.water(layout.grid)
  var names = List<Text>()
  for record in records {
    if water[layout.grid.cell_at(record.station.at)]
        and not record.satisfies(emergency, layout.limits) {
      names.push(record.station.name)
    }
  }

  names.sorted()
}

// The samples that it can be cleared on. There are none if it can't be.
fn grounds_for(emergency: Emergency, layout: Bay, records: [Record]) -> List<Reading> {
  claim result.is_empty() != is_ready(emergency, layout, records)
  claim result.is_empty() or are_grounds(result, emergency, layout, records)

  // Finding its water is most of the work, and a count that raises alarms shouldn't wait for that.
  if not records.any(record => record.satisfies(emergency, layout.limits)) { return [] }

  water = emergency.terms.water(layout.grid)
  var grounds = List<Reading>()
  for record in records {
    if water[layout.grid.cell_at(record.station.at)] {
      if not record.satisfies(emergency, layout.limits) { return [] }
      grounds.extend(record.latest[..emergency.terms.clean_samples])
    }
  }

  grounds
}

// Clears each of the bay's waiting emergencies that the samples allow.
pub fn clear_waiting(
  edit emergencies: Emergencies,
  edit clearings: Clearings,
  samples: Samples,
  bay: Str,
  layout: Bay,
) {
  claim emergencies.has_same_origin(old emergencies) and clearings.has_same_origin(old clearings)
  claim only_clears(old emergencies, old clearings, emergencies, clearings, samples, bay, layout)
  claim if clearings_stand(old emergencies, old clearings, samples) {
    clearings_stand(emergencies, clearings, samples)
  }

  waiting = emergencies.all_with_key(it => it.waiting, bay).to_list()
  if waiting.is_empty() { return }
  records = records_of(samples, bay, layout)
  for (key, emergency) in waiting {
    invariant only_clears(
      old emergencies,
      old clearings,
      emergencies,
      clearings,
      samples,
      bay,
      layout,
    )
    invariant if clearings_stand(old emergencies, old clearings, samples) {
      clearings_stand(emergencies, clearings, samples)
    }

    grounds = grounds_for(emergency, layout, records)
    if grounds.map(reading => reading.taken_at).max() is some(newest) {
      ids = grounds.map(reading => reading.id)
      proof grounds_suffice(grounds, ids, newest, emergency, records, samples, bay, layout)
      emergencies.put(key, Emergency { ..emergency, cleared_through: newest })
      clearings.put(key, ids)
    }
  }
}

// What has just happened that may undo a clearing.
pub type Doubt =
  | voiding(Entry)             // It undoes those that rest on the sample.
  | high_counts(List<Sample>)  // Each undoes those whose samples it was taken among.

fn Doubt.samples(self) -> List<Sample> {
  match self {
    :voiding(voided) => [voided.sample]
    :high_counts(highs) => highs
  }
}

// Puts each emergency whose clearing is in doubt back to waiting, so that it's judged again.
pub fn undo_clearings(
  edit emergencies: Emergencies,
  edit clearings: Clearings,
  samples: Samples,
  bay: Str,
  doubt: Doubt,
) {
  claim emergencies.has_same_origin(old emergencies) and clearings.has_same_origin(old clearings)
  claim only_undoes(old emergencies, old clearings, emergencies, clearings, bay, doubt)
  claim every key: (Text, Text) {
    if key.0 == bay { is_undisturbed(emergencies, clearings, samples, key, doubt) }
  }

  // The samples' times rule out most of a bay's past, without a read of the disk.
  doubted = doubt.samples()
  earliest = doubted.map(sample => sample.taken_at).min() else return
  by_station = doubted.group_by(sample => sample.station)
  keys = cleared_since(emergencies, bay, earliest)
  for at, key in keys {
    invariant only_undoes(old emergencies, old clearings, emergencies, clearings, bay, doubt)
    invariant every done in 0..at {
      is_undisturbed(emergencies, clearings, samples, keys[done], doubt)
    }

    emergency = emergencies.get(key) else panic("it was just found")
    if emergency.cleared_through is some(newest)
        and doubted.any(it => emergency.is_after_wait(it.taken_at) and it.taken_at <= newest)
        and clearings.get(key) is some(ids) {
      is_undone = match doubt {
        :voiding(voided) => ids.has(voided.id)
        :high_counts(_) => ids.any(id => is_followed(samples, (bay, id), by_station, newest))
      }

      if is_undone {
        emergencies.put(key, Emergency { ..emergency, cleared_through: none })
        clearings.remove(key)
      }
    }
  }
}

// Whether the sample's station has one of these counts from after it, and no later than `newest`.
fn is_followed(
  samples: Samples,
  key: (Text, Text),
  by_station: Map<Text, List<Sample>>,
  newest: Moment,
) -> Bool {
  sample = samples.get(key) else panic("no count is removed")
  by_station.get(sample.station) is some(highs)
    and highs.any(high => sample.taken_at < high.taken_at <= newest)
}

// The bay's emergencies that were cleared on a sample from `time` or later.
fn cleared_since(emergencies: Emergencies, bay: Str, time: Moment) -> List<(Text, Text)> {
  claim every key in result { key.0 == bay }
  claim every key: (Text, Text) {
    if key.0 == bay
        and emergencies.row(key) is some(found)
        and found.cleared_through is some(newest)
        and time <= newest {
      result.has(key)
    }
  }

  emergencies.all_by(it => it.cleared).from((bay, time)).through(bay).keys()
}
