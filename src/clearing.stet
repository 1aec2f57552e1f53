// Clearing an emergency, which takes fresh, clean samples at every station in its water.
import server/store
import ./bay { Bay, Station }
import ./emergency { Emergencies, Emergency }
import ./quality { Count, Limits, max_clean_samples }
import ./sample { Samples, latest_keys }

// The ids of the samples that each cleared emergency was cleared on, by its bay and id. One may
// have 2,000, so they're on disk, where they can't take the room that a count needs.
pub type Clearings = store.Table<(Text, Text), List<Text>, store.OnDisk>

pub data Reading { id: Text, taken_at: Moment, count: Count }

// A station's latest valid samples, newest first, and as many as any emergency could ask for.
pub data Record { station: Station, latest: List<Reading> }

pub fn records_of(samples: Samples, bay: Str, layout: Bay) -> List<Record> {
  layout.stations.map(station => record_of(samples, bay, station))
}

fn record_of(samples: Samples, bay: Str, station: Station) -> Record {
  latest = latest_keys(samples, bay, station.name, max_clean_samples).map(key => {
    sample = samples.get(key) else panic("it was just found")
    Reading { id: key.1, taken_at: sample.taken_at, count: sample.count }
  })

  Record { station, latest }
}

fn Record.satisfies(self, emergency: Emergency, limits: Limits) -> Bool {
  needed = emergency.terms.clean_samples
  @latest.size >= needed and @latest[..needed].all(reading => {
    emergency.is_after_wait(reading.taken_at) and reading.count <= limits.high
  })
}

// The names of the stations that keep it from being cleared.
pub fn waiting_for(emergency: Emergency, layout: Bay, records: [Record]) -> List<Text> {
  if emergency.stage() is :cleared { return [] }
  water = emergency.terms.water(layout.grid)
  var names = List<Text>()
  for record in records {
    if water[layout.grid.cell_at(record.station.at)]
        and not record.satisfies(emergency, layout.limits) {
      names.push(record.station.name)
    }
  }

  names.sorted()
}

// The samples that it can be cleared on. There are none if it can't be.
fn grounds_for(emergency: Emergency, layout: Bay, records: [Record]) -> List<Reading> {
  // Finding its water is most of the work, and a count that raises alarms shouldn't wait for that.
  if not records.any(record => record.satisfies(emergency, layout.limits)) { return [] }

  water = emergency.terms.water(layout.grid)
  var grounds = List<Reading>()
  for record in records {
    if water[layout.grid.cell_at(record.station.at)] {
      if not record.satisfies(emergency, layout.limits) { return [] }
      grounds.extend(record.latest[..emergency.terms.clean_samples])
    }
  }

  grounds
}

// Clears each of the bay's waiting emergencies that the samples allow.
pub fn clear_waiting(
  edit emergencies: Emergencies,
  edit clearings: Clearings,
  samples: Samples,
  bay: Str,
  layout: Bay,
) {
  waiting = emergencies.all_with_key(it => it.waiting, bay).to_list()
  if waiting.is_empty() { return }
  records = records_of(samples, bay, layout)
  for (key, emergency) in waiting {
    grounds = grounds_for(emergency, layout, records)
    if grounds.map(reading => reading.taken_at).max() is some(newest) {
      emergencies.put(key, Emergency { ..emergency, cleared_through: newest })
      clearings.put(key, grounds.map(reading => reading.id))
    }
  }
}

// Puts each emergency that was cleared on this sample back to waiting, so that it's judged again.
pub fn undo_clearings(
  edit emergencies: Emergencies,
  edit clearings: Clearings,
  bay: Str,
  sample_id: Str,
  taken_at: Moment,
) {
  // The sample's time rules out most of a bay's past, without a read of the disk.
  cleared = emergencies.all_by(it => it.cleared).under(bay).from((bay, taken_at)).to_list()
  for (key, emergency) in cleared {
    if emergency.is_after_wait(taken_at)
        and clearings.get(key) is some(ids)
        and ids.has(sample_id) {
      emergencies.put(key, Emergency { ..emergency, cleared_through: none })
      clearings.remove(key)
    }
  }
}
