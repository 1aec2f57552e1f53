// The terms in which the claims describe a clearing. None of this runs.
part of clearing

spec fn is_fresh(terms: Terms, ending: Ending?, taken_at: Moment) -> Bool {
  ending is some(end) and taken_at.micros() >= end.at.micros() + terms.wait_hours * 3_600_000_000
}

spec fn needs(terms: Terms, layout: Bay, station: Station) -> Bool {
  terms.reaches(layout.grid, layout.grid.cell_at(station.at))
}

// The order is strict, so none of them comes twice.
spec fn are_newest_first(chosen: [Reading]) -> Bool {
  every at, reading in chosen {
    every earlier in 0..at { chosen[earlier].taken_at > reading.taken_at }
  }
}

spec fn Reading.is_saved(self, samples: Samples, bay: Str, station: Str) -> Bool {
  samples.row((bay, @id)) is some(sample)
    and sample.voided is none
    and sample.station == station
    and sample.taken_at == @taken_at
    and sample.count == @count
}

// Whether they're valid samples of this station, and none that's left out is later than any of
// them.
spec fn are_latest(chosen: [Reading], samples: Samples, bay: Str, station: Str) -> Bool {
  opaque
  are_newest_first(chosen)
    and (every reading in chosen { reading.is_saved(samples, bay, station) })
    and every key: (Text, Text) {
      if is_valid_at(samples, key, bay, station) and samples.row(key) is some(sample) {
        (any reading in chosen { reading.id == key.1 })
          or every reading in chosen { sample.taken_at <= reading.taken_at }
      }
    }
}

// Whether the station's latest `clean_samples` valid samples are all among `ids`.
spec fn has_latest_of(
  station: Station,
  terms: Terms,
  ids: [Text],
  samples: Samples,
  bay: Str,
) -> Bool {
  any chosen: List<Reading> {
    are_latest(chosen, samples, bay, station.name)
      and chosen.size == terms.clean_samples
      and every reading in chosen { ids.has(reading.id) }
  }
}

// Whether these samples are enough to clear an emergency. They include the latest from every
// station in its water, and each is a valid, fresh and clean one from such a station.
pub spec fn is_cleared_by(
  terms: Terms,
  ending: Ending?,
  ids: [Text],
  samples: Samples,
  bay: Str,
  layout: Bay,
) -> Bool {
  opaque
  ids.size > 0
    and (every station in layout.stations {
      if needs(terms, layout, station) { has_latest_of(station, terms, ids, samples, bay) }
    })
    and every id in ids {
      samples.row((bay, id)) is some(sample)
        and sample.voided is none
        and is_fresh(terms, ending, sample.taken_at)
        and sample.count <= layout.limits.high
        and any station in layout.stations {
          station.name == sample.station and needs(terms, layout, station)
        }
    }
}

// Whether each is valid, and was taken between the end of the wait and `newest`.
spec fn are_standing(
  ids: [Text],
  terms: Terms,
  ending: Ending?,
  newest: Moment,
  samples: Samples,
  bay: Str,
) -> Bool {
  every id in ids {
    samples.row((bay, id)) is some(sample)
      and sample.voided is none
      and is_fresh(terms, ending, sample.taken_at)
      and sample.taken_at <= newest
  }
}

// Whether `late` is a high count, which was taken after one of its own station's samples in `ids`,
// and no later than one of any station's.
pub spec fn is_high_among(
  late: Sample,
  ids: [Text],
  samples: Samples,
  bay: Str,
  limits: Limits,
) -> Bool {
  late.count > limits.high
    and (any id in ids {
      samples.row((bay, id)) is some(sample)
        and sample.station == late.station
        and sample.taken_at < late.taken_at
    })
    and any id in ids {
      samples.row((bay, id)) is some(sample) and late.taken_at <= sample.taken_at
    }
}

// Whether just the cleared emergencies name their samples, and none of those has been voided.
pub spec fn clearings_stand(
  emergencies: Emergencies,
  clearings: Clearings,
  samples: Samples,
) -> Bool {
  opaque
  every key: (Text, Text) {
    if emergencies.row(key) is some(found) and found.cleared_through is some(newest) {
      clearings.row(key) is some(ids)
        and ids.size > 0
        and are_standing(ids, found.terms, found.ending, newest, samples, key.0)
    } else {
      clearings.row(key) is none
    }
  }
}

// Whether all that has changed is that some of the bay's emergencies were rightly cleared.
pub spec fn only_clears(
  was: Emergencies,
  had: Clearings,
  emergencies: Emergencies,
  clearings: Clearings,
  samples: Samples,
  bay: Str,
  layout: Bay,
) -> Bool {
  every key: (Text, Text) {
    (emergencies.row(key) == was.row(key) and clearings.row(key) == had.row(key))
      or (key.0 == bay
        and emergencies.row(key) is some(cleared)
        and cleared.withdrawal is none
        and was.row(key) == Emergency { ..cleared, cleared_through: none }
        and clearings.row(key) is some(ids)
        and is_cleared_by(cleared.terms, cleared.ending, ids, samples, bay, layout))
  }
}

// Whether all that has changed is that some of the bay's emergencies are no longer cleared. After a
// voiding, each of those was cleared on that sample.
pub spec fn only_undoes(
  was: Emergencies,
  had: Clearings,
  emergencies: Emergencies,
  clearings: Clearings,
  bay: Str,
  doubt: Doubt,
) -> Bool {
  every key: (Text, Text) {
    (emergencies.row(key) == was.row(key) and clearings.row(key) == had.row(key))
      or (key.0 == bay
        and was.row(key) is some(cleared)
        and cleared.cleared_through is not none
        and had.row(key) is some(ids)
        and (if doubt is :voiding(voided) { ids.has(voided.id) } else { true })
        and emergencies.row(key) == Emergency { ..cleared, cleared_through: none }
        and clearings.row(key) is none)
  }
}

// Whether this clearing doesn't rest on the voided sample, or none of the high counts was taken
// between one of its station's samples in the clearing and the newest.
spec fn is_undisturbed(
  emergencies: Emergencies,
  clearings: Clearings,
  samples: Samples,
  key: (Text, Text),
  doubt: Doubt,
) -> Bool {
  found = emergencies.row(key) else return true
  newest = found.cleared_through else return true
  ids = clearings.row(key) else return true
  match doubt {
    :voiding(voided) => not (ids.has(voided.id)
      and is_fresh(found.terms, found.ending, voided.sample.taken_at)
      and voided.sample.taken_at <= newest)
    :high_counts(highs) => every id in ids {
      every high in highs {
        not (samples.row((key.0, id)) is some(sample)
          and is_fresh(found.terms, found.ending, sample.taken_at)
          and sample.station == high.station
          and sample.taken_at < high.taken_at <= newest)
      }
    }
  }
}

pub spec fn are_records(records: [Record], samples: Samples, bay: Str, layout: Bay) -> Bool {
  records.size == layout.stations.size and every at, record in records {
    record.station == layout.stations[at]
      and are_latest(record.latest, samples, bay, record.station.name)
  }
}

// Whether its water has a station, and every station there is satisfied.
spec fn is_ready(emergency: Emergency, layout: Bay, records: [Record]) -> Bool {
  (any record in records { needs(emergency.terms, layout, record.station) })
    and every record in records {
      if needs(emergency.terms, layout, record.station) {
        record.satisfies(emergency, layout.limits)
      }
    }
}

// Whether they're just the latest samples that it asks of the stations in its water.
spec fn are_grounds(
  grounds: [Reading],
  emergency: Emergency,
  layout: Bay,
  records: [Record],
) -> Bool {
  (every record in records {
    if needs(emergency.terms, layout, record.station) {
      every reading in record.latest.first_items(emergency.terms.clean_samples) {
        grounds.has(reading)
      }
    }
  })
    and every reading in grounds {
      any record in records {
        needs(emergency.terms, layout, record.station)
          and record.latest.first_items(emergency.terms.clean_samples).has(reading)
      }
    }
}

proof fn fewer_are_latest(chosen: [Reading], size: Size, samples: Samples, bay: Str, station: Str) {
  require are_latest(chosen, samples, bay, station)
  claim are_latest(chosen.first_items(size), samples, bay, station)
}

proof fn grounds_suffice(
  grounds: [Reading],
  ids: [Text],
  newest: Moment,
  emergency: Emergency,
  records: [Record],
  samples: Samples,
  bay: Str,
  layout: Bay,
) {
  require are_records(records, samples, bay, layout), is_ready(emergency, layout, records)
  require grounds.size > 0, are_grounds(grounds, emergency, layout, records)
  require ids == grounds.map(reading => reading.id)
  require every reading in grounds { reading.taken_at <= newest }
  claim is_cleared_by(emergency.terms, emergency.ending, ids, samples, bay, layout)
  claim are_standing(ids, emergency.terms, emergency.ending, newest, samples, bay)

  prove every record in records {
    if needs(emergency.terms, layout, record.station) {
      has_latest_of(record.station, emergency.terms, ids, samples, bay)
    }
  } by {
    fewer_are_latest(
      record.latest, emergency.terms.clean_samples, samples, bay, record.station.name,
    )
  }
}
