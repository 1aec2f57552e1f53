// Entering and voiding counts, and what that does to a bay's emergencies.
import error
import /src/alarm { raise_alarms }
import /src/bay { Name }
import /src/clearing { undo_clearings }
import /src/quality { Count, Limits }
import /src/roles { Stamp }
import /src/sample { Entry, Sample, Samples, Voiding }
import /src/state { State }
import ./dates { is_credible }

pub data NewSample { station: Name, taken_at: Moment, count: Count }

fn NewSample.stamped(self, entered: Stamp) -> Sample {
  Sample { station: @station, taken_at: @taken_at, count: @count, entered }
}

// `ids` has a new one for each sample, and `alarm_ids` one for the alarm that each may declare.
pub fn enter_batch(
  edit state: State,
  bay: Str,
  batch: [NewSample],
  entered: Stamp,
  ids: [Text],
  alarm_ids: [Text],
) -> List<Entry> {
  entries = enter_all(edit state, bay, ids, batch, entered)
  layout = state.bay(bay)
  raise_alarms(edit state.emergencies, edit state.alarm_counts, bay, layout, entries, alarm_ids)

  // This comes second, so that no count joins an alarm that was cleared when it was entered.
  highs = high_counts(entries, layout.limits)
  undo_clearings(
    edit state.emergencies,
    edit state.clearings,
    state.samples,
    bay,
    :high_counts(highs),
  )
  entries
}

fn high_counts(entries: [Entry], limits: Limits) -> List<Sample> {
  claim every entry in entries {
    if entry.sample.count > limits.high { result.has(entry.sample) }
  }

  entries.filter(entry => entry.sample.count > limits.high).map(entry => entry.sample)
}

fn enter_all(
  edit state: State,
  bay: Str,
  ids: [Text],
  batch: [NewSample],
  entered: Stamp,
) -> List<Entry> {
  require ids.size == batch.size
  claim identical(state, State { ..old state, samples: state.samples })
  claim if succeeds {
    every at, new in batch { new.is_saved_as(state.samples.row((bay, ids[at]))) }
  }

  claim if succeeds {
    result.size == batch.size and every at, entry in result {
      entry == Entry { id: ids[at], sample: batch[at].stamped(entered) }
    }
  }

  claim only_adds(old state.samples, state.samples, bay, entered.at)
  claim every key: (Text, Text) {
    if (old state).samples.row(key) is none and state.samples.row(key) is some(added) {
      any new in batch { added == new.stamped(entered) }
    }
  }

  var entries = List<Entry>()
  for at, new in batch { entries.push(enter(edit state, bay, ids[at], new, entered)) }

  entries
}

fn enter(edit state: State, bay: Str, id: Str, new: NewSample, entered: Stamp) -> Entry {
  // However high a count is, that's never a reason to refuse it.
  claim succeeds
    == (old state.bays.row(bay) is some(layout)
      and layout.has_station(new.station)
      and new.taken_at.round_down(1ms) <= entered.at + 5m
      and not (old state).samples.has_conflict((bay, id), Sample {
        station: new.station,
        taken_at: new.taken_at,
        count: new.count,
        entered,
      }))

  is_known = state.bays.read(bay, layout => layout.has_station(new.station)) == true
  error.check(is_known, "the bay has no such station", code: "unknown_station")
  error.check(
    is_credible(new.taken_at, entered),
    "a sample can't be from the future",
    code: "in_future",
  )
  sample = new.stamped(entered)
  if state.samples.has_conflict((bay, id), sample) {
    fail error.conflict("the station already has a sample from that time", code: "duplicate_sample")
  }

  state.samples.insert((bay, id), sample)
  Entry { id, sample }
}

spec fn NewSample.is_saved_as(self, row: Sample?) -> Bool {
  row is some(saved)
    and saved.voided is none
    and saved.station == @station
    and saved.taken_at == @taken_at
    and saved.count == @count
}

// Whether all that's new is samples of this bay, which aren't dated too far ahead of `time`.
spec fn only_adds(was: Samples, now: Samples, bay: Str, time: Moment) -> Bool {
  now.has_same_origin(was) and every key: (Text, Text) {
    now.row(key) == was.row(key)
      or (key.0 == bay
        and was.row(key) is none
        and now.row(key) is some(added)
        and added.taken_at.round_down(1ms) <= time + 5m)
  }
}

pub fn void(edit state: State, bay: Str, id: Str, voiding: Voiding) -> Entry {
  found = error.found(state.samples.get((bay, id)))
  if found.voided is not none {
    fail error.conflict("it's already void", code: "already_void")
  }

  voided = Entry { id, sample: Sample { ..found, voided: voiding } }
  state.samples.put((bay, id), voided.sample)
  undo_clearings(edit state.emergencies, edit state.clearings, state.samples, bay, :voiding(voided))
  voided
}
