import ./fixtures { usual }
import ./quality { Tenths }

fn record(
  edit samples: Samples,
  bay: Str,
  station: Str,
  after: Duration,
  count: Count,
  is_void: Bool = false,
) {
  by = Stamp { member_id: "1", name: "lab", at: Moment.epoch() }
  voided = if is_void { some(Voiding { reason: "warm", by }) } else { none }
  sample = Sample { station, taken_at: Moment.epoch() + after, count, entered: by, voided }
  samples.insert((bay, "{samples.size()}"), sample)
}

test "a history has the station's own latest valid samples, whatever order they were entered in" {
  var samples: Samples = store.Table()
  for hour in [5, 1, 4, 3, 2] {
    record(edit samples, "cove", "s1", 1h * hour, Tenths.units(hour * 10))
  }

  record(edit samples, "cove", "s1", 6h, 66, is_void: true)
  record(edit samples, "cove", "s10", 7h, 77)
  record(edit samples, "cove2", "s1", 8h, 88)
  history =
    recent_history(samples, "cove", "s1", Limits { ..usual, max_samples: 3 }, Moment.epoch() + 9h)
  expect history.counts == [5, 4, 3]
}

test "a sample counts until the end of its last day" {
  var samples: Samples = store.Table()
  record(edit samples, "cove", "s1", each(0h, 24h - 1ms), 1)
  record(edit samples, "cove", "s1", 24h, 2)
  (limits, end) = (Limits { ..usual, max_age_days: 2 }, Moment.epoch() + 72h)
  expect recent_history(samples, "cove", "s1", limits, end - 1ms)
    == History { counts: [2, 1], changes_at: end }
  expect recent_history(samples, "cove", "s1", limits, end)
    == History { counts: [2], changes_at: end + 24h }
}

test "days end at midnight before 1970 too" {
  var samples: Samples = store.Table()
  record(edit samples, "cove", "s1", 0h - each(1us, 24h), 1)
  limits = Limits { ..usual, max_age_days: 1 }
  expect recent_history(samples, "cove", "s1", limits, Moment.epoch())
    == History { counts: [1], changes_at: Moment.epoch() + 24h }
  expect recent_history(samples, "cove", "s1", limits, Moment.epoch() + 24h)
    == History { counts: [] }
}
