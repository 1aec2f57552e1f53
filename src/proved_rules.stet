// What is meant by those of `State.rules` that are only proved. None of this runs.
part of state

spec fn has_same_evidence(before: State, after: State, bay: Str) -> Bool {
  after.bays.row(bay) == before.bays.row(bay)
    and agree_on(before.samples, after.samples, bay)
    and has_same_emergencies(before.emergencies, after.emergencies, bay)
}

// A change to a bay's evidence leaves its chart right for `now`. Any other change to the chart
// leaves it right for that moment or an earlier one, from which a reader catches up.
spec fn follows_evidence(before: State, after: State, bay: Str, now: Moment) -> Bool {
  if has_same_evidence(before, after, bay) {
    after.charts.row(bay) == before.charts.row(bay)
      or after.has_chart_for_today_or_earlier(bay, now)
  } else {
    after.has_chart_for_this_moment(bay, now)
  }
}

// Each cell that opens is clean on a chart that's right at `now`.
spec fn opens_only_clean(before: State, after: State, bay: Str, now: Moment) -> Bool {
  before.charts.row(bay) is some(was)
    and after.charts.row(bay) is some(chart)
    and (chart.opens_nothing_since(was) or any basis: Chart {
      after.is_right_at(bay, basis, now) and every cell in 0..chart.statuses.size {
        if chart.is_open(cell) {
          was.is_open(cell) or basis.statuses.get(cell) == :closed_in_review
        }
      }
    })
}

// If the emergency is cleared, either it already was on the same samples, or they're enough now.
spec fn clears_rightly(before: State, after: State, key: (Text, Text)) -> Bool {
  found = after.emergencies.row(key) else return true
  found.cleared_through is none
    or (before.emergencies.row(key) == found
      and before.clearings.row(key) == after.clearings.row(key))
    or after.has_grounds_for(key)
}

// Whether the samples that the emergency is cleared on are enough, as the evidence stands.
spec fn State.has_grounds_for(self, key: (Text, Text)) -> Bool {
  @emergencies.row(key) is some(found)
    and @bays.row(key.0) is some(layout)
    and @clearings.row(key) is some(ids)
    and is_cleared_by(found.terms, found.ending, ids, @samples, key.0, layout)
}

// A new high count that was taken among the samples that cleared an emergency has it judged again.
spec fn heeds_late_counts(before: State, after: State, key: (Text, Text)) -> Bool {
  every late_key: (Text, Text) {
    if late_key.0 == key.0
        and before.samples.row(late_key) is none
        and after.samples.row(late_key) is some(late)
        and before.clearings.row(key) is some(ids)
        and after.bays.row(key.0) is some(layout)
        and is_high_among(late, ids, after.samples, key.0, layout.limits) {
      after.clearings.row(key) is none or after.has_grounds_for(key)
    }
  }
}

// If this change withdraws the alarm, each count that it doesn't take back is in another.
spec fn hands_on_counts(before: State, after: State, key: (Text, Text)) -> Bool {
  was = before.emergencies.row(key) else return true
  now = after.emergencies.row(key) else return true
  was.withdrawal is not none or now.withdrawal is none or any heir: Text {
    every id: Text {
      if is_left(before.alarm_counts, before.samples, key.0, key.1, id) {
        after.alarm_counts.row((key.0, heir, id)) is not none
          and takes_over(after.emergencies.row((key.0, heir)), was, before.samples.row((key.0, id)))
      }
    }
  }
}

// A new store has no bays, so this holds of every bay, however the clock moves.
pub proof fn every_bay_keeps_a_right_chart(before: State, after: State, bay: Str, now: Moment) {
  require follows_evidence(before, after, bay, now)
  require before.bays.row(bay) is none or before.has_chart_for_some_day(bay)
  claim after.bays.row(bay) is none or after.has_chart_for_some_day(bay)
}
