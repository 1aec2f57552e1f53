// What it means for a chart to follow the evidence. This is only for proofs, and calls none of the
// code that picks samples, judges a station or spreads a closure.
import ./bay { Bay, Station }
import ./chart { Chart, Report, sites_of }
import ./emergency { Emergencies, is_in_emergency }
import ./grid { Grid }
import ./quality { Limits, meets }
import ./review { Change }
import ./sample { Sample, Samples, counts_of, is_evidence, is_valid_at }
import ./survey { encloses }

// Whether `chart` is right at `now`, and goes stale no later than a sample behind it grows too old.
pub spec fn follows(chart: Chart, samples: Samples, bay: Str, layout: Bay, now: Moment) -> Bool {
  opaque
  chart.shows_verdicts(layout) and every report in chart.reports {
    is_founded(report, chart.stale_at, samples, bay, layout.limits, now)
  }
}

pub spec fn is_founded(
  report: Report,
  stale_at: Moment?,
  samples: Samples,
  bay: Str,
  limits: Limits,
  now: Moment,
) -> Bool {
  any chosen: List<Sample> {
    is_evidence(chosen, samples, bay, report.station.name, limits, now)
      and report.finding.is_true_of(limits, counts_of(chosen))
      and every sample in chosen { stale_at is some(time) and time <= sample.too_old_at(limits) }
  }
}

// A chart stays right until it goes stale.
pub proof fn right_until_stale(
  chart: Chart,
  samples: Samples,
  bay: Str,
  layout: Bay,
  drawn_at: Moment,
  now: Moment,
) {
  about follows(chart, samples, bay, layout, drawn_at), follows(chart, samples, bay, layout, now)

  require follows(chart, samples, bay, layout, drawn_at), drawn_at <= now, not chart.is_stale(now)

  claim follows(chart, samples, bay, layout, now)
}

// Samples only grow too old at midnight, so a chart was also right at the start of its day.
pub proof fn right_all_day(chart: Chart, samples: Samples, bay: Str, layout: Bay, now: Moment) {
  require follows(chart, samples, bay, layout, now)
  claim follows(chart, samples, bay, layout, now.round_down(24h))
}

pub spec fn agree_on(was: Samples, now: Samples, bay: Str) -> Bool {
  every key: (Text, Text) {
    if key.0 == bay { was.row(key) == now.row(key) }
  }
}

// No bay's chart depends on another's samples.
pub proof fn ignores_other_bays(
  chart: Chart,
  was: Samples,
  samples: Samples,
  bay: Str,
  layout: Bay,
  now: Moment,
) {
  about follows(chart, was, bay, layout, now), agree_on(was, samples, bay)

  require follows(chart, was, bay, layout, now), agree_on(was, samples, bay)

  claim follows(chart, samples, bay, layout, now)
}

// Nobody is told that they may harvest in a bay whose samples are all void or too old.
pub proof fn no_harvest_without_samples(
  chart: Chart,
  samples: Samples,
  bay: Str,
  layout: Bay,
  now: Moment,
) {
  require follows(chart, samples, bay, layout, now)
  require every key: (Text, Text) {
    if key.0 == bay and samples.row(key) is some(sample) {
      sample.voided is not none or sample.too_old_at(layout.limits) <= now
    }
  }

  claim not chart.statuses.has(:open)

  nowhere = List.filled(layout.grid.size(), false)
  prove every report in chart.reports { report.finding.verdict is not :passing }
  prove encloses(layout.grid, nowhere, nowhere, sites_of(layout.grid, chart.reports), :passing)
}

// The water is closed at a station whose recent counts are all high, however few they are.
pub proof fn high_counts_close_water(
  chart: Chart,
  samples: Samples,
  layout: Bay,
  station: Station,
  key: (Text, Text),
  now: Moment,
) {
  require follows(chart, samples, key.0, layout, now), layout.stations.has(station)
  require layout.limits.max_percent_high < 100
  require is_valid_at(samples, key, key.0, station.name)
  require samples.row(key) is some(sample) and now < sample.too_old_at(layout.limits)
  require every other: Sample {
    if other.is_valid_in(samples, key.0, station.name) and now < other.too_old_at(layout.limits) {
      other.count > layout.limits.high
    }
  }

  claim chart.statuses.get(layout.grid.cell_at(station.at)) == :closed_polluted

  prove every chosen: List<Sample> {
    if is_evidence(chosen, samples, key.0, station.name, layout.limits, now) {
      not meets(layout.limits, counts_of(chosen))
    }
  } by {
    prove counts_of(chosen).count(count => count > layout.limits.high) == chosen.size
  }
}

// Whether all the water that's in an emergency is closed for that or for pollution, and no other
// is closed for an emergency.
pub spec fn heeds(chart: Chart, emergencies: Emergencies, bay: Str, grid: Grid) -> Bool {
  opaque
  every cell, status in chart.statuses {
    if is_in_emergency(emergencies, bay, grid, cell) {
      status is :closed_emergency | :closed_polluted
    } else {
      status is not :closed_emergency
    }
  }
}

pub spec fn has_same_emergencies(was: Emergencies, now: Emergencies, bay: Str) -> Bool {
  every key: (Text, Text) {
    if key.0 == bay { was.row(key) == now.row(key) }
  }
}

// No bay's chart depends on another's emergencies.
pub proof fn ignores_other_emergencies(
  chart: Chart,
  was: Emergencies,
  now: Emergencies,
  bay: Str,
  grid: Grid,
) {
  about heeds(chart, was, bay, grid), has_same_emergencies(was, now, bay)

  require heeds(chart, was, bay, grid), has_same_emergencies(was, now, bay)

  claim heeds(chart, now, bay, grid)
}

// Nobody is told that they may harvest near a spill, or asked to sign that water open.
pub proof fn no_harvest_near_spill(
  chart: Chart,
  proposed: Change,
  emergencies: Emergencies,
  key: (Text, Text),
  layout: Bay,
  cell: Int,
) {
  require heeds(chart, emergencies, key.0, layout.grid)
  require emergencies.row(key) is some(spill)
    and spill.stage() is :active | :waiting
    and spill.terms.reaches(layout.grid, cell)
  claim not chart.is_open(cell)
  claim if proposed.is_reopening_of(layout, chart) {
    proposed.region.get(cell) != true and not proposed.chart.is_open(cell)
  }
}

// No grower is kept off their beds for an emergency, where every one has been withdrawn or cleared.
pub proof fn no_closure_once_withdrawn(
  chart: Chart,
  emergencies: Emergencies,
  bay: Str,
  grid: Grid,
  cell: Int,
) {
  require heeds(chart, emergencies, bay, grid)
  require every key: (Text, Text) {
    if key.0 == bay and emergencies.row(key) is some(spill) and spill.terms.reaches(grid, cell) {
      spill.stage() is :withdrawn | :cleared
    }
  }

  claim chart.statuses.get(cell) != :closed_emergency
}
