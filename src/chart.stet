// The harvest map. New evidence can only close water, and `Chart.reopened` is the one way to open
// it.
import server/store
import ./bay { Bay, Line, Station }
import ./grid { Grid, Side }
import ./quality { Count, Finding, Verdict, judge, meets }
import ./reach { Source, any_reaches, water_within }
import ./survey { Condition, Site, has_guard, is_guarded, survey, true_condition }

pub table Status   | symbol: Str | meaning: Str {
  land             | "#"         | "Land"
  open             | "."         | "Open"
  closed_polluted  | "X"         | "Closed: a failing station reaches it"
  closed_unsampled | "?"         | "Closed: too few samples"
  closed_in_review | "R"         | "Closed: clean, and waiting for signatures"
  closed_emergency | "!"         | "Closed: an emergency"
}

pub data Report { station: Station, finding: Finding }

// A station's recent counts, and when the oldest of them stops being recent.
pub data History { counts: List<Count>, changes_at: Moment? = none }

pub type Chart {
  pub readonly width: Side,
  pub readonly statuses: List<Status>,
  pub readonly reports: List<Report> = [],
  pub readonly guarded_lines: List<Line> = [],
  pub readonly stale_at: Moment? = none,  // when one of the samples behind it grows too old

  // The start of the UTC day that it was drawn for. An earlier build didn't record that.
  pub readonly drawn_on: Moment? = none,
}

pub Chart is store.Row

// A new bay is closed.
pub fn Chart.new(grid: Grid) -> Chart {
  claim result.fits(grid) and not result.statuses.has(:open)

  statuses =
    grid.is_water.map(is_water => if is_water { Status.closed_unsampled } else { Status.land })
  Chart { width: grid.width, statuses }
}

// Each cell has one status, which is `land` just where there's no water.
pub spec fn Chart.fits(self, grid: Grid) -> Bool {
  @statuses.size == grid.size()
    and every cell in 0..@statuses.size { (@statuses[cell] is :land) == not grid.is_water[cell] }
}

// Whether it reports on each of the bay's stations, and its cells and lines are as those verdicts
// require.
pub spec fn Chart.shows_verdicts(self, bay: Bay) -> Bool {
  opaque
  sites = sites_of(bay.grid, @reports)
  @statuses.size == bay.grid.size()
    and @reports.size == bay.stations.size
    and (every at, report in @reports { report.station == bay.stations[at] })
    and @guarded_lines == bay.lines.filter(line => has_guard(line, sites))
    and every cell, status in @statuses {
      suits(status, true_condition(bay.grid, bay.lines, sites, cell))
    }
}

pub spec fn suits(status: Status, condition: Condition) -> Bool {
  match status {
    :land => condition is :land
    :open => condition is :clean | :doubtful
    :closed_polluted => condition is :polluted
    :closed_unsampled => condition is :unwatched | :doubtful
    :closed_in_review => condition is :clean
    :closed_emergency => condition is :unwatched | :doubtful | :clean
  }
}

pub spec fn Chart.is_open(self, cell: Int) -> Bool { @statuses.get(cell) == :open }

pub spec fn Chart.opens_nothing_since(self, earlier: Chart) -> Bool {
  every cell in 0..@statuses.size {
    if @is_open(cell) { earlier.is_open(cell) }
  }
}

pub fn Chart.is_stale(self, now: Moment) -> Bool { @stale_at is some(time) and time <= now }

// Whether it may be from a later day, as it is once a fast clock has been put right. Samples that
// it took to be too old may then count again.
pub fn Chart.is_ahead_of(self, now: Moment) -> Bool { not (@drawn_on is some(day) and day <= now) }

pub fn Chart.is_current(self, now: Moment) -> Bool { not @is_stale(now) and not @is_ahead_of(now) }

pub fn Chart.is_failing(self, station: Str) -> Bool {
  @reports.any(report => report.station.name == station and report.finding.verdict is :failing)
}

// Whether the two are drawn alike, so that they can differ only in their stations' figures.
pub fn Chart.looks_like(self, other: Chart) -> Bool {
  @statuses == other.statuses
    and @guarded_lines == other.guarded_lines
    and @verdicts() == other.verdicts()
}

fn Chart.verdicts(self) -> List<(Station, Verdict)> {
  @reports.map(report => (report.station, report.finding.verdict))
}

pub fn Chart.region(self, status: Status) -> List<Bool> { @statuses.map(found => found == status) }

pub fn sites_of(grid: Grid, reports: [Report]) -> List<Site> {
  reports.map(report => Site {
    cell: grid.cell_at(report.station.at),
    verdict: report.finding.verdict,
  })
}

// The chart that follows this one. `histories` has one for each of the bay's stations, in order.
// `spills` has one for each emergency that's active or waiting.
pub fn Chart.redrawn(self, bay: Bay, histories: [History], spills: [Source], day: Moment) -> Chart {
  require @statuses.size == bay.grid.size(), histories.size == bay.stations.size
  spec found = survey(bay.grid, bay.lines, sites_of(bay.grid, result.reports))
  claim result.fits(bay.grid)
  claim result.reports.size == bay.stations.size
  claim every at, report in result.reports {
    report.station == bay.stations[at]
      and report.finding
        == judge(bay.limits, histories[at].counts, @is_failing(bay.stations[at].name))
  }

  // Nobody is told that they may harvest at a station whose counts are over the limits.
  claim every at, station in bay.stations {
    if result.statuses[bay.grid.cell_at(station.at)] is :open {
      meets(bay.limits, histories[at].counts)
    }
  }

  // It opens nothing, and closes all the water that's polluted, unwatched or in an emergency.
  claim every cell, status in result.statuses {
    (status is :open)
      == (@statuses[cell] is :open
        and found[cell] is :clean | :doubtful
        and not any_reaches(bay.grid, spills, cell))
  }

  claim every cell, status in result.statuses {
    (status is :closed_polluted) == (found[cell] is :polluted)
  }

  claim every cell, status in result.statuses {
    (status is :closed_emergency)
      == (any_reaches(bay.grid, spills, cell) and found[cell] is not :polluted)
  }

  // Only clean water is put up for reopening.
  claim every cell, status in result.statuses {
    (status is :closed_in_review)
      == (@statuses[cell] is not :open
        and found[cell] is :clean
        and not any_reaches(bay.grid, spills, cell))
  }

  claim result.opens_nothing_since(self)
  claim result.shows_verdicts(bay)
  claim result.drawn_on == day

  // It goes stale just when the first of its histories changes.
  claim every history in histories {
    if history.changes_at is some(time) { result.is_stale(time) }
  }

  claim result.stale_at is none or histories.any(history => history.changes_at == result.stale_at)

  reports = List.filled_by(bay.stations.size, at => {
    station = bay.stations[at]
    Report { station, finding: judge(bay.limits, histories[at].counts, @is_failing(station.name)) }
  })

  sites = sites_of(bay.grid, reports)
  conditions = survey(bay.grid, bay.lines, sites)
  in_emergency = water_within(bay.grid, spills)
  Chart {
    width: @width,
    statuses: List.filled_by(
      conditions.size,
      cell => next_status(@statuses[cell], conditions[cell], in_emergency[cell]),
    ),
    reports,
    guarded_lines: bay.lines.filter(line => is_guarded(line, sites)),
    stale_at: histories.filter_map(history => history.changes_at).min(),
    drawn_on: day,
  }
}

table next_status(status: Status, condition: Condition, in_emergency: Bool) -> Status {
  _     | :land               | _    => :land
  _     | :polluted           | _    => :closed_polluted
  _     | _                   | true => :closed_emergency
  _     | :unwatched          | _    => :closed_unsampled
  :open | :doubtful or :clean | _    => :open
  _     | :doubtful           | _    => :closed_unsampled
  _     | :clean              | _    => :closed_in_review
}

// Opens the cells of `region` that are waiting for signatures, and changes no others.
pub fn Chart.reopened(self, region: [Bool]) -> Chart {
  require region.size == @statuses.size
  claim result.statuses.size == @statuses.size
  claim result == Chart { ..self, statuses: result.statuses }
  claim every cell, status in result.statuses {
    if region[cell] and @statuses[cell] is :closed_in_review {
      status is :open
    } else {
      status == @statuses[cell]
    }
  }

  var chart = copy self
  for cell, is_approved in region {
    if is_approved and @statuses[cell] is :closed_in_review { chart.statuses[cell] = :open }
  }

  chart
}

// The map as text, with a symbol for each cell.
pub fn Chart.rows(self) -> List<Text> {
  @statuses.chunks(@width).map(row => row.map(status => status.symbol).join(""))
}
