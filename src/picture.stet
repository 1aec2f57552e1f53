// Draws a chart as an SVG picture.
import markup
import ./chart { Chart, Status }
import ./grid { Side }
import ./quality { Verdict }

const map_pixels = 768
const margin = 24

table fill(status: Status) -> Str {
  :land             => "#d9d2b8"
  :open             => "#a8d8f0"
  :closed_polluted  => "#e0705f"
  :closed_unsampled => "#a9adb5"
  :closed_in_review => "#f3cd62"
  :closed_emergency => "#b07fd6"
}

table marker(verdict: Verdict) -> (Str, Str) {
  :passing         => ("#0b6fb8", "Passing station")
  :failing         => ("#7a0c0c", "Failing station")
  :too_few_samples => ("#ffffff", "Station with too few samples")
}

// `changed` is a region to hatch, if the picture is of a review.
pub fn draw(chart: Chart, changed: [Bool] = []) -> Html {
  rows = chart.statuses.size / chart.width
  scale = min(map_pixels / max(chart.width, rows), 64)
  (width, key_top) = (map_pixels + 2 * margin, rows * scale + 2 * margin)

  // Emergencies are rare, so the key only names them on a map that has one.
  statuses =
    Status.all.filter(status => status is not :closed_emergency or chart.statuses.has(status))
  key_height = statuses.size * 22 + 20

  var areas = List<Html>()
  for status in statuses {
    areas.push(
      "<path fill='{fill(status)}' d='{outline(chart.region(status), chart.width, scale)}'/>"
    )
  }

  """
    <svg xmlns="http://www.w3.org/2000/svg" width="{width}" height="{key_top + key_height}" font-family="sans-serif" font-size="13">
    <pattern id="hatch" width="8" height="8" patternUnits="userSpaceOnUse"><path d="M0 8L8 0" stroke="#0007"/></pattern>
    <rect width="100%" height="100%" fill="white"/>
    <g transform="translate({margin} {margin})">
    {areas}<path fill="url(#hatch)" d="{outline(changed, chart.width, scale)}"/>
    {guarded_lines(chart, scale)}{stations(chart, scale)}
    </g>
    <g transform="translate({margin} {key_top})">{key(statuses, not changed.is_empty())}</g>
    </svg>
    """
}

// A path with a rectangle for each run of the region's cells in a row.
fn outline(region: [Bool], width: Side, scale: Int) -> Text {
  var path = "", top = 0
  for row in region.chunks(width) {
    var left = 0
    for run in row.chunks_by(is_in => is_in) {
      length = run.size * scale
      if run[0] { path.add("M{left} {top}h{length}v{scale}h-{length}z") }
      left += length
    }

    top += scale
  }

  path
}

fn middle(coordinate: Int, scale: Int) -> Int { coordinate * scale + scale / 2 }

fn guarded_lines(chart: Chart, scale: Int) -> List<Html> {
  var drawn = List<Html>()
  for line in chart.guarded_lines {
    points = line.cells.map(
      cell => "{middle(cell % chart.width, scale)},{middle(cell / chart.width, scale)}"
    )
    drawn.push("<polyline points='{points.join(" ")}' fill='none' stroke='#222' stroke-width='3'/>")
  }

  drawn
}

fn stations(chart: Chart, scale: Int) -> List<Html> {
  var drawn = List<Html>()
  for report in chart.reports {
    (x, y) = (middle(report.station.at.x, scale), middle(report.station.at.y, scale))
    drawn.push(dot(x, y, report.finding.verdict))
    drawn.push("<text x='{x + 9}' y='{y - 6}'>{report.station.name}</text>")
  }

  drawn
}

fn dot(x: Int, y: Int, verdict: Verdict) -> Html {
  "<circle cx='{x}' cy='{y}' r='6' fill='{marker(verdict).0}' stroke='#222'/>"
}

fn key(statuses: [Status], has_change: Bool) -> List<Html> {
  var entries = List<Html>()
  for row, status in statuses {
    entries.push("<rect y='{row * 22}' width='16' height='16' fill='{fill(status)}'/>")
    entries.push("<text x='24' y='{row * 22 + 13}'>{status.meaning}</text>")
  }

  for row, verdict in Verdict.all {
    entries.push(dot(368, row * 22 + 8, verdict))
    entries.push("<text x='384' y='{row * 22 + 13}'>{marker(verdict).1}</text>")
  }

  entries.push("<path d='M360 74h16' stroke='#222' stroke-width='3'/>")
  entries.push("<text x='384' y='79'>Guarded line</text>")
  if has_change {
    entries.push("<rect x='360' y='88' width='16' height='16' fill='url(#hatch)'/>")
    entries.push("<text x='384' y='101'>Changed by this review</text>")
  }

  entries
}
