// Draws a chart as an SVG picture.
import markup
import ./chart { Chart, Status }
import ./grid { Side }
import ./quality { Verdict }

const map_pixels = 768
const margin = 24

table fill(status: Status) -> Str {
  :land             => "#d9d2b8"
  :open             => "#a8d8f0"
  :closed_polluted  => "#e0705f"
  :closed_unsampled => "#a9adb5"
  :closed_in_review => "#f3cd62"
  :closed_emergency => "#b07fd6"
}

table marker(verdict: Verdict) -> (Str, Str) {
  :passing         => ("#0b6fb8", "Passing station")
  :failing         => ("#7a0c0c", "Failing station")
  :too_few_samples => ("#333333", "Station with too few samples")
}

// `changed` is a region to hatch, if the picture is of a review.
pub fn draw(chart: Chart, changed: [Bool] = []) -> Html {
  rows = chart.statuses.size / chart.width
  scale = min(map_pixels / max(chart.width, rows), 64)
  (width, key_top) = (map_pixels + 2 * margin, rows * scale + 2 * margin)

  // Emergencies are rare, so the key only names them on a map that has one.
  statuses =
    Status.all.filter(status => status is not :closed_emergency or chart.statuses.has(status))
  key_height = statuses.size * 22 + 20

  tile = min(scale, 8)  // so that the hatching crosses every cell
  var areas = List<Html>()
  for status in statuses {
    areas.push(
      "<path fill='{fill(status)}' d='{outline(chart.region(status), chart.width, scale)}'/>"
    )
  }

  """
    <svg xmlns="http://www.w3.org/2000/svg" width="{width}" height="{key_top + key_height}" font-family="sans-serif" font-size="13">
    <pattern id="hatch" width="{tile}" height="{tile}" patternUnits="userSpaceOnUse"><path d="M0 {tile}L{tile} 0" stroke="#0007"/></pattern>
    <rect width="100%" height="100%" fill="white"/>
    <g transform="translate({margin} {margin})">
    {areas}
    {see_through(guarded_lines(chart, scale) + stations(chart, scale))}
    <path fill="url(#hatch)" d="{outline(changed, chart.width, scale)}"/>
    </g>
    <g transform="translate({margin} {key_top})">{key(statuses, not changed.is_empty(), scale)}</g>
    </svg>
    """
}

// A path with a rectangle for each run of the region's cells in a row.
fn outline(region: [Bool], width: Side, scale: Int) -> Text {
  var path = "", top = 0
  for row in region.chunks(width) {
    var left = 0
    for run in row.chunks_by(is_in => is_in) {
      length = run.size * scale
      if run[0] { path.add("M{left} {top}h{length}v{scale}h-{length}z") }
      left += length
    }

    top += scale
  }

  path
}

fn middle(coordinate: Int, scale: Int) -> Int { coordinate * scale + scale / 2 }

fn guarded_lines(chart: Chart, scale: Int) -> List<Html> {
  chart.guarded_lines.map(line => {
    points = line.cells.map(
      cell => "{middle(cell % chart.width, scale)},{middle(cell / chart.width, scale)}"
    )
    guarded_line(points.join(" "), scale)
  })
}

// It's at most a third as wide as a cell.
fn guarded_line(points: Str, scale: Int) -> Html {
  "<polyline points='{points}' fill='none' stroke='#222' stroke-width='{min(scale / 3, 3)}'/>"
}

// The markers come last, so that no name covers one.
fn stations(chart: Chart, scale: Int) -> List<Html> {
  var names = List<Html>(), markers = List<Html>()
  for report in chart.reports {
    (x, y) = (middle(report.station.at.x, scale), middle(report.station.at.y, scale))
    names.push("<text x='{x + 11}' y='{y - 6}'>{report.station.name}</text>")
    markers.push(draw_marker(x, y, report.finding.verdict))
  }

  names + markers
}

// A marker is an outline, which is thinner than the smallest cell. Each verdict has its own shape,
// so that two on one cell both show.
fn draw_marker(x: Int, y: Int, verdict: Verdict) -> Html {
  colour = marker(verdict).0
  corners = match verdict {
    :passing =>
      return "<circle cx='{x}' cy='{y}' r='7' fill='none' stroke='{colour}' stroke-width='2'/>"
    :failing => [(-8, -8), (8, -8), (8, 8), (-8, 8)]
    :too_few_samples => [(0, -9), (9, 0), (0, 9), (-9, 0)]
  }

  points = corners.map(((across, down)) => "{x + across},{y + down}").join(" ")
  "<polygon points='{points}' fill='none' stroke='{colour}' stroke-width='2'/>"
}

// The water's colour shows through these, however many of them overlap.
fn see_through(shapes: List<Html>) -> Html { "<g opacity='0.6'>{shapes}</g>" }

fn key(statuses: [Status], has_change: Bool, scale: Int) -> List<Html> {
  var entries = List<Html>()
  for row, status in statuses {
    entries.push("<rect y='{row * 22}' width='16' height='16' fill='{fill(status)}'/>")
    entries.push("<text x='24' y='{row * 22 + 13}'>{status.meaning}</text>")
  }

  for row, verdict in Verdict.all {
    entries.push(see_through([draw_marker(368, row * 22 + 8, verdict)]))
    entries.push("<text x='384' y='{row * 22 + 13}'>{marker(verdict).1}</text>")
  }

  entries.push(see_through([guarded_line("360,74 376,74", scale)]))
  entries.push("<text x='384' y='79'>Guarded line</text>")
  if has_change {
    entries.push("<rect x='360' y='88' width='16' height='16' fill='url(#hatch)'/>")
    entries.push("<text x='384' y='101'>Changed by this review</text>")
  }

  entries
}
