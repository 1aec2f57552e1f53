// Draws a chart as an SVG picture.
import markup
import ./chart { Chart, Status }
import ./grid { Side }
import ./quality { Verdict }

const map_pixels = 768
const margin = 24

// The key is under the map, in two columns. Each of its rows has a square symbol and then a label.
const row_height = 22
const symbol_size = 16
const label_indent = 24
const label_baseline = 13
const second_column = 360
const margin_below_key = 20

table fill(status: Status) -> Str {
  :land             => "#d9d2b8"
  :open             => "#a8d8f0"
  :closed_polluted  => "#e0705f"
  :closed_unsampled => "#a9adb5"
  :closed_in_review => "#f3cd62"
  :closed_emergency => "#b07fd6"
}

// A polygon's corners are in pixels across and down from its middle.
type Shape = circle(radius: Int) | polygon(corners: [(Int, Int); 4])

const square = Shape.polygon([(-8, -8), (8, -8), (8, 8), (-8, 8)])
const diamond = Shape.polygon([(0, -9), (9, 0), (0, 9), (-9, 0)])

data Marker { shape: Shape, colour: Str, label: Str }

// Each verdict has its own shape, so that two on one cell both show.
table marker(verdict: Verdict) -> Marker {
  :passing         => Marker { shape: :circle(7), colour: "#0b6fb8", label: "Passing station" }
  :failing         => Marker { shape: square, colour: "#7a0c0c", label: "Failing station" }
  :too_few_samples => Marker {
    shape: diamond,
    colour: "#333333",
    label: "Station with too few samples",
  }
}

// `changed` is a region to hatch, if the picture is of a review.
pub fn draw(chart: Chart, changed: [Bool] = []) -> Html {
  rows = chart.statuses.size / chart.width
  scale = min(map_pixels / max(chart.width, rows), 64)
  (width, key_top) = (map_pixels + 2 * margin, rows * scale + 2 * margin)

  // Emergencies are rare, so the key only names them on a map that has one.
  statuses =
    Status.all.filter(status => status is not :closed_emergency or chart.statuses.has(status))
  key_height = row_top(statuses.size) + margin_below_key

  tile = min(scale, 8)  // so that the hatching crosses every cell
  var areas = List<Html>()
  for status in statuses {
    areas.push(
      "<path fill='{fill(status)}' d='{outline(chart.region(status), chart.width, scale)}'/>"
    )
  }

  """
    <svg xmlns="http://www.w3.org/2000/svg" width="{width}" height="{key_top + key_height}" font-family="sans-serif" font-size="13">
    <pattern id="hatch" width="{tile}" height="{tile}" patternUnits="userSpaceOnUse"><path d="M0 {tile}L{tile} 0" stroke="#0007"/></pattern>
    <rect width="100%" height="100%" fill="white"/>
    <g transform="translate({margin} {margin})">
    {areas}
    {see_through(guarded_lines(chart, scale) + stations(chart, scale))}
    <path fill="url(#hatch)" d="{outline(changed, chart.width, scale)}"/>
    </g>
    <g transform="translate({margin} {key_top})">{key(statuses, not changed.is_empty(), scale)}</g>
    </svg>
    """
}

// A path with a rectangle for each run of the region's cells in a row.
fn outline(region: [Bool], width: Side, scale: Int) -> Text {
  var path = "", top = 0
  for row in region.chunks(width) {
    var left = 0
    for run in row.chunks_by(is_in => is_in) {
      length = run.size * scale
      if run[0] { path.add("M{left} {top}h{length}v{scale}h-{length}z") }
      left += length
    }

    top += scale
  }

  path
}

fn middle(coordinate: Int, scale: Int) -> Int { coordinate * scale + scale / 2 }

fn guarded_lines(chart: Chart, scale: Int) -> List<Html> {
  chart.guarded_lines.map(line => {
    points = line.cells.map(
      cell => "{middle(cell % chart.width, scale)},{middle(cell / chart.width, scale)}"
    )
    guarded_line(points.join(" "), scale)
  })
}

// It's at most a third as wide as a cell.
fn guarded_line(points: Str, scale: Int) -> Html {
  "<polyline points='{points}' fill='none' stroke='#222' stroke-width='{min(scale / 3, 3)}'/>"
}

// The markers come last, so that no name covers one.
fn stations(chart: Chart, scale: Int) -> List<Html> {
  var names = List<Html>(), markers = List<Html>()
  for report in chart.reports {
    (x, y) = (middle(report.station.at.x, scale), middle(report.station.at.y, scale))
    names.push("<text x='{x + 11}' y='{y - 6}'>{report.station.name}</text>")
    markers.push(marker(report.finding.verdict).draw(x, y))
  }

  names + markers
}

// It's an outline, which is thinner than the smallest cell.
fn Marker.draw(self, x: Int, y: Int) -> Html {
  match @shape {
    :circle(radius) =>
      "<circle cx='{x}' cy='{y}' r='{radius}' fill='none' stroke='{@colour}' stroke-width='2'/>"
    :polygon(corners) => {
      points = corners.map(((across, down)) => "{x + across},{y + down}").join(" ")
      "<polygon points='{points}' fill='none' stroke='{@colour}' stroke-width='2'/>"
    }
  }
}

// The water's colour shows through these, however many of them overlap.
fn see_through(shapes: List<Html>) -> Html { "<g opacity='0.6'>{shapes}</g>" }

fn key(statuses: [Status], has_change: Bool, scale: Int) -> List<Html> {
  key_to_water(statuses) + key_to_marks(has_change, scale)
}

// The key's first column.
fn key_to_water(statuses: [Status]) -> List<Html> {
  var entries = List<Html>()
  for row, status in statuses {
    entries.push(
      "<rect y='{row_top(row)}' width='{symbol_size}' height='{symbol_size}' fill='{fill(status)}'/>"
    )
    entries.push(label(0, row, status.meaning))
  }

  entries
}

// The key's second column, which is for whatever is drawn over the water.
fn key_to_marks(has_change: Bool, scale: Int) -> List<Html> {
  (left, right) = (second_column, second_column + symbol_size)
  var entries = List<Html>()
  for row, verdict in Verdict.all {
    entries.push(see_through([marker(verdict).draw(left + symbol_size / 2, symbol_middle(row))]))
    entries.push(label(left, row, marker(verdict).label))
  }

  (line_row, hatch_row) = (Verdict.all.size, Verdict.all.size + 1)
  y = symbol_middle(line_row)
  entries.push(see_through([guarded_line("{left},{y} {right},{y}", scale)]))
  entries.push(label(left, line_row, "Guarded line"))
  if has_change {
    entries.push(
      "<rect x='{left}' y='{row_top(hatch_row)}' width='{symbol_size}' height='{symbol_size}' fill='url(#hatch)'/>"
    )
    entries.push(label(left, hatch_row, "Changed by this review"))
  }

  entries
}

fn row_top(row: Size) -> Int { row * row_height }
fn symbol_middle(row: Size) -> Int { row_top(row) + symbol_size / 2 }

fn label(left: Int, row: Size, text: Str) -> Html {
  "<text x='{left + label_indent}' y='{row_top(row) + label_baseline}'>{text}</text>"
}
