import ./bay { Station }
import ./canvas { Canvas }
import ./chart { History }
import ./fixtures { at, bay_of, today }
import ./reach { Source }

test "each run of cells in a row is one rectangle" {
  expect outline([false, true, true, true, false, false], 3, 10)
    == "M10 0h20v10h-20zM0 10h10v10h-10z"
  expect outline([], 3, 10) == ""
}

test "an emergency has its own colour, which is in the key when it's on the map" {
  bay = bay_of(["..."])
  closed = draw(Chart(bay.grid).redrawn(bay, [], [Source { cell: 0, reach: 1 }], today))
  expect closed.text().contains("<path fill='#b07fd6' d='M0 0h128v64h-128z'/>")
  expect closed.text().contains("Closed: an emergency")
  expect not draw(Chart(bay.grid)).text().contains("#b07fd6")
}

table Zoom | width: Side | scale: Int {
  tiny     | 256         | 3
  small    | 153         | 5
  middling | 86          | 8
  large    | 48          | 16
  huge     | 12          | 64
}

// Everything is in one corner of the bay, so that it overlaps.
type Near = Int where 0 <= it <= 7
type Stations = List<(Near, Near, Verdict)> where it.size <= 12

// A bay that was open, until these stations' verdicts and an emergency of one cell.
fn crowded(zoom: Zoom, stations: Stations, spill: (Near, Near), has_line: Bool) -> Chart {
  var bay = bay_of(List.filled(8, ".".repeat(zoom.width)))
  bay.add_station(Station { name: "far", at: at(zoom.width - 1, 7) })
  for number, (x, y, _) in stations { bay.add_station(Station { name: "s{number}", at: at(x, y) }) }
  if has_line {
    bay.add_line("bar", [at(0, spill.1), at(zoom.width - 1, spill.1), at(zoom.width - 1, 7)])
  }

  clean = History { counts: [2, 2, 2] }
  histories = [clean] + stations.map(((_, _, verdict)) => match verdict {
    :passing => clean
    :failing => History { counts: [900] }
    :too_few_samples => History { counts: [] }
  })

  waiting = Chart(bay.grid).redrawn(bay, histories.map(_ => clean), [], today)
  source = Source { cell: bay.grid.cell_at(at(spill.0, spill.1)), reach: 0 }
  waiting.reopened(bay.grid.is_water).redrawn(bay, histories, [source], today)
}

fn expect_all_shown(zoom: Zoom, stations: Stations, spill: (Near, Near), has_line: Bool) {
  chart = crowded(zoom, stations, spill, has_line)
  changed = spill.1 * zoom.width + spill.0
  reviewed =
    Canvas(draw(chart, List.filled_by(chart.statuses.size, cell => cell == changed)).text())
  expect reviewed.share(canvas.hatch, canvas.cell(spill.0, spill.1, zoom.scale)) > 0.05
  for shown in [Canvas(draw(chart).text()), reviewed] {
    expect shown.share(fill(chart.statuses[changed]), canvas.cell(spill.0, spill.1, zoom.scale))
      > 0.3
    for (x, y, verdict) in stations {
      expect shown.share(marker(verdict).colour, canvas.around(x, y, zoom.scale)) > 0.005
    }
  }
}

test "nothing on a map hides a closure, a change or a verdict" (
  zoom: Zoom,
  stations: Stations,
  spill: (Near, Near),
  has_line: Bool,
) {
  set_time_limit(2m)
  expect_all_shown(zoom, stations, spill, has_line)
}

test "a guarded line hides nothing, and nor does a station that shares a cell" {
  stations: Stations = [(3, 3, :failing), (3, 3, :too_few_samples), (3, 3, :passing)]
  expect_all_shown(each(Zoom.all), stations.first_items(each(0, 3)), (3, 3), has_line: true)
}

test "the key has each verdict's marker, as it is on the map" {
  (zoom, verdict) = (each(Zoom.all), each(Verdict.all))
  shown = Canvas(draw(crowded(zoom, [(4, 4, verdict)], (0, 0), has_line: false)).text())
  Marker { colour, label, .. } = marker(verdict)
  text = shown.texts.get(label) else panic("it isn't in the key")
  in_key = canvas.Area { left: text.x - 27.0, top: text.y - 16.0, width: 22.0, height: 22.0 }
  expect (shown.share(colour, in_key) - shown.share(colour, canvas.around(4, 4, zoom.scale))).abs()
    < 0.001
  expect shown.share(colour, in_key) > 0.05
}
