// Reading a bay. Anyone may see where harvesting is allowed, and staff may see the figures.
import error
import json { Json }
import markup
import server/http { Anyone, Request, Response, SignedIn }
import server/verbs { Verbs }
import /src/bay { Bay, Lease }
import /src/chart { Report, Status }
import /src/grid { Coordinate, Point }
import /src/picture
import /src/quality { Limits }
import /src/state { database }

pub fn add_routes(edit router: http.Router<Text>) {
  router.read("GET /bays", list_bays)
  router.read("GET /bays/:bay", show_bay)
  router.read("GET /bays/:bay/map", show_map)
  router.read("GET /bays/:bay/cells/:x/:y", show_cell)
  router.read("GET /bays/:bay/map.svg", draw_map)
  router.read("GET /bays/:bay/reviews/:id/map.svg", draw_review)
}

data BayList is Json { bays: List<Text> }

fn list_bays(_: Anyone, request: Request) -> BayList {
  database.read(request, state => BayList { bays: state.bays.all().keys() })
}

// A stored copy could show water as open after it has closed.
fn uncached(take response: Response) -> Response { response.header("cache-control", "no-store") }

// The time to show the bay at. If the clock has moved its chart, this first gives the jobs a moment
// to save that. Otherwise water that was shown closed would open again if the clock moved back.
fn settled_time(bay: Str) -> Moment {
  deadline = Clock.monotonic() + 3s
  loop {
    now = Clock.now()
    is_unsaved = database.state().charts.read(bay, chart => chart.is_current(now)) == false
    if not is_unsaved or Clock.monotonic() >= deadline { return now }
    if Timer.sleep(20ms) is not :woke { return now }
  }
}

data MapView is Json { rows: List<Text> }

fn show_map(_: Anyone, request: Request, bay: Str) -> Response {
  now = settled_time(bay)
  rows = database.read(request, state => state.chart_at(bay, now).rows())
  uncached(http.json_of(200, MapView { rows }))
}

data CellView is Json { status: Status, may_harvest: Bool }

fn show_cell(_: Anyone, request: Request, bay: Str, x: Coordinate, y: Coordinate) -> Response {
  now = settled_time(bay)
  status = database.read(request, state => {
    (grid, point) = (state.bay(bay).grid, Point { x, y })
    if not grid.has(point) { fail error.not_found() }
    state.chart_at(bay, now).statuses[grid.cell_at(point)]
  })

  uncached(http.json_of(200, CellView { status, may_harvest: status is :open }))
}

data LineView { name: Text, is_guarded: Bool, guards: List<Text>, cells: List<Point> }

data BayView is Json {
  limits: Limits,
  stations: List<Report>,
  lines: List<LineView>,
  leases: List<Lease>,
  rows: List<Text>,
}

fn show_bay(caller: SignedIn<Text>, request: Request, bay: Str) -> BayView {
  now = settled_time(bay)
  database.read(request, state => {
    state.permit(caller.id, :see_records)
    (layout, chart) = (state.bay(bay), state.chart_at(bay, now))
    lines = layout.lines.map(line => {
      guards = layout.stations.filter(station => line.cells.has(layout.grid.cell_at(station.at)))
      LineView {
        name: line.name,
        is_guarded: chart.guarded_lines.has(line),
        guards: guards.map(guard => guard.name),
        cells: line.cells.map(cell => layout.grid.point_of(cell)),
      }
    })

    BayView {
      limits: layout.limits,
      stations: chart.reports,
      lines,
      leases: layout.leases,
      rows: chart.rows(),
    }
  })
}

fn draw_map(_: Anyone, request: Request, bay: Str) -> Response {
  now = settled_time(bay)
  uncached(svg(database.read(request, state => picture.draw(state.chart_at(bay, now)))))
}

fn draw_review(caller: SignedIn<Text>, request: Request, bay: Str, id: Str) -> Response {
  svg(database.read(request, state => {
    state.permit(caller.id, :see_records)
    change = state.change_of((bay, id))
    picture.draw(change.chart, change.region)
  }))
}

fn svg(drawing: Html) -> Response { http.bytes(200, "image/svg+xml", copy drawing.text().bytes) }
