// The agency head sets up bays and their limits, and a field officer lays them out.
import error
import json { Json }
import server/http { Request, Response, SignedIn }
import server/verbs { Verbs }
import /src/bay { Bay, Lease, Name, Station }
import /src/boundaries
import /src/edits/stations as edits
import /src/grid { Grid, Point }
import /src/quality { Limits }
import /src/state { database }

pub fn add_routes(edit router: http.Router<Text>) {
  router.write("POST /bays", add_bay)
  router.write("PUT /bays/:bay/limits", set_limits)
  router.write("POST /bays/:bay/stations", add_station)
  router.write("DELETE /bays/:bay/stations/:name", remove_station)
  router.write("POST /bays/:bay/lines", add_line)
  router.write("DELETE /bays/:bay/lines/:name", remove_line)
  router.write("POST /bays/:bay/leases", add_lease)
  router.write("DELETE /bays/:bay/leases/:name", remove_lease)
}

data NewBay is Json { name: Name, rows: List<Text>, limits: Limits }

fn add_bay(caller: SignedIn<Text>, request: Request, new: NewBay) -> Response {
  grid = error.check_field(
    "rows",
    Grid.parse(new.rows),
    "must be a rectangle of . and #, at most 256 a side",
  )
  database.write(request, caller, (state, tx) => {
    boundaries.add_bay(edit state, edit tx, new.name, Bay(grid, new.limits))
    http.json_of(201, new)
  })
}

fn set_limits(caller: SignedIn<Text>, request: Request, bay: Str, limits: Limits) -> Response {
  database.write(request, caller, (state, tx) => {
    tx.allow_when_full()  // A closure may depend on it, now or at the next count.
    boundaries.change_layout(edit state, edit tx, bay, :set_up_bay, it => it.limits = limits)
    http.json_of(200, limits)
  })
}

fn add_station(caller: SignedIn<Text>, request: Request, bay: Str, station: Station) -> Response {
  database.write(request, caller, (state, tx) => {
    boundaries.change(edit state, edit tx, bay, :lay_out_bay, current => {
      edits.add_station(edit current, bay, station)
    })

    http.json_of(201, station)
  })
}

fn remove_station(caller: SignedIn<Text>, request: Request, bay: Str, name: Str) -> Response {
  database.write(request, caller, (state, tx) => {
    boundaries.change(edit state, edit tx, bay, :lay_out_bay, current => {
      edits.remove_station(edit current, bay, name)
    })

    http.empty(204)
  })
}

type Corners = List<Point> where 2 <= it.size <= 100
data NewLine is Json { name: Name, points: Corners }

fn add_line(caller: SignedIn<Text>, request: Request, bay: Str, line: NewLine) -> Response {
  database.write(request, caller, (state, tx) => {
    boundaries.change_layout(edit state, edit tx, bay, :lay_out_bay, layout => {
      layout.add_line(line.name, line.points)
    })

    http.json_of(201, line)
  })
}

fn remove_line(caller: SignedIn<Text>, request: Request, bay: Str, name: Str) -> Response {
  database.write(request, caller, (state, tx) => {
    boundaries.change_layout(edit state, edit tx, bay, :lay_out_bay, it => it.remove_line(name))
    http.empty(204)
  })
}

fn add_lease(caller: SignedIn<Text>, request: Request, bay: Str, lease: Lease) -> Response {
  database.write(request, caller, (state, tx) => {
    boundaries.change_layout(edit state, edit tx, bay, :lay_out_bay, it => it.add_lease(lease))
    http.json_of(201, lease)
  })
}

fn remove_lease(caller: SignedIn<Text>, request: Request, bay: Str, name: Str) -> Response {
  database.write(request, caller, (state, tx) => {
    boundaries.change_layout(edit state, edit tx, bay, :lay_out_bay, it => it.remove_lease(name))
    http.empty(204)
  })
}
