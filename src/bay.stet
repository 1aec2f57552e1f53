// A bay as its staff have laid it out: its stations, its boundary lines and its growers' leases.
import error
import json { Json }
import server/store
import ./grid { Grid, Point, path_between }
import ./quality { Limits }

pub const max_stations = 200
pub const max_lines = 100
pub const max_line_cells = 1_024
pub const max_leases = 1_000

// A name goes in URLs.
pub type Name = Text
  where 1 <= it.size <= 60 and it.bytes.all(byte => byte is 'a'..='z' | '0'..='9' | '-'),
    "must be 1 to 60 lower-case letters, digits or hyphens"

pub type Words = Text where not it.is_blank() and it.size <= 200, "must be 1 to 200 bytes of text"

pub data Station is Json { name: Name, at: Point }

// Where a closure may stop. The stations that stand on a line are its guards.
pub data Line { name: Name, cells: List<Size> }

// A rectangle, which includes both corners.
pub data Lease is Json { name: Name, grower: Words, from: Point, to: Point }
  where from.x <= to.x and from.y <= to.y, "from must be the north-west corner"

pub type Bay {
  pub readonly grid: Grid,
  pub limits: Limits,
  pub readonly stations: List<Station> = [],
  pub readonly lines: List<Line> = [],
  pub readonly leases: List<Lease> = [],
}
  claim every station in @stations { @grid.has_water_at(station.at) }
  // allow(slow-guard): a bay has at most 200 stations
  claim every at, station in @stations {
    every earlier in 0..at { @stations[earlier].name != station.name }
  }
  claim every lease in @leases { @grid.has(lease.to) }

pub Bay is store.Row

pub fn Bay.new(take grid: Grid, limits: Limits) -> Bay { Bay { grid, limits } }

pub fn Bay.has_station(self, name: Str) -> Bool { @stations.any(station => station.name == name) }

pub fn Bay.add_station(edit self, take station: Station) {
  error.check(@grid.has_water_at(station.at), "a station has to be in water", code: "not_in_water")
  if @has_station(station.name) { fail name_taken() }
  check_room(@stations.size, max_stations)
  @stations.push(station)
}

pub fn Bay.remove_station(edit self, name: Str) {
  _ = @stations.remove(error.found(@stations.find_where(station => station.name == name)))
}

// The line runs straight from each point to the next. Its ends may be ashore.
pub fn Bay.add_line(edit self, take name: Name, points: [Point]) {
  cells = trace_line(@grid, points)
  if @lines.any(line => line.name == name) { fail name_taken() }
  check_room(@lines.size, max_lines)
  @lines.push(Line { name, cells })
}

pub fn Bay.remove_line(edit self, name: Str) {
  _ = @lines.remove(error.found(@lines.find_where(line => line.name == name)))
}

pub fn Bay.add_lease(edit self, take lease: Lease) {
  error.check(@grid.has(lease.to), "a lease has to be on the grid", code: "off_grid")
  has_water = lease.cells_in(@grid, @grid.is_water) > 0
  error.check(has_water, "a lease has to have some water", code: "not_in_water")
  if @leases.any(other => other.name == lease.name) { fail name_taken() }
  check_room(@leases.size, max_leases)
  @leases.push(lease)
}

pub fn Bay.remove_lease(edit self, name: Str) {
  _ = @leases.remove(error.found(@leases.find_where(lease => lease.name == name)))
}

spec fn is_in(grid: Grid, region: [Bool], x: Int, y: Int) -> Bool {
  region.get(y * grid.width + x) == true
}

pub spec fn Lease.touches(self, grid: Grid, region: [Bool]) -> Bool {
  opaque
  any y in @from.y..=@to.y {
    any x in @from.x..=@to.x { is_in(grid, region, x, y) }
  }
}

pub spec fn Lease.area_in(self, grid: Grid, region: [Bool]) -> Int {
  opaque
  range_list(@from.y, @to.y + 1)
    .sum(y => range_list(@from.x, @to.x + 1).count(x => is_in(grid, region, x, y)))
}

// How many of the lease's cells are in `region`, which has a Bool for each cell of the grid.
pub fn Lease.cells_in(self, grid: Grid, region: [Bool]) -> Size {
  claim result == @area_in(grid, region)
  claim (result > 0) == @touches(grid, region)

  var total: Size = 0
  for y in @from.y..@to.y + 1 {
    invariant if total == 0 {
      every row in @from.y..y {
        every x in @from.x..=@to.x { not is_in(grid, region, x, row) }
      }
    }

    (west, east) = (grid.cell_at(Point { x: @from.x, y }), grid.cell_at(Point { x: @to.x, y }))
    prove every x in @from.x..=@to.x {
      is_in(grid, region, x, y) == (region.get(west + x - @from.x) == true)
    }

    total += region[west..east + 1].count(is_marked => is_marked)
  }

  total
}

// A line is one run of water, so that a station in one channel can't guard another.
fn trace_line(grid: Grid, points: [Point]) -> List<Size> {
  error.check(
    points.all(point => grid.has(point)),
    "a line has to be on the grid",
    code: "off_grid",
  )
  var path = List<Size>()
  for at in 1..points.size {
    path.append(path_between(points[at - 1], points[at]).map(point => grid.cell_at(point)))
  }

  path.dedup()
  error.check(path.size <= max_line_cells, "the line is too long", code: "too_long")
  runs = path.split_where(cell => not grid.is_water[cell]).filter(run => not run.is_empty())
  error.check(runs.size == 1, "a line has to be one unbroken run of water", code: "not_in_water")
  copy runs[0]
}

pub fn name_taken() -> error.Error { error.conflict("that name is taken", code: "name_taken") }

pub fn bay_full() -> error.Error {
  error.conflict("the bay has no room for another", code: "bay_full")
}

fn check_room(used: Size, most: Size) {
  if used >= most { fail bay_full() }
}
