// The shape of a bay. Cells are numbered row by row, from the north-west corner.
import json { Json }
import server/store

pub const max_side = 256

pub type Side = Int where 1 <= it <= max_side
pub type Coordinate = Int where 0 <= it < max_side

// x counts columns from the west, and y counts rows from the north.
pub data Point is Json { x: Coordinate, y: Coordinate }

pub type Grid { pub readonly width: Side, pub readonly is_water: List<Bool> }
pub Grid is store.Row

// Reads rows in which "." is water and "#" is land. Returns none unless they make a rectangle.
pub fn Grid.parse(rows: [Text]) -> Grid? {
  width = try Side.of((try rows.first()).size)
  if rows.size > max_side or rows.any(row => row.size != width) { return none }
  symbols = rows.join("")
  if not symbols.bytes.all(symbol => symbol is '.' | '#') { return none }
  Grid { width, is_water: symbols.bytes.map(symbol => symbol == '.') }
}

pub fn Grid.size(self) -> Size { @is_water.size }

pub fn Grid.cell_at(self, point: Point) -> Size { point.y * @width + point.x }

pub fn Grid.point_of(self, cell: Size) -> Point { Point { x: cell % @width, y: cell / @width } }

pub fn Grid.has(self, point: Point) -> Bool { point.x < @width and @cell_at(point) < @size() }

pub fn Grid.has_water_at(self, point: Point) -> Bool { @has(point) and @is_water[@cell_at(point)] }

// Whether two cells share a side. A shared corner isn't enough, or a closure could slip through a
// diagonal spit of land.
pub spec fn Grid.are_beside(self, a: Int, b: Int) -> Bool {
  b == a + @width
    or b == a - @width
    or (b == a + 1 and b % @width != 0)
    or (b == a - 1 and a % @width != 0)
}

pub fn Grid.cells_beside(self, cell: Size) -> List<Size> {
  require cell < @size()
  claim every other in result { other < @size() and @are_beside(cell, other) }
  claim every other in 0..@size() {
    if @are_beside(cell, other) { result.has(other) }
  }

  var beside = List<Size>()
  if cell >= @width { beside.push(cell - @width) }
  if cell % @width != 0 { beside.push(cell - 1) }
  if (cell + 1) % @width != 0 and cell + 1 < @size() { beside.push(cell + 1) }
  if cell + @width < @size() { beside.push(cell + @width) }
  beside
}

// The points of a straight path. Each shares a side with the last, so it can't cut a corner of
// land.
pub fn path_between(start: Point, end: Point) -> List<Point> {
  (across, down) = ((end.x - start.x).abs(), (end.y - start.y).abs())
  var path: List<Point> = [start], at = start
  while at != end {
    (gone_across, gone_down) = ((at.x - start.x).abs(), (at.y - start.y).abs())

    // Step over whichever side of the cell the straight line meets first.
    if (2 * gone_across + 1) * down < (2 * gone_down + 1) * across {
      at.x += (end.x - start.x).sign()
    } else {
      at.y += (end.y - start.y).sign()
    }

    path.push(at)
  }

  path
}
