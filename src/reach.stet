// The water within so many steps of a cell. Unlike in spread.stet, only land is in the way.
import ./grid { Grid }

pub type Reach = Int where 0 <= it <= 65_535

pub data Source { cell: Size, reach: Reach }

// Whether `cell` is at most `steps` from `start`, through water cells that share a side.
pub spec fn is_within(grid: Grid, start: Int, steps: Int, cell: Int) -> Bool {
  if steps < 0 or grid.is_water.get(cell) != true { return false }
  cell == start or is_within(grid, start, steps - 1, cell) or any near in 0..grid.size() {
    grid.are_beside(near, cell) and is_within(grid, start, steps - 1, near)
  }
}

pub spec fn any_reaches(grid: Grid, sources: [Source], cell: Int) -> Bool {
  any source in sources { is_within(grid, source.cell, source.reach, cell) }
}

// Returns the region that any of the sources reaches. They all grow in one pass, which each joins
// when just its own reach is left, so that many cost little more than one.
pub fn water_within(grid: Grid, sources: [Source]) -> List<Bool> {
  claim result.size == grid.size()
  claim every cell, is_in in result { is_in == any_reaches(grid, sources, cell) }

  var unreached = copy grid.is_water, edge = List<Size>()
  longest = sources.map(source => source.reach).max() else 0
  for left in reverse 0..longest + 1 {
    if not edge.is_empty() { edge = step_outward(grid, edit unreached, edge) }
    for source in sources {
      if source.reach == left { enter(edit unreached, edit edge, source.cell) }
    }
  }

  List.filled_by(grid.size(), cell => grid.is_water[cell] and not unreached[cell])
}

// Enters the water beside `edge`, and returns it. One change may do this for millions of cells,
// which is too many for `Grid.cells_beside` to make a list for each.
fn step_outward(grid: Grid, edit unreached: List<Bool>, edge: [Size]) -> List<Size> {
  var next = List<Size>()
  next.reserve(edge.size + 4)
  for cell in edge {
    column = cell % grid.width
    enter(edit unreached, edit next, cell - grid.width)
    if column != 0 { enter(edit unreached, edit next, cell - 1) }
    if column != grid.width - 1 { enter(edit unreached, edit next, cell + 1) }
    enter(edit unreached, edit next, cell + grid.width)
  }

  next
}

inline fn enter(edit unreached: List<Bool>, edit edge: List<Size>, cell: Int) {
  if 0 <= cell < unreached.size and unreached[cell] {
    unreached[cell] = false
    edge.push(cell)
  }
}
