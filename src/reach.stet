// The water within so many steps of a cell. Unlike in spread.stet, only land is in the way.
import ./grid { Grid }
import ./spread { is_sealed }

pub type Reach = Int where 0 <= it <= 65_535

pub data Source { cell: Size, reach: Reach }

// Whether `cell` is at most `steps` from `start`, through water cells that share a side.
pub spec fn is_within(grid: Grid, start: Int, steps: Int, cell: Int) -> Bool {
  claim if result { steps >= 0 and grid.is_water.get(cell) == true }
  claim if cell == start and steps >= 0 and grid.is_water.get(cell) == true { result }

  if steps < 0 or grid.is_water.get(cell) != true { return false }
  cell == start or is_within(grid, start, steps - 1, cell) or any near in 0..grid.size() {
    grid.are_beside(near, cell) and is_within(grid, start, steps - 1, near)
  }
}

// However long a reach is, it never leaves water that's enclosed by land.
pub proof fn never_crosses_land(grid: Grid, pond: [Bool], start: Int, steps: Int) {
  require is_sealed(grid, List.filled(grid.size(), false), pond), pond.get(start) == true
  claim every cell in 0..grid.size() {
    if is_within(grid, start, steps, cell) { pond[cell] }
  }

  if steps > 0 { never_crosses_land(grid, pond, start, steps - 1) }
}

pub spec fn any_reaches(grid: Grid, sources: [Source], cell: Int) -> Bool {
  any source in sources { is_within(grid, source.cell, source.reach, cell) }
}

// Returns the region that any of the sources reaches. They all grow in one pass, which each joins
// when just its own reach is left, so that many cost little more than one.
pub fn water_within(grid: Grid, sources: [Source]) -> List<Bool> {
  claim result.size == grid.size()
  claim every cell, is_in in result { is_in == any_reaches(grid, sources, cell) }

  var unreached = copy grid.is_water, edge = List<Size>()
  longest = sources.map(source => source.reach).max() else 0
  for left in reverse 0..longest + 1 {
    // When no steps are left, this is the claim.
    invariant has_grown(grid, sources, left, unreached)
    invariant is_edge(grid, unreached, edge)

    spec was_unreached = unreached
    if not edge.is_empty() { edge = step_outward(grid, edit unreached, edge) }
    prove is_step(grid, was_unreached, unreached)
    spec stepped = unreached
    join(grid, sources, left, edit unreached, edit edge)

    // A step outward and the sources that join there make the water one step larger.
    proof grows_by_one(grid, sources, left, was_unreached, stepped, unreached)
  }

  List.filled_by(grid.size(), cell => grid.is_water[cell] and not unreached[cell])
}

// Enters the cell of each source whose reach is `left`.
inline fn join(
  grid: Grid,
  sources: [Source],
  left: Int,
  edit unreached: List<Bool>,
  edit edge: List<Size>,
) {
  claim is_join(sources, left, old unreached, unreached)
  claim if is_edge(grid, old unreached, old edge) { is_edge(grid, unreached, edge) }

  for source in sources {
    if source.reach == left { enter(edit unreached, edit edge, source.cell) }
  }
}

// Enters the water beside `edge`, and returns it. One change may do this for millions of cells,
// which is too many for `Grid.cells_beside` to make a list for each.
fn step_outward(grid: Grid, edit unreached: List<Bool>, edge: [Size]) -> List<Size> {
  claim unreached.size == old unreached.size
  claim every cell in 0..unreached.size {
    unreached[cell]
      == ((old unreached)[cell] and not any near in edge { grid.are_beside(near, cell) })
  }

  claim every cell: Size {
    result.has(cell) == (cell < unreached.size and (old unreached)[cell] and not unreached[cell])
  }

  var next = List<Size>()
  next.reserve(edge.size + 4)
  for cell in edge {
    enter(edit unreached, edit next, cell - grid.width)
    if cell % grid.width != 0 { enter(edit unreached, edit next, cell - 1) }
    if (cell + 1) % grid.width != 0 { enter(edit unreached, edit next, cell + 1) }
    enter(edit unreached, edit next, cell + grid.width)
  }

  next
}

inline fn enter(edit unreached: List<Bool>, edit edge: List<Size>, cell: Int) {
  if 0 <= cell < unreached.size and unreached[cell] {
    unreached[cell] = false
    edge.push(cell)
  }
}

// Whether the sources have reached just what they do with `left` steps still to go.
spec fn has_grown(grid: Grid, sources: [Source], left: Int, unreached: [Bool]) -> Bool {
  unreached.size == grid.size() and every cell in 0..grid.size() {
    unreached[cell]
      == (grid.is_water[cell]
        and not any source in sources { is_within(grid, source.cell, source.reach - left, cell) })
  }
}

spec fn is_entered(grid: Grid, unreached: [Bool], cell: Int) -> Bool {
  grid.is_water.get(cell) == true and unreached.get(cell) == false
}

// Whether `edge` is reached water, and has all of it that's beside water which isn't.
spec fn is_edge(grid: Grid, unreached: [Bool], edge: [Size]) -> Bool {
  unreached.size == grid.size()
    and (every cell in 0..grid.size() {
      if unreached[cell] { grid.is_water[cell] }
    })
    and (every cell in edge { is_entered(grid, unreached, cell) })
    and every near in 0..grid.size() {
      every cell in 0..grid.size() {
        if is_entered(grid, unreached, near) and unreached[cell] and grid.are_beside(near, cell) {
          edge.has(near)
        }
      }
    }
}

spec fn is_step(grid: Grid, was: [Bool], now: [Bool]) -> Bool {
  was.size == grid.size() and now.size == grid.size() and every cell in 0..grid.size() {
    now[cell]
      == (was[cell] and not any near in 0..grid.size() {
        grid.are_beside(near, cell) and is_entered(grid, was, near)
      })
  }
}

spec fn is_join(sources: [Source], left: Int, was: [Bool], now: [Bool]) -> Bool {
  now.size == was.size and every cell in 0..was.size {
    now[cell]
      == (was[cell] and not any source in sources { source.cell == cell and source.reach == left })
  }
}

proof fn grows_by_one(
  grid: Grid,
  sources: [Source],
  left: Int,
  was: [Bool],
  stepped: [Bool],
  now: [Bool],
) {
  require has_grown(grid, sources, left + 1, was)
  require is_step(grid, was, stepped), is_join(sources, left, stepped, now)
  claim has_grown(grid, sources, left, now)
}
