// Spreading outward through water. A region is a Bool for each cell of the grid.
import ./grid { Grid }

// Whether something at `from` goes on to `to`. It enters a barrier's cells, but never leaves them.
pub spec fn flows(grid: Grid, barriers: [Bool], from: Int, to: Int) -> Bool {
  barriers.get(from) == false and grid.is_water.get(to) == true and grid.are_beside(from, to)
}

// Whether nothing flows out of `region`.
pub spec fn is_sealed(grid: Grid, barriers: [Bool], region: [Bool]) -> Bool {
  region.size == grid.size() and every from in 0..region.size {
    every to in 0..region.size {
      if region[from] and flows(grid, barriers, from, to) { region[to] }
    }
  }
}

pub spec fn covers(region: [Bool], cells: [Size]) -> Bool {
  every cell in cells { cell < region.size and region[cell] }
}

// Returns the region that's reached from `sources`, which is the smallest sealed one that has them.
pub fn spread(grid: Grid, barriers: [Bool], sources: [Size]) -> List<Bool> {
  require barriers.size == grid.size()
  proved require covers(grid.is_water, sources)
  claim result.size == grid.size()
  claim covers(result, sources) and is_sealed(grid, barriers, result)
  claim every region: List<Bool> {
    if covers(region, sources) and is_sealed(grid, barriers, region) {
      every cell in 0..result.size {
        if result[cell] { region[cell] }
      }
    }
  }

  claim every cell in 0..result.size {
    if result[cell] { grid.is_water[cell] }
  }

  var reached = List.filled(grid.size(), false), waiting = copy sources
  while waiting.pop() is some(cell) {
    invariant every source in sources { reached[source] or waiting.has(source) }
    invariant every from in 0..reached.size {
      every to in 0..reached.size {
        if reached[from] and flows(grid, barriers, from, to) { reached[to] or waiting.has(to) }
      }
    }

    invariant every region: List<Bool> {
      if covers(region, sources) and is_sealed(grid, barriers, region) {
        covers(region, waiting) and every at in 0..reached.size {
          if reached[at] { region[at] }
        }
      }
    }

    if reached[cell] { continue }
    reached[cell] = true
    if not barriers[cell] {
      waiting.append(grid.cells_beside(cell).filter(next => grid.is_water[next]))
    }
  }

  reached
}
