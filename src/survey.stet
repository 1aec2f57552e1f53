// What the stations' verdicts say about each cell of a bay.
import ./bay { Line }
import ./grid { Grid }
import ./quality { Verdict }
import ./spread { flows, is_sealed, spread }

// A station, as the map sees it.
pub data Site { cell: Size, verdict: Verdict }

pub type Condition =
  | land
  | polluted   // A failing station reaches it.
  | unwatched  // No passing station is in the same body of water.
  | doubtful   // A station with too few samples reaches it.
  | clean

pub spec fn has_guard(line: Line, sites: [Site]) -> Bool {
  (any site in sites { line.cells.has(site.cell) }) and every site in sites {
    if line.cells.has(site.cell) { site.verdict is :passing }
  }
}

pub fn is_guarded(line: Line, sites: [Site]) -> Bool {
  claim result == has_guard(line, sites)

  cells = Set.of(line.cells)
  guards = sites.filter(site => cells.has(site.cell))
  not guards.is_empty() and guards.all(guard => guard.verdict is :passing)
}

pub spec fn guarded_region(grid: Grid, lines: [Line], sites: [Site]) -> [Bool] {
  range_list(0, grid.size()).map(cell => any line in lines {
    (any own in line.cells { own == cell }) and has_guard(line, sites)
  })
}

// The cells at which a closure stops.
pub fn guarded_cells(grid: Grid, lines: [Line], sites: [Site]) -> List<Bool> {
  claim result.size == grid.size()
  claim every cell in 0..result.size {
    result[cell] == any line in lines { line.cells.has(cell) and has_guard(line, sites) }
  }

  claim result == guarded_region(grid, lines, sites)

  var guarded = List.filled(grid.size(), false)
  for line in lines {
    if is_guarded(line, sites) { mark(edit guarded, line.cells) }
  }

  guarded
}

fn mark(edit region: List<Bool>, cells: [Size]) {
  claim region.size == old region.size
  claim every cell in 0..region.size { region[cell] == ((old region)[cell] or cells.has(cell)) }

  for cell in cells { region[cell] = true }
}

// Whether the stations with this verdict reach `cell`, so that nothing encloses them without it.
pub spec fn verdict_reaches(
  grid: Grid,
  barriers: [Bool],
  sites: [Site],
  verdict: Verdict,
  cell: Int,
) -> Bool {
  every region: List<Bool> {
    if encloses(grid, barriers, region, sites, verdict) { region.get(cell) == true }
  }
}

// What the rules say of one cell. It calls none of the code that surveys a bay.
pub spec fn true_condition(grid: Grid, lines: [Line], sites: [Site], cell: Int) -> Condition {
  opaque
  guarded = guarded_region(grid, lines, sites)
  if grid.is_water.get(cell) != true { return :land }
  if verdict_reaches(grid, guarded, sites, :failing, cell) { return :polluted }
  if not verdict_reaches(grid, List.filled(grid.size(), false), sites, :passing, cell) {
    return :unwatched
  }

  if verdict_reaches(grid, guarded, sites, :too_few_samples, cell) { :doubtful } else { :clean }
}

pub fn survey(grid: Grid, lines: [Line], sites: [Site]) -> List<Condition> {
  require every site in sites { site.cell < grid.size() and grid.is_water[site.cell] }
  spec guarded = guarded_cells(grid, lines, sites)
  claim result.size == grid.size()
  claim every cell in 0..result.size { (result[cell] is :land) == not grid.is_water[cell] }

  // Pollution starts at each failing station, and goes wherever it can flow.
  claim every site in sites {
    if site.verdict is :failing { result[site.cell] is :polluted }
  }

  claim every from in 0..result.size {
    every to in 0..result.size {
      if result[from] is :polluted and flows(grid, guarded, from, to) { result[to] is :polluted }
    }
  }

  // If land and guarded lines enclose the failing stations, nothing outside is polluted.
  claim every region: List<Bool> {
    if encloses(grid, guarded, region, sites, :failing) {
      every cell in 0..result.size {
        if result[cell] is :polluted { region[cell] }
      }
    }
  }

  // Only clean water flows into clean water, and every station that's in it passes.
  claim every site in sites {
    if result[site.cell] is :clean { site.verdict is :passing }
  }

  claim every from in 0..result.size {
    every to in 0..result.size {
      if result[to] is :clean and grid.is_water[from] and flows(grid, guarded, from, to) {
        result[from] is :clean
      }
    }
  }

  // If land encloses the passing stations, nothing outside is clean, or even doubtful.
  claim every region: List<Bool> {
    if encloses(grid, List.filled(grid.size(), false), region, sites, :passing) {
      every cell in 0..result.size {
        if result[cell] is :clean | :doubtful { region[cell] }
      }
    }
  }

  // Every cell has just the condition that the rules give it, so clean water is never called
  // doubtful or unwatched.
  claim every cell, found in result { found == true_condition(grid, lines, sites, cell) }

  // Where all the stations pass, nothing is polluted or in doubt, and the water at each is clean.
  claim if sites.all(site => site.verdict is :passing) {
    not result.has(:polluted)
      and not result.has(:doubtful)
      and every site in sites { result[site.cell] is :clean }
  }

  barriers = guarded_cells(grid, lines, sites)
  polluted = reach(grid, barriers, sites, :failing)
  doubtful = reach(grid, barriers, sites, :too_few_samples)
  watched = reach(grid, List.filled(grid.size(), false), sites, :passing)
  List.filled_by(grid.size(), cell => {
    condition(grid.is_water[cell], polluted[cell], watched[cell], doubtful[cell])
  })
}

table condition(
  is_water: Bool,
  is_polluted: Bool,
  is_watched: Bool,
  is_doubtful: Bool,
) -> Condition {
  false | _    | _     | _    => :land
  _     | true | _     | _    => :polluted
  _     | _    | false | _    => :unwatched
  _     | _    | _     | true => :doubtful
  _     | _    | _     | _    => :clean
}

// Whether `region` has every station with this verdict, and nothing flows out of it.
pub spec fn encloses(
  grid: Grid,
  barriers: [Bool],
  region: [Bool],
  sites: [Site],
  verdict: Verdict,
) -> Bool {
  is_sealed(grid, barriers, region) and every site in sites {
    if site.verdict == verdict { site.cell < region.size and region[site.cell] }
  }
}

// The water that the stations with this verdict reach.
fn reach(grid: Grid, barriers: [Bool], sites: [Site], verdict: Verdict) -> List<Bool> {
  require barriers.size == grid.size()
  proved require every site in sites { site.cell < grid.size() and grid.is_water[site.cell] }
  claim encloses(grid, barriers, result, sites, verdict)
  claim every region: List<Bool> {
    if encloses(grid, barriers, region, sites, verdict) {
      every cell in 0..result.size {
        if result[cell] { region[cell] }
      }
    }
  }

  claim every cell in 0..result.size {
    result[cell] == verdict_reaches(grid, barriers, sites, verdict, cell)
  }

  spread(grid, barriers, sites.filter(site => site.verdict == verdict).map(site => site.cell))
}
