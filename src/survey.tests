// A channel of seven cells, with a line across it at cell 2 and another at cell 4. A station is
// "P" if it passes, "F" if it fails and "?" if it has too few samples.
fn channel(stations: Str) -> Text {
  grid = Grid.parse(["......."]) else panic("bad grid")
  lines: List<Line> = [Line { name: "inner", cells: [2] }, Line { name: "outer", cells: [4] }]
  var sites = List<Site>()
  for cell, symbol in stations.bytes {
    match symbol {
      'P' => sites.push(Site { cell, verdict: :passing })
      'F' => sites.push(Site { cell, verdict: :failing })
      '?' => sites.push(Site { cell, verdict: :too_few_samples })
      else => {}
    }
  }

  survey(grid, lines, sites).map(found => "{found.name[..1]}").join("")
}

test "a closure stops at the first guarded line" {
  expect channel("F.P.P..") == "pppcccc"
  expect channel("..PFP..") == "ccpppcc"
}

test "a line doesn't hold if its guard is missing, failing or short of samples" {
  expect channel(each("F...P..", "F.F.P..", "F.?.P..")) == "pppppcc"
}

test "a passing station that isn't on a line stops nothing" {
  expect channel("FP.P.P.") == "ppppppp"
}

test "a station with too few samples puts the water that it would close in doubt" {
  expect channel("?.P....") == "dddcccc"
  expect channel(each("?......", ".......")) == "uuuuuuu"
}

const side = 5

type Cell = Int where 0 <= it < side * side

// A slow model, from the spec's words, which grows a set of cells until it stops changing.
fn model_reach(land: [Cell], stops: fn(Int) -> Bool, sites: [Site], verdict: Verdict) -> Set<Int> {
  var reached = Set.of(sites.filter(site => site.verdict == verdict).map(site => Int(site.cell)))
  loop {
    earlier = reached.keys()
    for from in earlier {
      for to in 0..side * side {
        distance = (from % side - to % side).abs() + (from / side - to / side).abs()
        if distance == 1 and not stops(from) and not land.has(to) { reached.add(to) }
      }
    }

    if reached.size == earlier.size { return reached }
  }
}

test "a survey matches the model" (
  land: List<Cell>,
  drawn: List<List<Cell>>,
  stations: List<(Cell, Verdict)>,
) {
  rows = List.filled_by(side, y => {
    List.filled_by(side, x => if land.has(y * side + x) { "#" } else { "." }).join("")
  })

  grid = Grid.parse(rows) else panic("bad grid")
  lines = drawn.map(cells => Line { name: "line", cells: cells.map(cell => Size(cell)) })
  sites = stations
    .filter(((cell, _)) => not land.has(cell))
    .map(((cell, verdict)) => Site { cell, verdict })

  var held = Set<Int>()
  for line in lines {
    verdicts = Set.of(sites.filter(site => line.cells.has(site.cell)).map(site => site.verdict))
    if verdicts.keys() == [:passing] {
      for cell in line.cells { held.add(cell) }
    }
  }

  polluted = model_reach(land, cell => held.has(cell), sites, :failing)
  doubtful = model_reach(land, cell => held.has(cell), sites, :too_few_samples)
  watched = model_reach(land, _ => false, sites, :passing)
  for cell, found in survey(grid, lines, sites) {
    expect (found is :land) == land.has(cell)
    expect (found is :polluted) == polluted.has(cell)
    if found is :land | :polluted { continue }
    expect (found is :unwatched) == not watched.has(cell)
    expect (found is :clean) == (watched.has(cell) and not doubtful.has(cell))
  }
}
