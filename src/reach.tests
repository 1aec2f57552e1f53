// In a picture, a digit is a source with that reach. The answer has "x" for each cell that's
// reached.
fn reach_over(picture: [Text]) -> List<Text> {
  rows = picture.map(row => row.bytes.map(symbol => if symbol == '#' { "#" } else { "." }).join(""))
  grid = Grid.parse(rows) else panic("bad picture")
  symbols = picture.join("").into_bytes()
  var sources = List<Source>()
  for cell, symbol in symbols {
    if symbol.to_digit(10) is some(reach) { sources.push(Source { cell, reach }) }
  }

  reached = water_within(grid, sources)
  marked = List.filled_by(symbols.size, cell => if reached[cell] { u8('x') } else { symbols[cell] })
  marked.chunks(grid.width).map(row => row.utf8_lossy())
}

test "steps go between cells that share a side" {
  expect reach_over(["...", ".0.", "..."]) == ["...", ".x.", "..."]
  expect reach_over(["...", ".1.", "..."]) == [".x.", "xxx", ".x."]
  expect reach_over(["9#", "#."]) == ["x#", "#."]
}

test "the steps around land are counted" {
  expect reach_over(["5#.", ".#.", "..."]) == ["x#.", "x#x", "xxx"]
}

test "a reach doesn't wrap around the grid's edge" {
  expect reach_over([".#9", ".##"]) == [".#x", ".##"]
  expect reach_over(["##.", "9#."]) == ["##.", "x#."]
}

test "each source has its own reach, even through another's water" {
  expect reach_over(["4.0....1.."]) == ["xxxxx.xxx."]
  expect reach_over([".."]) == [".."]
}
