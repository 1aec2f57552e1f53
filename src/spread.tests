// In a picture, "S" is a source and "|" is a barrier. The answer has "x" for each cell that's
// reached.
fn spread_over(picture: [Text]) -> List<Text> {
  grid = Grid.parse(picture.map(row => row.replace("S", ".").replace("|", ".")))
    else panic("bad picture")
  symbols = picture.join("").into_bytes()
  var sources = List<Size>()
  for cell, symbol in symbols {
    if symbol == 'S' { sources.push(cell) }
  }

  reached = spread(grid, symbols.map(symbol => symbol == '|'), sources)
  marked = List.filled_by(symbols.size, cell => if reached[cell] { u8('x') } else { symbols[cell] })
  marked.chunks(grid.width).map(row => row.utf8_lossy())
}

test "a spread goes around land, and not across it" {
  expect spread_over(["S#.#.", "...#."]) == ["x#x#.", "xxx#."]
}

test "a spread doesn't slip between two corners of land" {
  expect spread_over(["S#", "#."]) == ["x#", "#."]
}

test "a spread doesn't wrap around the grid's edge" {
  expect spread_over([".#S", ".##"]) == [".#x", ".##"]
  expect spread_over(["##.", "S#."]) == ["##.", "x#."]
}

test "a spread stops on a barrier, unless there's a way around" {
  expect spread_over(["S|.", ".|."]) == ["xx.", "xx."]
  expect spread_over(["S|.", "..."]) == ["xxx", "xxx"]
}

test "with no source, nothing is reached" { expect spread_over(["..", ".."]) == ["..", ".."] }
