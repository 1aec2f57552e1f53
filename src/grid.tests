test "a grid is a rectangle of water and land" {
  grid = Grid.parse(["..#", "#.."]) else panic("it's a rectangle")
  expect grid.width == 3 and grid.height() == 2
  expect grid.has_water_at(Point { x: 2, y: 1 })
  expect not grid.has_water_at(Point { x: 2, y: 0 })
  expect not grid.has(Point { x: 4, y: 0 }) and not grid.has(Point { x: 0, y: 2 })
}

expect Grid.parse([]) is none
expect Grid.parse([""]) is none
expect Grid.parse(["..", "."]) is none
expect Grid.parse([".x"]) is none
expect Grid.parse([".".repeat(257)]) is none
expect Grid.parse(List.filled(257, ".".repeat(1))) is none
