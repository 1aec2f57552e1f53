test "a grid is a rectangle of water and land" {
  grid = Grid.parse(["..#", "#.."]) else panic("it's a rectangle")
  expect grid.width == 3 and grid.size() == 6
  expect grid.has_water_at(Point { x: 2, y: 1 })
  expect not grid.has_water_at(Point { x: 2, y: 0 })
  expect not grid.has(Point { x: 4, y: 0 }) and not grid.has(Point { x: 0, y: 2 })
}

expect Grid.parse([]) is none
expect Grid.parse([""]) is none
expect Grid.parse(["..", "."]) is none
expect Grid.parse([".x"]) is none
expect Grid.parse([".".repeat(257)]) is none
expect Grid.parse(List.filled(257, ".".repeat(1))) is none

test "a path joins its ends by single steps, near the straight line" (start: Point, end: Point) {
  path = path_between(start, end)
  expect path.first() == start and path.last() == end
  (across, down) = (end.x - start.x, end.y - start.y)
  for at in 1..path.size {
    (last, next) = (path[at - 1], path[at])
    expect (next.x - last.x).abs() + (next.y - last.y).abs() == 1
    off_course = (next.x - start.x) * down - (next.y - start.y) * across
    expect 2 * off_course.abs() <= across.abs() + down.abs()
  }
}
