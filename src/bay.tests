import ./fixtures { at, bay_of }

test "a station is in water, and has a name of its own" {
  var bay = bay_of(["..#"])
  bay.add_station(Station { name: "a", at: at(0, 0) })
  expect bay.add_station(Station { name: "a", at: at(1, 0) }) fails error.Error { status: 409, .. }
  dry = each(at(2, 0), at(3, 0), at(0, 1))
  expect bay.add_station(Station { name: "b", at: dry }) fails error.Error { status: 400, .. }
  bay.remove_station("a")
  expect bay.remove_station("a") fails error.Error { status: 404, .. }
}

test "a line from shore to shore keeps just its water" {
  var bay = bay_of(["#...", "#...", "####"])
  bay.add_line("bend", [at(0, 0), at(2, 0), at(2, 2)])
  expect bay.lines[0].cells.map(cell => bay.grid.point_of(cell)) == [at(1, 0), at(2, 0), at(2, 1)]
}

test "a line can't cross an island, stay ashore or leave the grid" {
  var bay = bay_of([".##."])
  (start, end) = each((at(0, 0), at(3, 0)), (at(1, 0), at(2, 0)), (at(3, 0), at(4, 0)))
  expect bay.add_line("a", [start, end]) fails error.Error { status: 400, .. }
}

test "a lease counts the cells inside both of its corners" {
  var bay = bay_of(["....", ".#..", "...."])
  lease = Lease { name: "a", grower: "Ann", from: at(1, 1), to: at(2, 2) }
  expect lease.cells_in(bay.grid, bay.grid.is_water) == 3
  expect bay.add_lease(Lease {
    ..lease,
    to: each(at(1, 1), at(4, 1), at(1, 3)),
  }) fails error.Error { status: 400, .. }
}

test "a full bay refuses another station" {
  var bay = bay_of(["."])
  for number in 0..max_stations { bay.add_station(Station { name: "s{number}", at: at(0, 0) }) }
  expect bay.add_station(Station { name: "more", at: at(0, 0) }) fails error.Error {
    status: 409,
    ..,
  }
}
