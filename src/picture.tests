import ./fixtures { bay_of, today }
import ./reach { Source }

test "each run of cells in a row is one rectangle" {
  expect outline([false, true, true, true, false, false], 3, 10)
    == "M10 0h20v10h-20zM0 10h10v10h-10z"
  expect outline([], 3, 10) == ""
}

test "an emergency has its own colour, which is in the key when it's on the map" {
  bay = bay_of(["..."])
  closed = draw(Chart(bay.grid).redrawn(bay, [], [Source { cell: 0, reach: 1 }], today))
  expect closed.text().contains("<path fill='#b07fd6' d='M0 0h128v64h-128z'/>")
  expect closed.text().contains("Closed: an emergency")
  expect not draw(Chart(bay.grid)).text().contains("#b07fd6")
}
