test "each run of cells in a row is one rectangle" {
  expect outline([false, true, true, true, false, false], 3, 10)
    == "M10 0h20v10h-20zM0 10h10v10h-10z"
  expect outline([], 3, 10) == ""
}
