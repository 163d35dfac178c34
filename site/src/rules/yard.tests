test "patches are named by column and then row" {
  labels = all_patches().map(patch => patch.label())
  expect labels.size == 48
  expect (labels[0], labels[7], labels[8], labels[47]) == ("A1", "H1", "A2", "H6")
}

test "each side of the walk has its building, and the corners have none" {
  expect Spot { column: 7, row: -1 }.building() == :greenhouse
  expect Spot { column: 8, row: 0 }.building() == :stables
  expect Spot { column: 0, row: 6 }.building() == :house
  expect Spot { column: -1, row: 5 }.building() == :kitchen
  expect Spot { column: -1, row: -1 }.building() is none
  expect Spot { column: 0, row: 0 }.building() is none
}

expect Heading.north.turned(-1) == :northwest
expect Heading.northwest.turned(1) == :north
