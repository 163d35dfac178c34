import ../rules/yard { all_patches }

expect all_patches().all(patch => spot_at(middle_of(patch)) == patch)

test "the first patch begins at the field's corner" {
  expect spot_at(Point { x: 114.0, y: 160.0 }) == Spot { column: 0, row: 0 }
  expect spot_at(Point { x: 113.0, y: 159.0 }) == Spot { column: -1, row: -1 }
}

test "a point on the greenhouse counts as its doorstep" {
  expect spot_at(Point { x: 250.0, y: 1.0 }) == Spot { column: 1, row: -1 }
}
