import ../rules/trail { straight }

test "someone comes out of a trail's first door, and goes in at its last" {
  expect doors_of(straight(:cook, 1, -1, :south).route())
    == [(Spot { column: 1, row: -1 }, "Pott out"), (Spot { column: 1, row: 6 }, "Pott in")]
}

test "a building has a place for its sign, however many of its doors are in use" {
  building = each(Building.all)
  doors = walk_along(building)[..each(0..=6)]
  expect not doors.has(sign_spot(building, doors))
}
