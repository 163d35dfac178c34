test "a building has a place for its sign, however many of its doors are in use" {
  building = each(Building.all)
  doors = walk_along(building)[..each(0..=6)]
  expect not doors.has(sign_spot(building, doors))
}
