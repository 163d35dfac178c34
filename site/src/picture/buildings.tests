test "a building has a place for its sign, however many of its doors are in use" {
  building = each(Building.stables, Building.house, Building.kitchen)
  for count in 0..=walk_along(building).size {
    doors = walk_along(building)[..count]
    sign = door_of(building, sign_spot(building, doors))
    expect doors.all(door => door_of(building, door).distance_to(sign) >= 100.0)
  }
}
