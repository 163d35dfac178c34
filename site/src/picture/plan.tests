test "the first patch begins at the field's corner" {
  expect area_of(Spot { column: 0, row: 0 })
    == Area { left: 114.0, top: 160.0, width: 100.0, height: 100.0 }
}

test "a doorstep takes in the door behind it" {
  expect area_of(Spot { column: 1, row: -1 })
    == Area { left: 214.0, top: 46.0, width: 100.0, height: 114.0 }
  expect area_of(Spot { column: 8, row: 5 })
    == Area { left: 914.0, top: 660.0, width: 114.0, height: 100.0 }
}

test "percentages go by the picture's width across, and by its height down" {
  expect Area { left: 257.0, top: 437.0, width: 514.0, height: 218.5 }.in_percent()
    == Area { left: 25.0, top: 50.0, width: 50.0, height: 25.0 }
}

test "a building has a place for its sign, however many of its doors are in use" {
  building = each(Building.stables, Building.house, Building.kitchen)
  for count in 0..=walk_along(building).size {
    doors = walk_along(building)[..count]
    sign = door_of(building, sign_spot(building, doors))
    expect doors.all(door => door_of(building, door).distance_to(sign) >= 100.0)
  }
}
