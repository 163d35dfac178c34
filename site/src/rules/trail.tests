import ./cast { going, returning }
import ./samples { trail_from, walked }

test "trails may cross squarely, but not at a slant, along each other or three at once" {
  down = trail_from(:cook, 3, -1, :south)
  across = trail_from(:groom, -1, 2, :east)
  expect down.is_legible_among([across])
  expect not down.is_legible_among([trail_from(:groom, 0, -1, :southeast)])
  expect not down.is_legible_among([trail_from(:groom, 3, 6, :north)])
  expect not down.is_legible_among([across, trail_from(:painter, 8, 2, :west)])
}

test "diagonal trails may cross in a patch, but not between patches" {
  slant = trail_from(:cook, 1, -1, :southeast)
  expect slant.is_legible_among([trail_from(:groom, 5, -1, :southwest)])
  expect not slant.is_legible_among([trail_from(:groom, 6, -1, :southwest)])
}

test "two people never share a door" {
  slant = trail_from(:cook, 3, -1, :southeast)
  expect not slant.is_legible_among([trail_from(:groom, 3, -1, :southwest)])
}

test "a trail back to the same building isn't fair" {
  expect not trail_from(:cook, 1, -1, :southeast, turns: [-1, -1]).is_fair()
  expect trail_from(:cook, 1, -1, :southeast, turns: [-1]).is_fair()
}

// Whether this is a fair way back for someone who went from the greenhouse to the stables.
fn leads_back(from: Building, to: Building, way: Str, out: Str = "D D1 E2 F3 G4 H5 6") -> Bool {
  walked(returning(:cook), from, to, way)
    .is_return_from(walked(going(:cook), :greenhouse, :stables, out))
}

test "a return joins the same two buildings, keeps off the trail out, and never heads sideways" {
  expect leads_back(:stables, :greenhouse, "5 H4 G3 G2 G1 G")
  expect not leads_back(:house, :greenhouse, "A A6 A5 A4 A3 A2 A1 B")
  expect not leads_back(:stables, :kitchen, "5 H4 G3 F2 E1 D1 C1 B1 A1 1")
  expect not leads_back(:stables, :greenhouse, "4 H4 G3 G2 G1 G")
  expect not leads_back(:stables, :greenhouse, "5 H4 G3 G2 G1 G", out: "D D1 E2 F3 G4 H5 5")
  expect not leads_back(:stables, :greenhouse, "5 H4 G3 F2 F1 F", out: "E F1 G2 H3 4")
}
