import ./cast { Person, once }

// A trail that never turns, from this spot on the walk to wherever it meets the walk again.
pub fn straight(person: Person, column: Int, row: Int, heading: Heading) -> Trail {
  var spot = Spot { column, row }, steps: List<Step> = [Step { spot, heading }]
  loop {
    spot = spot.next(heading)
    steps.push(Step { spot, heading })
    if not spot.is_patch() { return Trail { crossing: once(person), steps } }
  }
}

// The same, but turning by these amounts on its first few patches.
pub fn winding(person: Person, column: Int, row: Int, heading: Heading, turns: [Int]) -> Trail {
  var step = Step { spot: Spot { column, row }, heading }, steps: List<Step> = [step]
  loop {
    turn = turns.get(steps.size - 1) else 0
    step = Step { spot: step.spot.next(step.onward()), heading: step.onward(), turn }
    steps.push(step)
    if not step.spot.is_patch() { return Trail { crossing: once(person), steps } }
  }
}

test "trails may cross squarely, but not at a slant, along each other or three at once" {
  down = straight(:cook, 3, -1, :south)
  across = straight(:groom, -1, 2, :east)
  expect down.is_legible_among([across])
  expect not down.is_legible_among([straight(:groom, 0, -1, :southeast)])
  expect not down.is_legible_among([straight(:groom, 3, 6, :north)])
  expect not down.is_legible_among([across, straight(:painter, 8, 2, :west)])
}

test "diagonal trails may cross in a patch, but not between patches" {
  slant = straight(:cook, 1, -1, :southeast)
  expect slant.is_legible_among([straight(:groom, 5, -1, :southwest)])
  expect not slant.is_legible_among([straight(:groom, 6, -1, :southwest)])
}

test "two people never share a door" {
  slant = straight(:cook, 3, -1, :southeast)
  expect not slant.is_legible_among([straight(:groom, 3, -1, :southwest)])
}

test "a trail joins two buildings, and each shoe points to the next" (seed: u32, from: Building) {
  var rng = random.new(seed)
  for _ in 0..10 {
    trail = wander(once(:cook), from, edit rng) else continue
    expect trail.origin() == from
    expect trail.destination() is some(to) and to != from
    expect 1 <= trail.steps.count(step => step.turn != 0) <= 2
    for index in 1..trail.steps.size {
      previous = trail.steps[index - 1]
      expect trail.steps[index].spot == previous.spot.next(previous.onward())
    }
  }
}

test "a trail back to the same building isn't fair" {
  expect not winding(:cook, 1, -1, :southeast, [-1, -1]).is_fair()
  expect winding(:cook, 1, -1, :southeast, [-1]).is_fair()
}
