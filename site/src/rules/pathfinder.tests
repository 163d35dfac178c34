import ./cast { once }

test "a trail joins two buildings, and each shoe points to the next" (seed: u32, from: Building) {
  var rng = random.new(seed)
  for _ in 0..10 {
    trail = wander(once(:cook), from, edit rng) else continue
    expect trail.origin() == from
    expect trail.destination() is some(to) and to != from
    expect 1 <= trail.steps.count(step => step.turn != 0) <= 2
    for index in 1..trail.steps.size {
      previous = trail.steps[index - 1]
      expect trail.steps[index].spot == previous.spot.next(previous.onward())
    }
  }
}
