import ./cast { once }
import ./samples {
  bent_at_the_end, hard_mystery, hard_night, sample_mystery, sample_night, trail_from, walked,
}

test "a fair night has its answer, and a chain that needs only four patches" {
  mystery = sample_mystery()
  expect mystery.answer == once(:colonel)
  expect mystery.chain.filter_map(link => link.patch()?.label())
    == ["F5", "H5", "H5", "B2", "B2", "D2"]
}

test "a night is refused if two who crossed one after the other left nothing to say so" {
  // The colonel and the painter both came after the shower, and their trails never meet.
  expect certify(Night { ..sample_mystery().night, order: sample_night().order }) is none
}

// The chain needs only the colonel's print at D2, so the rest of his trail is free to go wrong.
fn is_dealt_with(colonels: Trail) -> Bool {
  var night = sample_mystery().night
  night.trails[1] = colonels
  certify(night) is not none
}

fn is_dealt_with_turns(turns: [Int]) -> Bool {
  is_dealt_with(trail_from(:colonel, 3, -1, :south, turns: turns))
}

test "a night is refused unless each trail bends once or twice, and gently" {
  expect is_dealt_with_turns([0, 0, 0, 0, 0, -1])
  expect is_dealt_with_turns([0, 0, -1, 1])
  expect not is_dealt_with_turns([])
  expect not is_dealt_with_turns([0, 0, -1, 1, 0, 1])
  expect not is_dealt_with_turns([0, 0, -2, 2])
}

test "a night is refused if a trail has a gap, stops short, or has a shoe that points astray" {
  whole = sample_mystery().night.trail_of(once(:colonel))
  expect is_dealt_with(whole)
  expect not is_dealt_with(Trail { ..whole, steps: whole.steps[..3] + whole.steps[4..] })
  expect not is_dealt_with(Trail { ..whole, steps: whole.steps[..7] })
  var astray = copy whole.steps
  astray[3].heading = :north
  expect not is_dealt_with(Trail { ..whole, steps: astray })
}

test "a night is refused if one crossing has two trails" {
  var night = sample_mystery().night
  night.trails.push(bent_at_the_end(trail_from(:colonel, 4, -1, :south)))
  expect certify(night) is none
}

test "a night is refused if two trails cross at a slant" {
  // This goes southeast over the heiress's trail at E5.
  slanting = trail_from(:colonel, 3, -1, :south, turns: [0, 0, 0, -1])
  expect slanting.is_fair() and not is_dealt_with(slanting)
}

test "a hard night has its answer, and a chain that needs six patches" {
  expect hard_mystery().answer == returning(:groom)
  expect hard_mystery().chain.filter_map(link => link.patch()?.label())
    == ["A5", "A5", "E5", "E5", "F3", "C3", "C2", "H2"]
}

test "a night is refused if someone returns before going" {
  night = hard_night()

  // The same trails still cross in the opposite order, so only the returns are amiss there.
  var swapped = copy night.order.events
  swapped.swap(4, 6)
  order =
    Timeline.from_events(each(swapped, night.order.events.reversed())) else panic("it's whole")
  expect certify(Night { ..night, order }) is none
    and not has_fair_returns(Night { ..night, order })
}

test "a night is refused if someone returns to the wrong building" {
  var night = hard_night()
  night.trails[5] = walked(returning(:groom), :greenhouse, :kitchen, "C C1 C2 C3 B4 A5 6")
  expect certify(night) is none and not has_fair_returns(night)
}

test "a night is refused if someone goes and never returns" {
  var night = hard_night()
  _ = night.trails.pop()
  expect certify(night) is none
}
