import ./cast { once }
import ./night { hard_night, sample_night, walked }
import ./trail { Step, Trail, straight, winding }

// A case's trails have to bend. This takes a straight one over the same patches to the next door.
fn bent_at_the_end(trail: Trail) -> Trail {
  Step { spot, heading, .. } = trail.first_step()
  winding(
    trail.crossing.person,
    spot.column,
    spot.row,
    heading,
    List.filled(trail.steps.size - 3, 0) + [-1],
  )
}

// The sample night's trails, in an order that they can prove: the groom, the heiress and the
// painter before the shower, and then the cook, the gardener and the colonel.
pub fn sample_mystery() -> Mystery {
  order = Timeline.from_events([
    :crossing(once(:groom)), :crossing(once(:heiress)), :crossing(once(:painter)), :shower,
    :crossing(once(:cook)), :crossing(once(:gardener)), :crossing(once(:colonel)),
  ]) else panic("that has every event")

  trails = sample_night().trails.map(bent_at_the_end)
  certify(Night { order, trails }) else panic("each trail crosses the next")
}

test "a fair night has its answer, and a chain that needs only four patches" {
  mystery = sample_mystery()
  expect mystery.answer == once(:colonel)
  expect mystery.chain.filter_map(link => link.patch?.label())
    == ["F5", "H5", "H5", "B2", "B2", "D2"]
}

test "a night is refused if two who crossed one after the other left nothing to say so" {
  // The colonel and the painter both came after the shower, and their trails never meet.
  expect certify(Night { ..sample_mystery().night, order: sample_night().order }) is none
}

// The chain needs only the colonel's print at D2, so the rest of his trail is free to go wrong.
fn is_dealt_with(colonels: Trail) -> Bool {
  var night = sample_mystery().night
  night.trails[1] = colonels
  certify(night) is not none
}

fn is_dealt_with_turns(turns: [Int]) -> Bool {
  is_dealt_with(winding(:colonel, 3, -1, :south, turns))
}

test "a night is refused unless each trail bends once or twice, and gently" {
  expect is_dealt_with_turns([0, 0, 0, 0, 0, -1])
  expect is_dealt_with_turns([0, 0, -1, 1])
  expect not is_dealt_with_turns([])
  expect not is_dealt_with_turns([0, 0, -1, 1, 0, 1])
  expect not is_dealt_with_turns([0, 0, -2, 2])
}

test "a night is refused if a trail has a gap, stops short, or has a shoe that points astray" {
  whole = sample_mystery().night.trail_of(once(:colonel))
  expect is_dealt_with(whole)
  expect not is_dealt_with(Trail { ..whole, steps: whole.steps[..3] + whole.steps[4..] })
  expect not is_dealt_with(Trail { ..whole, steps: whole.steps[..7] })
  var astray = copy whole.steps
  astray[3].heading = :north
  expect not is_dealt_with(Trail { ..whole, steps: astray })
}

test "a night is refused if someone crosses twice" {
  var night = sample_mystery().night
  night.trails.push(bent_at_the_end(straight(:colonel, 4, -1, :south)))
  expect certify(night) is none
}

test "a night is refused if two trails cross at a slant" {
  // This goes southeast over the heiress's trail at E5.
  slanting = winding(:colonel, 3, -1, :south, [0, 0, 0, -1])
  expect slanting.is_fair() and not is_dealt_with(slanting)
}

pub fn hard_mystery() -> Mystery {
  certify(hard_night()) else panic("each trail crosses the next")
}

test "a hard night has its answer, and a chain that needs six patches" {
  expect hard_mystery().answer == returning(:groom)
  expect hard_mystery().chain.filter_map(link => link.patch?.label())
    == ["A5", "A5", "E5", "E5", "F3", "C3", "C2", "H2"]
}

test "a night is refused if someone returns before going" {
  night = hard_night()

  // The same trails still cross in the opposite order, so only the returns are amiss there.
  var swapped = copy night.order.events
  swapped.swap(4, 6)
  order =
    Timeline.from_events(each(swapped, night.order.events.reversed())) else panic("it's whole")
  expect certify(Night { ..night, order }) is none
    and not has_fair_returns(Night { ..night, order })
}

test "a night is refused if someone returns to the wrong building" {
  var night = hard_night()
  night.trails[5] = walked(returning(:groom), :greenhouse, :kitchen, "C C1 C2 C3 B4 A5 6")
  expect certify(night) is none and not has_fair_returns(night)
}

test "a night is refused if someone goes and never returns" {
  var night = hard_night()
  _ = night.trails.pop()
  expect certify(night) is none
}
