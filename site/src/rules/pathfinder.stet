// Makes trails, in two ways. `wander` gives up when it's blocked, which is too slow for a hard
// case's eight trails, so `find_trail` steps back and tries another way.
//
// `find_trail` could do both jobs, but `wander` has to stay: every ordinary case depends on just
// which draws it makes, and in what order, as every hard case does on those of `find_trail`.
import random { Rng }
import ./cast { Crossing }
import ./promises { bends_once_or_twice, is_unbroken, joins_two_buildings }
import ./trail { Step, Trail, cross_clearly, most_turns }
import ./yard { Building, Heading, Spot, walk_along }

const fewest_patches = 5
const chance_of_turn = 0.3

// A trail has to be long enough to meet others. Its first and last steps aren't on patches.
fn is_too_short(steps: [Step]) -> Bool { steps.size < fewest_patches + 2 }

// A trail turns only in the open, and never at two spots running. These steps lead to the spot.
fn may_turn_at(spot: Spot, steps: [Step]) -> Bool {
  spot.is_patch() and steps.last()?.turn == 0 and steps.count(it => it.turn != 0) < most_turns
}

fn draw_wish_to_turn(edit rng: Rng) -> Bool { rng.float() < chance_of_turn }

// This is -1 for a turn to the left, and 1 for one to the right.
fn draw_side(edit rng: Rng) -> Int { 2 * rng.below(2) - 1 }

// Walks at random from a building. Returns none unless that makes a fair trail to another one.
pub fn wander(crossing: Crossing, from: Building, edit rng: Rng) -> Trail? {
  claim if result is some(trail) { trail.crossing == crossing and trail.origin() == from }
  claim if result is some(trail) { joins_two_buildings(trail.steps) }
  claim if result is some(trail) { is_unbroken(trail.steps) }
  claim if result is some(trail) { bends_once_or_twice(trail.steps) }

  var step = step_out(from, edit rng), steps: List<Step> = [step]
  loop {
    invariant steps.count(it => it.turn != 0) <= 2
    invariant every it in steps { it.turn == 0 or (-1 <= it.turn <= 1 and it.spot.is_patch()) }

    spot = step.spot.next(step.onward())
    turn = if may_turn_at(spot, steps) and draw_wish_to_turn(edit rng) {
      draw_side(edit rng)
    } else {
      0
    }

    step = Step { spot, heading: step.onward(), turn }
    steps.push(step)
    if not spot.is_patch() { break }
  }

  to = try step.spot.building()
  is_straight = steps.all(it => it.turn == 0)
  if to == from or is_straight or is_too_short(steps) { return none }
  Trail { crossing, steps }
}

fn step_out(building: Building, edit rng: Rng) -> Step {
  doors = walk_along(building)
  Step { spot: doors[rng.below(doors.size)], heading: building.outward.turned(rng.below(3) - 1) }
}

pub data Errand {
  crossing: Crossing,
  from: Building,
  to: Building? = none,

  // Every step's heading has to be near this.
  course: Heading? = none,
}

// Returns none only if there's no room for such a trail among the others.
pub fn find_trail(errand: Errand, others: [Trail], edit rng: Rng) -> Trail? {
  var starts = walk_along(errand.from).flat_map(spot => {
    [-1, 0, 1].map(slant => Step { spot, heading: errand.from.outward.turned(slant) })
  })

  rng.shuffle(edit starts)
  var steps = List<Step>()
  for start in starts {
    if go_on(errand, edit steps, start, others, edit rng) {
      return Trail { crossing: errand.crossing, steps }
    }
  }

  none
}

// Adds this step and the rest of a trail. Returns false, and adds nothing, if there's no way on.
fn go_on(
  errand: Errand,
  edit steps: List<Step>,
  step: Step,
  others: [Trail],
  edit rng: Rng,
) -> Bool {
  if not errand.allows(step, others) { return false }
  steps.push(step)
  if steps.size > 1 and not step.spot.is_patch() {
    if errand.is_done_by(steps, others) { return true }
  } else {
    (spot, heading) = (step.spot.next(step.onward()), step.onward())
    turns: List<Int> = if may_turn_at(spot, steps) { draw_turns(edit rng) } else { [0] }
    for turn in turns {
      if go_on(errand, edit steps, Step { spot, heading, turn }, others, edit rng) { return true }
    }
  }

  _ = steps.pop()
  false
}

// The three ways on, in the order to try them.
fn draw_turns(edit rng: Rng) -> List<Int> {
  side = draw_side(edit rng)
  if draw_wish_to_turn(edit rng) { [side, 0, -side] } else { [0, side, -side] }
}

fn Errand.allows(self, step: Step, others: [Trail]) -> Bool {
  if @course is some(course) and not step.heading.is_near(course) { return false }
  var met = 0
  for other in others {
    under = other.step_at(step.spot) else continue
    met += 1
    if met > 1 or other.crossing.person == @crossing.person or not cross_clearly(step, under) {
      return false
    }
  }

  true
}

fn Errand.is_done_by(self, steps: [Step], others: [Trail]) -> Bool {
  if is_too_short(steps) { return false }
  trail = Trail { crossing: @crossing, steps }
  (@to is none or trail.destination() == @to) and trail.is_fair() and trail.is_legible_among(others)
}
