// Finds room for a trail in a crowded courtyard. `wander` gives up when it's blocked, which is too
// slow for eight trails, so this steps back and tries another way.
import random { Rng }
import ./cast { Crossing }
import ./trail { Step, Trail, chance_of_turn, cross_clearly, fewest_patches, most_turns }
import ./yard { Building, Heading, walk_along }

pub data Errand {
  crossing: Crossing,
  from: Building,
  to: Building? = none,

  // Every step's heading has to be near this.
  course: Heading? = none,
}

// Returns none only if there's no room for such a trail among the others.
pub fn find_trail(errand: Errand, others: [Trail], edit rng: Rng) -> Trail? {
  var starts = walk_along(errand.from).flat_map(spot => {
    [-1, 0, 1].map(slant => Step { spot, heading: errand.from.outward.turned(slant) })
  })

  rng.shuffle(edit starts)
  var steps = List<Step>()
  for start in starts {
    if go_on(errand, edit steps, start, others, edit rng) {
      return Trail { crossing: errand.crossing, steps }
    }
  }

  none
}

// Adds this step and the rest of a trail. Returns false, and adds nothing, if there's no way on.
fn go_on(
  errand: Errand,
  edit steps: List<Step>,
  step: Step,
  others: [Trail],
  edit rng: Rng,
) -> Bool {
  if not errand.allows(step, others) { return false }
  steps.push(step)
  if steps.size > 1 and not step.spot.is_patch() {
    if errand.is_done_by(steps, others) { return true }
  } else {
    (spot, heading) = (step.spot.next(step.onward()), step.onward())
    may_turn = spot.is_patch() and step.turn == 0 and steps.count(it => it.turn != 0) < most_turns
    turns: List<Int> = if may_turn { draw_turns(edit rng) } else { [0] }
    for turn in turns {
      if go_on(errand, edit steps, Step { spot, heading, turn }, others, edit rng) { return true }
    }
  }

  _ = steps.pop()
  false
}

// The three ways on, in the order to try them.
fn draw_turns(edit rng: Rng) -> List<Int> {
  side = 2 * rng.below(2) - 1
  if rng.float() < chance_of_turn { [side, 0, -side] } else { [0, side, -side] }
}

fn Errand.allows(self, step: Step, others: [Trail]) -> Bool {
  if @course is some(course) and not step.heading.is_near(course) { return false }
  var met = 0
  for other in others {
    under = other.step_at(step.spot) else continue
    met += 1
    if met > 1 or other.crossing.person == @crossing.person or not cross_clearly(step, under) {
      return false
    }
  }

  true
}

fn Errand.is_done_by(self, steps: [Step], others: [Trail]) -> Bool {
  if steps.size < fewest_patches + 2 { return false }
  trail = Trail { crossing: @crossing, steps }
  (@to is none or trail.destination() == @to) and trail.is_fair() and trail.is_legible_among(others)
}
