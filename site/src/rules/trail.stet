// The way that one person took from door to door, and the checks on it. pathfinder.stet makes them.
import ./cast { Crossing }
import ./promises {
  bends_once_or_twice, crosses_squarely, follows, is_round_trip, is_unbroken, joins_two_buildings,
  meets_one_at_a_time,
}
import ./yard { Building, Heading, Spot }

// A trail bends just enough that its middle takes some guessing.
pub const most_turns = 2

// Someone arrives at a spot with this heading, and turns there by so many eighths of a circle.
pub data Step { spot: Spot, heading: Heading, turn: Int = 0 }

// Where the shoe points, in sixteenths of a circle from north. That's halfway through the turn.
pub fn Step.bearing(self) -> Int { 2 * Int(@heading) + @turn }

pub fn Step.onward(self) -> Heading { @heading.turned(@turn) }

// The first and last steps are on the covered walk, and the rest are on patches.
pub data Trail { crossing: Crossing, steps: List<Step> } where steps.size >= 2

pub fn Trail.first_step(self) -> Step { @steps[0] }
pub fn Trail.last_step(self) -> Step { @steps[@steps.size - 1] }
pub fn Trail.origin(self) -> Building? { @first_step().spot.building() }
pub fn Trail.destination(self) -> Building? { @last_step().spot.building() }

// A trail's two doorsteps, which show from the start.
pub data Route { crossing: Crossing, start: Spot, end: Spot }

pub fn Trail.route(self) -> Route {
  Route { crossing: @crossing, start: @first_step().spot, end: @last_step().spot }
}

pub fn Trail.step_at(self, spot: Spot) -> Step? {
  claim (result is none) == every step in @steps { step.spot != spot }
  claim if result is some(step) { step.spot == spot and @steps.has(step) }

  @steps.first_where(step => step.spot == spot)
}

// Whether this runs unbroken from one building to another, and bends as the help says it does.
pub fn Trail.is_fair(self) -> Bool {
  claim result
    == (joins_two_buildings(@steps) and is_unbroken(@steps) and bends_once_or_twice(@steps))

  last = @steps.size - 1
  @origin() is some(from)
    and @destination() is some(to)
    and from != to
    and last >= 2
    and (every index in 1..last { @steps[index].spot.is_patch() })
    and @steps.all(step => step.turn == 0 or (step.turn is -1 | 1 and step.spot.is_patch()))
    and 1 <= @steps.count(step => step.turn != 0) <= most_turns
    and every index in 1..=last { @steps[index - 1].leads_to(@steps[index]) }
}

fn Step.leads_to(self, next: Step) -> Bool {
  claim result == follows(next, self)

  next.heading == @onward() and next.spot == @spot.next(next.heading)
}

pub fn Trail.meets(self, other: Trail) -> Bool {
  @steps.any(step => other.step_at(step.spot) is not none)
}

fn Trail.keeps_heading(self, heading: Heading) -> Bool {
  @steps.all(step => step.heading.is_near(heading))
}

// Whether this leads home from where `out` ended, with no print that could be taken for one of its.
pub fn Trail.is_return_from(self, out: Trail) -> Bool {
  claim if result { is_round_trip(out.steps, @steps) }

  home = out.origin() else return false
  @destination() == home
    and @origin() == out.destination()
    and out.keeps_heading(home.outward)
    and @keeps_heading(home.outward.turned(4))
    and not @meets(out)
}

// Two trails may only meet on a patch, and at a wide angle, so that the lower print sticks out on
// both sides of the upper one.
pub fn cross_clearly(a: Step, b: Step) -> Bool {
  a.spot.is_patch() and 3 <= (a.bearing() - b.bearing()).floor_mod(8) <= 5
}

// Whether every overlap with the others can be read. Three prints in a heap couldn't be.
pub fn Trail.is_legible_among(self, others: [Trail]) -> Bool {
  claim if result {
    every other in others { crosses_squarely(self, other) }
  }

  claim if result { meets_one_at_a_time(self, others) }

  @steps.all(step => {
    met = others.filter_map(other => other.step_at(step.spot))
    met.size <= 1 and met.all(other => cross_clearly(step, other))
  }) and not others.any(other => @slips_past(other))
}

// Two diagonal trails could cross at a corner of four patches, where no sweep would show it.
fn Trail.slips_past(self, other: Trail) -> Bool {
  theirs = other.stride_middles()
  @stride_middles().any(middle => theirs.has(middle))
}

// The point halfway from each step to the next, doubled to keep it whole.
fn Trail.stride_middles(self) -> List<(Int, Int)> {
  List.filled_by(@steps.size - 1, index => {
    (from, to) = (@steps[index].spot, @steps[index + 1].spot)
    (from.column + to.column, from.row + to.row)
  })
}
