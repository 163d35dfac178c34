// Turns a trail, which goes from spot to spot, into a line of left and right feet.
import math { tau }
import ../rules/cast { Person }
import ../rules/night { Night, Print }
import ../rules/trail { Step }
import ../rules/yard { Spot }
import ./plan { Point, angle_of, middle_of }

const pace = 50.0
const half_stance = 9.0

pub data Footfall {
  person: Person,

  // Where the shoe's arch came down.
  at: Point,
  angle: F64,

  // It shows once either of these is bare. They differ for a print between two spots.
  from: Spot,
  to: Spot,
  has_raindrops: Bool,
}

pub fn Footfall.shows(self, swept: [Spot]) -> Bool {
  [@from, @to].any(spot => swept.has(spot) or not spot.is_patch())
}

// Every print of the night, in the order to paint them.
pub fn all_footfalls(night: Night) -> List<Footfall> {
  claim every upper in 0..result.size {
    every lower in 0..upper {
      time_of(night, result[lower]) <= time_of(night, result[upper])
    }
  }

  Person.all.flat_map(person => footfalls_of(night, person)).sorted_by(it => time_of(night, it))
}

fn time_of(night: Night, footfall: Footfall) -> Int {
  night.order.position(:crossing(footfall.person))
}

// One person's prints, from door to door.
pub fn footfalls_of(night: Night, person: Person) -> List<Footfall> {
  steps = night.trail_of(person).steps
  var footfalls = List<Footfall>()
  for index, step in steps {
    footfalls.push(footfall_on(night, person, step))
    if steps.get(index + 1) is some(next) {
      footfalls.append(footfalls_between(night, person, step, next))
    }
  }

  for index in 0..footfalls.size {
    edit footfall = footfalls[index]

    // Where trails cross, both feet stay in the very middle, so that one has to cover the other.
    if footfall.from == footfall.to and night.prints_at(footfall.from).size > 1 { continue }
    side = if index % 2 == 0 { -1.0 } else { 1.0 }
    footfall.at = footfall.at.moved(footfall.angle + tau / 4.0, side * half_stance)
  }

  footfalls
}

fn footfall_on(night: Night, person: Person, step: Step) -> Footfall {
  Footfall {
    person,
    at: middle_of(step.spot),
    angle: angle_of(step.bearing()),
    from: step.spot,
    to: step.spot,
    has_raindrops: night.prints_at(step.spot).has(Print { person, has_raindrops: true }),
  }
}

fn footfalls_between(night: Night, person: Person, step: Step, next: Step) -> List<Footfall> {
  (start, end) = (footfall_on(night, person, step), footfall_on(night, person, next))
  paces = (start.at.distance_to(end.at) / pace).round().to_int_clamped(1, 3)
  List.filled_by(paces - 1, index => Footfall {
    person,
    at: start.at.toward(end.at, F64(index + 1) / F64(paces)),
    angle: start.at.angle_to(end.at),
    from: step.spot,
    to: next.spot,
    has_raindrops: start.has_raindrops or end.has_raindrops,
  })
}
