// What really happened, and the prints that it left.
import ./cast { Person }
import ./timeline { Timeline }
import ./trail { Step, Trail }
import ./yard { Spot }

pub data Night { order: Timeline, trails: List<Trail> }

// All that one person left to be seen at one spot.
pub data Print { person: Person, step: Step, has_raindrops: Bool }

pub fn Night.has_trodden(self, person: Person, spot: Spot) -> Bool {
  @trails.any(trail => trail.person == person and trail.step_at(spot) is not none)
}

pub fn Night.step_of(self, person: Person, spot: Spot) -> Step? {
  claim (result is not none) == @has_trodden(person, spot)
  claim if result is some(step) {
    step.spot == spot and @trails.any(trail => trail.person == person and trail.steps.has(step))
  }

  for trail in @trails {
    if trail.person == person and trail.step_at(spot) is some(step) { return step }
  }

  none
}

// The prints at a spot, from the bottom up.
pub fn Night.prints_at(self, spot: Spot) -> List<Print> {
  // Later prints always cover earlier ones.
  claim every upper in 0..result.size {
    every lower in 0..upper {
      @order.is_before(:crossing(result[lower].person), :crossing(result[upper].person))
    }
  }

  // The shower marked every print that was already out in the open, and no others.
  claim every print in result {
    print.has_raindrops == (spot.is_patch() and @order.is_before(:crossing(print.person), :shower))
  }

  // Whoever trod here left a print, and nobody else did.
  claim every person: Person {
    @has_trodden(person, spot) == result.any(print => print.person == person)
  }

  claim every print in result {
    @step_of(print.person, spot) == print.step and print.step.spot == spot
  }

  var prints = List<Print>()
  for now, event in @order.events {
    invariant every print in prints { @order.position(:crossing(print.person)) < now }
    invariant every person: Person {
      (@has_trodden(person, spot) and @order.position(:crossing(person)) < now)
        == prints.any(print => print.person == person)
    }

    if event is :crossing(person) and @step_of(person, spot) is some(step) {
      has_raindrops = spot.is_patch() and now < @order.position(:shower)
      prints.push(Print { person, step, has_raindrops })
    }
  }

  prints
}

// This print is really there, and has raindrops just if the shower fell on it.
pub spec fn Night.has_left(self, print: Print) -> Bool {
  @has_trodden(print.person, print.step.spot)
    and print.has_raindrops
      == (print.step.spot.is_patch() and @order.is_before(:crossing(print.person), :shower))
}

// The people whose trails start at the greenhouse.
pub fn Night.leavers(self) -> List<Person> {
  claim every person: Person {
    result.has(person) == @trails.any(it => it.person == person and it.origin() == :greenhouse)
  }

  Person.all.filter(person => @trails.any(it => it.person == person and it.origin() == :greenhouse))
}

pub fn Night.trail_of(self, person: Person) -> Trail {
  @trails.first_where(trail => trail.person == person) else panic("everybody crossed")
}
