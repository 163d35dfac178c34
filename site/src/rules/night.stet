// What really happened, and the prints that it left.
import ./cast { Crossing, all_crossings }
import ./timeline { Timeline }
import ./trail { Step, Trail }
import ./yard { Spot }

pub data Night { order: Timeline, trails: List<Trail> }
  where trails.all(trail => order.has(:crossing(trail.crossing)))

// All that one crossing left to be seen at one spot.
pub data Print { crossing: Crossing, step: Step, has_raindrops: Bool }

pub fn Night.has_trodden(self, crossing: Crossing, spot: Spot) -> Bool {
  @trails.any(trail => trail.crossing == crossing and trail.step_at(spot) is not none)
}

pub fn Night.step_of(self, crossing: Crossing, spot: Spot) -> Step? {
  claim (result is not none) == @has_trodden(crossing, spot)
  claim if result is some(step) {
    step.spot == spot and @trails.any(trail => trail.crossing == crossing and trail.steps.has(step))
  }

  for trail in @trails {
    if trail.crossing == crossing and trail.step_at(spot) is some(step) { return step }
  }

  none
}

// The prints at a spot, from the bottom up.
pub fn Night.prints_at(self, spot: Spot) -> List<Print> {
  // Later prints always cover earlier ones.
  claim every upper in 0..result.size {
    every lower in 0..upper {
      @order.is_before(:crossing(result[lower].crossing), :crossing(result[upper].crossing))
    }
  }

  // The shower marked every print that was already out in the open, and no others.
  claim every print in result {
    print.has_raindrops
      == (spot.is_patch() and @order.is_before(:crossing(print.crossing), :shower))
  }

  // Whoever trod here left a print, and nobody else did.
  claim every crossing: Crossing {
    @has_trodden(crossing, spot) == result.any(print => print.crossing == crossing)
  }

  claim every print in result {
    @step_of(print.crossing, spot) == print.step and print.step.spot == spot
  }

  var prints = List<Print>()
  for now, event in @order.events {
    invariant every print in prints { @order.position(:crossing(print.crossing)) < now }
    invariant every crossing: Crossing {
      (@has_trodden(crossing, spot) and @order.position(:crossing(crossing)) < now)
        == prints.any(print => print.crossing == crossing)
    }

    if event is :crossing(crossing) and @step_of(crossing, spot) is some(step) {
      has_raindrops = spot.is_patch() and now < @order.position(:shower)
      prints.push(Print { crossing, step, has_raindrops })
    }
  }

  prints
}

// This print is really there, and has raindrops just if the shower fell on it.
pub spec fn Night.has_left(self, print: Print) -> Bool {
  @has_trodden(print.crossing, print.step.spot)
    and print.has_raindrops
      == (print.step.spot.is_patch() and @order.is_before(:crossing(print.crossing), :shower))
}

// These are in the cast's order, which says nothing about the night.
pub fn Night.crossings(self) -> List<Crossing> {
  claim every crossing: Crossing {
    result.has(crossing) == @trails.any(it => it.crossing == crossing)
  }

  all_crossings().filter(crossing => @trails.any(it => it.crossing == crossing))
}

// The crossings that start at the greenhouse, in the same order.
pub fn Night.departures(self) -> List<Crossing> {
  claim every crossing: Crossing {
    result.has(crossing)
      == @trails.any(it => it.crossing == crossing and it.origin() == :greenhouse)
  }

  all_crossings().filter(crossing => {
    @trails.any(it => it.crossing == crossing and it.origin() == :greenhouse)
  })
}

pub fn Night.trail_of(self, crossing: Crossing) -> Trail {
  @trails.first_where(trail => trail.crossing == crossing) else panic("each crossing has a trail")
}
