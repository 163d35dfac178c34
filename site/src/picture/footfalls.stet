// Turns a trail, which goes from spot to spot, into a line of left and right feet.
import math { tau }
import ../rules/cast { Crossing }
import ../rules/inquiry { Inquiry }
import ../rules/night { Night, Print }
import ../rules/yard { Spot }
import ./plan { Point, angle_of, middle_of }

const half_stance = 9.0

pub data Footfall {
  crossing: Crossing,

  // Where the shoe's arch came down.
  at: Point,
  angle: F64,

  // It shows once either of these is bare. They differ for a print between two spots.
  from: Spot,
  to: Spot,
  has_raindrops: Bool,
}

// All that's painted while a case is open, in the order to paint it.
pub fn bare_footfalls(night: Night, inquiry: Inquiry) -> List<Footfall> {
  claim every upper in 0..result.size {
    every lower in 0..upper {
      time_of(night, result[lower]) <= time_of(night, result[upper])
    }
  }

  // The night is only asked for that order.
  claim is_permutation(result, footfalls_from(inquiry.bare_prints(night)))

  // Nothing is painted between two covered patches, and no raindrop until its patch is swept.
  claim every it in result { inquiry.is_bare(it.from) or inquiry.is_bare(it.to) }
  claim every it in result {
    if it.has_raindrops {
      (inquiry.swept.has(it.from) or inquiry.swept.has(it.to))
        and night.order.is_before(:crossing(it.crossing), :shower)
    }
  }

  // No print on bare ground is left out, and nor are its raindrops.
  claim every print in inquiry.bare_prints(night) {
    any it in result { depicts(it, print) }
  }

  footfalls_from(inquiry.bare_prints(night))
    .sorted_by(it => (time_of(night, it), strides_before(night, it)))
}

fn footfalls_from(seen: [Print]) -> List<Footfall> {
  claim every it in result { is_borne_out(it, seen) }
  claim every print in seen {
    any it in result { depicts(it, print) }
  }

  seen.flat_map(print => footfalls_near(print, seen))
}

spec fn depicts(footfall: Footfall, print: Print) -> Bool {
  footfall.crossing == print.crossing
    and footfall.has_raindrops == print.has_raindrops
    and footfall.from == print.step.spot
    and footfall.to == print.step.spot
}

// The same crossing's print is seen at one end of it, with raindrops if the footfall has any.
spec fn is_borne_out(footfall: Footfall, seen: [Print]) -> Bool {
  any print in seen {
    print.crossing == footfall.crossing
      and (print.step.spot == footfall.from or print.step.spot == footfall.to)
      and (print.has_raindrops or not footfall.has_raindrops)
  }
}

// Every print of the night, in the order to paint them.
pub fn all_footfalls(night: Night) -> List<Footfall> {
  claim every upper in 0..result.size {
    every lower in 0..upper {
      time_of(night, result[lower]) <= time_of(night, result[upper])
    }
  }

  claim every crossing in night.crossings() { shows_whole_trail(result, night, crossing) }

  var footfalls = List<Footfall>()
  for crossing in night.crossings() { footfalls.append(footfalls_of(night, crossing)) }

  footfalls.sorted_by(it => time_of(night, it))
}

// Each step has its footfall, with raindrops just if the shower fell on it.
spec fn shows_whole_trail(footfalls: [Footfall], night: Night, crossing: Crossing) -> Bool {
  every step in night.trail_of(crossing).steps {
    any it in footfalls {
      it.crossing == crossing
        and it.from == step.spot
        and it.to == step.spot
        and it.has_raindrops
          == (step.spot.is_patch() and night.order.is_before(:crossing(crossing), :shower))
    }
  }
}

fn time_of(night: Night, footfall: Footfall) -> Int {
  night.order.position(:crossing(footfall.crossing))
}

// How far along its trail a footfall is. A heel can land on the toe of the step before.
fn strides_before(night: Night, footfall: Footfall) -> Int {
  steps = night.trail_of(footfall.crossing).steps
  steps.find_where(step => step.spot == footfall.from) else panic("a stride starts on its trail")
}

// One crossing's prints, from door to door.
pub fn footfalls_of(night: Night, crossing: Crossing) -> List<Footfall> {
  claim every it in result { it.crossing == crossing }
  claim shows_whole_trail(result, night, crossing)

  seen = night.trail_of(crossing).steps.flat_map(step => night.prints_at(step.spot))
  own = seen.filter(print => print.crossing == crossing)
  prove every print in seen { night.has_left(print) }
  prove every step in night.trail_of(crossing).steps { night.has_trodden(crossing, step.spot) }
  prove every step in night.trail_of(crossing).steps {
    any print in seen { print.crossing == crossing and print.step.spot == step.spot }
  }

  prove every step in night.trail_of(crossing).steps {
    any print in own {
      print.crossing == crossing and print.step.spot == step.spot and night.has_left(print)
    }
  }

  footfalls = own.flat_map(print => footfalls_near(print, seen))
  prove every print in own {
    any it in footfalls { depicts(it, print) }
  }

  footfalls
}

// The footfall on a print's own spot, and those on the way there and on. From here down, nothing is
// given the night, so a footfall can only depend on the prints that are `seen`.
fn footfalls_near(print: Print, seen: [Print]) -> List<Footfall> {
  claim if seen.has(print) {
    every it in result { is_borne_out(it, seen) }
  }

  claim any it in result { depicts(it, print) }
  claim every it in result { it.crossing == print.crossing }

  Print { crossing, step, .. } = print
  (behind, ahead) = (step.spot.next(step.heading.turned(4)), step.spot.next(step.onward()))
  var footfalls = List<Footfall>()

  // If the print behind is seen, the way here comes with that one.
  if behind.is_patch() and not seen.any(it => it.crossing == crossing and it.step.spot == behind) {
    footfalls.append(footfalls_between(crossing, behind, step.spot, seen))
  }

  footfalls.push(footfall_on(print, seen))
  if step.spot.is_patch() or ahead.is_patch() {
    footfalls.append(footfalls_between(crossing, step.spot, ahead, seen))
  }

  footfalls
}

fn footfall_on(print: Print, seen: [Print]) -> Footfall {
  Print { crossing, step, has_raindrops } = print
  (spot, angle) = (step.spot, angle_of(step.bearing()))

  // Where trails cross, both feet stay in the very middle, so that one has to cover the other. So
  // does a foot at a bend, since either foot may come next.
  is_central = step.turn != 0 or seen.count(it => it.step.spot == spot) > 1
  sway = if is_central { 0.0 } else { sway_of(spot, spot.next(step.heading), 0) }
  at = middle_of(spot).moved(angle + tau / 4.0, sway)
  Footfall { crossing, at, angle, from: spot, to: spot, has_raindrops }
}

fn footfalls_between(crossing: Crossing, from: Spot, to: Spot, seen: [Print]) -> List<Footfall> {
  (start, end, paces) = (middle_of(from), middle_of(to), paces_between(from, to))
  angle = start.angle_to(end)
  has_raindrops = seen.any(it => {
    it.crossing == crossing and it.has_raindrops and (it.step.spot == from or it.step.spot == to)
  })

  List.filled_by(paces - 1, index => {
    on_line = start.toward(end, F64(index + 1) / F64(paces))
    at = on_line.moved(angle + tau / 4.0, sway_of(from, to, index + 1))
    Footfall { crossing, at, angle, from, to, has_raindrops }
  })
}

fn paces_between(from: Spot, to: Spot) -> Int {
  if from.column == to.column or from.row == to.row { 2 } else { 3 }
}

// How far to the right a foot lands, so many paces into a stride. The count goes by the column, and
// not from the door, or the foot would tell how many paces lie under the leaves.
fn sway_of(from: Spot, to: Spot, pace: Int) -> F64 {
  if (from.column * paces_between(from, to) + pace) % 2 == 0 { -half_stance } else { half_stance }
}
