// What a player may take for granted about a case's trails. These are for claims alone, and are
// kept apart from the checks in trail.stet, so that one slip can't change both.
import ./cast { Crossing }
import ./timeline { Event, Timeline }
import ./trail { Step, Trail }
import ./yard { Building }

pub spec fn has_one_trail_each(events: [Event], trails: [Trail]) -> Bool {
  every crossing: Crossing {
    trails.count(trail => trail.crossing == crossing) == Int(events.has(:crossing(crossing)))
  }
}

// It starts at one building, ends at another, and is out in the open all the way between.
pub spec fn joins_two_buildings(steps: [Step]) -> Bool {
  steps.size >= 3
    and steps[0].spot.building() is some(from)
    and steps[steps.size - 1].spot.building() is some(to)
    and from != to
    and every index in 1..steps.size - 1 { steps[index].spot.is_patch() }
}

// Each print is on the spot that the one before it was making for.
pub spec fn is_unbroken(steps: [Step]) -> Bool {
  every index in 1..steps.size { follows(steps[index], steps[index - 1]) }
}

pub spec fn follows(step: Step, previous: Step) -> Bool {
  Int(step.heading) == (Int(previous.heading) + previous.turn).floor_mod(8)
    and step.spot.column == previous.spot.column + step.heading.across
    and step.spot.row == previous.spot.row + step.heading.down
}

// A bend is an eighth of a circle, and is never on a doorstep.
pub spec fn bends_once_or_twice(steps: [Step]) -> Bool {
  1 <= steps.count(step => step.turn != 0) <= 2 and every step in steps {
    step.turn == 0 or (-1 <= step.turn <= 1 and step.spot.is_patch())
  }
}

// Wherever two trails meet, their prints lie across each other on a patch.
pub spec fn meet_only_squarely(trails: [Trail]) -> Bool {
  every one in trails {
    every other in trails {
      one.crossing == other.crossing or crosses_squarely(one, other)
    }
  }
}

pub spec fn crosses_squarely(one: Trail, other: Trail) -> Bool {
  every step in one.steps {
    if other.step_at(step.spot) is some(met) { step.spot.is_patch() and lie_across(step, met) }
  }
}

// This counts in sixteenths of a circle, so the prints are at least 67 degrees from parallel.
spec fn lie_across(a: Step, b: Step) -> Bool {
  3 <= ((2 * Int(a.heading) + a.turn) - (2 * Int(b.heading) + b.turn)).floor_mod(8) <= 5
}

// No spot on this trail was trodden by two others.
pub spec fn meets_one_at_a_time(trail: Trail, trails: [Trail]) -> Bool {
  every step in trail.steps {
    trails.count(other => other.crossing != trail.crossing and other.step_at(step.spot) is not none)
      <= 1
  }
}

pub spec fn returners_come_back(order: Timeline, trails: [Trail]) -> Bool {
  every out in trails {
    every back in trails {
      if out.crossing.person == back.crossing.person
          and out.crossing.leg == :going
          and back.crossing.leg == :returning {
        order.is_before(:crossing(out.crossing), :crossing(back.crossing))
          and is_round_trip(out.steps, back.steps)
      }
    }
  }
}

// The second trail joins the same two buildings the other way, and keeps off the first. Every step
// out takes its maker further from home, and every step back brings them nearer.
pub spec fn is_round_trip(out: [Step], back: [Step]) -> Bool {
  out.first()?.spot.building() is some(home)
    and back.last()?.spot.building() == home
    and back.first()?.spot.building() == out.last()?.spot.building()
    and (every step in out { distance_gained(step, home) > 0 })
    and (every step in back { distance_gained(step, home) < 0 })
    and every a in out {
      every b in back { a.spot != b.spot }
    }
}

spec fn distance_gained(step: Step, home: Building) -> Int {
  match home {
    :greenhouse => step.heading.down
    :house => -step.heading.down
    :kitchen => step.heading.across
    :stables => -step.heading.across
  }
}
