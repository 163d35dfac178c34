// A night that's fair to hand to a detective. Only `certify` can make one.
import ./cast { Crossing, Person, all_crossings, going, returning }
import ./clues { Clue, all_fit, clues_at, clues_in, goes_before_returning }
import ./night { Night }
import ./promises {
  bends_once_or_twice, has_one_trail_each, is_round_trip, is_unbroken, joins_two_buildings,
  meet_only_squarely, meets_one_at_a_time, returners_come_back,
}
import ./timeline { Timeline, crosses_once_or_twice, neighbors_fix_the_order }
import ./trail { Route, Trail }
import ./yard { Spot, all_patches }

// How many patches a detective may clear.
pub const sweep_limit = 12

pub type Mystery {
  pub readonly night: Night,
  pub readonly answer: Crossing,

  // Each link puts one event of the night before the next.
  pub readonly chain: List<Clue>,
}
  // Each crossing left one trail, of the kind that the help describes.
  claim has_one_trail_each(@night.order.events, @night.trails)
  claim every trail in @night.trails {
    joins_two_buildings(trail.steps)
      and is_unbroken(trail.steps)
      and bends_once_or_twice(trail.steps)
  }
  // Whoever crosses twice comes back later from where they went, and the shoe tells the two apart.
  claim returners_come_back(@night.order, @night.trails)
  // Every overlap can be read, since trails meet two at a time and at a wide angle.
  claim meet_only_squarely(@night.trails)
  claim every trail in @night.trails { meets_one_at_a_time(trail, @night.trails) }
  // Every link can be seen by clearing a patch, and there are sweeps enough for them all.
  claim every link in @chain {
    link.source is :patch(patch) and patch.is_patch() and clues_at(@night, patch).has(link)
  }
  claim @chain.size <= sweep_limit
  // The true order is the only one that fits the chain.
  claim every timeline: Timeline { all_fit(@chain, timeline) == (timeline == @night.order) }
  // In that order, the answer is the last crossing out of the greenhouse.
  claim @night.order.last_of(@night.departures()) == @answer

// The patches where the chain's overlaps are.
pub fn Mystery.key_patches(self) -> List<Spot> {
  @chain.filter(link => link.is_overlap()).filter_map(link => link.patch())
}

// These are in the cast's order, which says nothing about the night.
pub fn Mystery.routes(self) -> List<Route> {
  claim never panics
  claim result.size == @night.crossings().size
  claim every index, crossing in @night.crossings() {
    result[index] == @night.trail_of(crossing).route()
  }

  @night.crossings().map(crossing => @night.trail_of(crossing).route())
}

// Returns none if the mud would leave any of the night's order in doubt, or a trail would mislead.
pub fn certify(night: Night) -> Mystery? {
  claim if result is some(mystery) { mystery.night == night }

  answer = try night.order.last_of(night.departures())

  // Rain marks show all along a trail, so take them from patches that the chain needs anyway.
  clues = clues_in(night, all_patches().sorted_by(patch => not has_key_overlap(night, patch)))
  events = night.order.events
  var chain = List<Clue>()
  for index in 1..events.size {
    invariant every link in chain { clues.has(link) }

    (earlier, later) = (events[index - 1], events[index])
    chain.push(try clues.first_where(clue => clue.earlier == earlier and clue.later == later))
  }

  // This comes last, since few nights get so far.
  if not has_fair_trails(night) or not is_legible(night.trails) { return none }
  if not has_fair_returns(night) { return none }
  prove every timeline: Timeline {
    if all_fit(chain, timeline) { timeline == night.order }
  } by {
    neighbors_fix_the_order(night.order, timeline)
  }

  Mystery { night, answer, chain }
}

fn has_fair_trails(night: Night) -> Bool {
  all_crossings().all(crossing => {
    night.trails.count(trail => trail.crossing == crossing)
      == Int(night.order.has(:crossing(crossing)))
  }) and night.trails.all(trail => trail.is_fair())
}

fn has_fair_returns(night: Night) -> Bool {
  claim if result { returners_come_back(night.order, night.trails) }

  night.trails.all(out => {
    out.crossing.leg != :going or night.trails.all(back => {
      back.crossing != returning(out.crossing.person)
        or (night.order.is_before(:crossing(out.crossing), :crossing(back.crossing))
          and back.is_return_from(out))
    })
  })
}

fn is_legible(trails: [Trail]) -> Bool {
  claim if result { meet_only_squarely(trails) }
  claim if result {
    every trail in trails { meets_one_at_a_time(trail, trails) }
  }

  trails.all(
    trail => trail.is_legible_among(trails.filter(other => other.crossing != trail.crossing))
  )
}

// Whether someone here trod on the print of whoever crossed just before.
fn has_key_overlap(night: Night, patch: Spot) -> Bool {
  clues_at(night, patch).any(clue => {
    clue.is_overlap() and night.order.position(clue.earlier) + 1 == night.order.position(clue.later)
  })
}

// Two prints of one person's that point the same way were made on the same crossing.
pub proof fn the_shoe_tells_the_crossing(mystery: Mystery, one: Trail, other: Trail) {
  require mystery.night.trails.has(one) and mystery.night.trails.has(other)
  require one.crossing.person == other.crossing.person and one.crossing != other.crossing
  claim every a in one.steps {
    every b in other.steps {
      a.heading != b.heading and (a.bearing() - b.bearing()).floor_mod(16) != 0
    }
  }

  are_a_round_trip(mystery, one, other)
}

proof fn are_a_round_trip(mystery: Mystery, one: Trail, other: Trail) {
  require mystery.night.trails.has(one) and mystery.night.trails.has(other)
  require one.crossing.person == other.crossing.person and one.crossing != other.crossing
  claim if one.crossing.leg == :going {
    is_round_trip(one.steps, other.steps)
  } else {
    is_round_trip(other.steps, one.steps)
  }
}

// So the lineup has each suspect once.
pub proof fn nobody_leaves_twice(mystery: Mystery, one: Crossing, other: Crossing) {
  require mystery.night.departures().has(one) and mystery.night.departures().has(other)
  claim one.person != other.person or one == other

  spec trails = mystery.night.trails
  if one.person == other.person
      and one != other
      and trails.first_where(it => it.crossing == one and it.origin() == :greenhouse) is some(a)
      and trails.first_where(it => it.crossing == other and it.origin() == :greenhouse) is some(b) {
    are_a_round_trip(mystery, a, b)
  }
}

pub proof fn nobody_returns_first(mystery: Mystery) {
  claim goes_before_returning(mystery.night.order)

  prove every person: Person {
    not mystery.night.order.is_before(:crossing(returning(person)), :crossing(going(person)))
  } by {
    if mystery.night.trails.first_where(it => it.crossing == returning(person)) is some(back) {
      nobody_returns_without_going(mystery, back)
    }
  }
}

// Whoever returns had gone before, and had gone to the building that they return from.
pub proof fn nobody_returns_without_going(mystery: Mystery, back: Trail) {
  require mystery.night.trails.has(back) and back.crossing.leg == :returning
  claim any out in mystery.night.trails {
    out.crossing == going(back.crossing.person)
      and out.destination() == back.origin()
      and mystery.night.order.is_before(:crossing(out.crossing), :crossing(back.crossing))
  }

  spec went = going(back.crossing.person)
  prove mystery.night.trails.count(it => it.crossing == went) == 1
  if mystery.night.trails.first_where(it => it.crossing == went) is some(out) {
    prove is_round_trip(out.steps, back.steps)
  }
}

// No spot has three prints.
pub proof fn has_no_heap(mystery: Mystery, spot: Spot, one: Crossing, other: Crossing) {
  require one != other
    and mystery.night.has_trodden(one, spot)
    and mystery.night.has_trodden(other, spot)
  claim every third: Crossing {
    if mystery.night.has_trodden(third, spot) { third == one or third == other }
  }

  spec trails = mystery.night.trails
  if trails.first_where(it => it.crossing == one and it.step_at(spot) is not none) is some(trail) {
    meets_only_one(trail, trails, spot)
  }
}

proof fn meets_only_one(trail: Trail, trails: [Trail], spot: Spot) {
  require meets_one_at_a_time(trail, trails) and trail.step_at(spot) is not none
  claim every a in trails {
    every b in trails {
      if a.step_at(spot) is not none and b.step_at(spot) is not none {
        a.crossing == trail.crossing or b.crossing == trail.crossing or a.crossing == b.crossing
      }
    }
  }
}
