// The steps of the proof that an open case gives nothing away.
part of secrecy

// Both heaps have the same prints, and are in the same order.
proof fn same_prints(one: Night, other: Night, spot: Spot) {
  require are_alike_at(one, other, spot)
  claim one.prints_at(spot) == other.prints_at(spot)

  spec ours = one.prints_at(spot)
  spec theirs = other.prints_at(spot)

  prove every print in ours { theirs.has(print) }
  prove every print in theirs { ours.has(print) }

  same_members_sorted(
    ours,
    theirs,
    (a, b) => one.order.is_before(:crossing(a.crossing), :crossing(b.crossing)),
  )
}

proof fn same_bare_prints(one: Night, other: Night, inquiry: Inquiry) {
  require differ_only_under_leaves(one, other, inquiry)
  claim if inquiry.bare_prints(one) returns ours and inquiry.bare_prints(other) returns theirs {
    ours == theirs
  }

  prove every spot: Spot {
    identical(inquiry.look_at(one, spot) else [], inquiry.look_at(other, spot) else [])
  } by {
    if inquiry.is_bare(spot) { same_prints(one, other, spot) }
  }

  if all_spots() returns spots {
    flat_map_same(
      spots,
      spot => inquiry.look_at(one, spot) else [],
      spots,
      spot => inquiry.look_at(other, spot) else [],
    )
  }
}

proof fn same_clues(one: Night, other: Night, inquiry: Inquiry) {
  require differ_only_under_leaves(one, other, inquiry)
  claim inquiry.clues(one) == inquiry.clues(other)

  prove every patch in inquiry.swept {
    identical(clues_at(one, patch), clues_at(other, patch))
  } by {
    same_prints(one, other, patch)
  }

  flat_map_same(
    inquiry.swept,
    patch => clues_at(one, patch),
    inquiry.swept,
    patch => clues_at(other, patch),
  )
}

spec fn have_the_same_doorsteps(one: Night, other: Night) -> Bool {
  every spot: Spot {
    every crossing: Crossing {
      if not spot.is_patch() { one.step_of(crossing, spot) == other.step_of(crossing, spot) }
    }
  }
}

proof fn same_routes(one: Mystery, other: Mystery) {
  require have_the_same_doorsteps(one.night, other.night)
  claim one.routes() == other.routes()

  same_crossings(one, other)
  prove every crossing in one.night.crossings() {
    one.night.trail_of(crossing).route() == other.night.trail_of(crossing).route()
  } by {
    same_route(one, other, crossing)
  }
}

spec fn has_trail(mystery: Mystery, crossing: Crossing) -> Bool {
  mystery.night.trails.any(it => it.crossing == crossing)
}

// So the doorsteps tell who crossed twice.
proof fn same_crossings(one: Mystery, other: Mystery) {
  require have_the_same_doorsteps(one.night, other.night)
  claim every crossing: Crossing { has_trail(one, crossing) == has_trail(other, crossing) }
  claim one.night.crossings() == other.night.crossings()

  prove every crossing: Crossing { has_trail(one, crossing) == has_trail(other, crossing) } by {
    shows_on_a_doorstep(one, other, crossing)
    shows_on_a_doorstep(other, one, crossing)  // Neither case has a crossing that the other lacks.
  }

  filter_same(all_crossings(), it => has_trail(one, it), it => has_trail(other, it))
}

proof fn shows_on_a_doorstep(one: Mystery, other: Mystery, crossing: Crossing) {
  require have_the_same_doorsteps(one.night, other.night)
  claim if has_trail(one, crossing) { has_trail(other, crossing) }

  if one.night.trails.first_where(it => it.crossing == crossing) is some(trail) {
    spec door = trail.first_step().spot
    prove not door.is_patch() and one.night.has_trodden(crossing, door)
  }
}

proof fn same_departures(one: Mystery, other: Mystery) {
  require have_the_same_doorsteps(one.night, other.night)
  claim one.night.departures() == other.night.departures()

  same_crossings(one, other)
  prove every crossing: Crossing {
    is_departure(one, crossing) == is_departure(other, crossing)
  } by {
    if has_trail(one, crossing) {
      same_route(one, other, crossing)
      route_tells_a_departure(one, crossing)
      route_tells_a_departure(other, crossing)  // The same door makes a departure in both cases.
    }
  }

  filter_same(
    all_crossings(),
    crossing => is_departure(one, crossing),
    crossing => is_departure(other, crossing),
  )
}

spec fn is_departure(mystery: Mystery, crossing: Crossing) -> Bool {
  mystery.night.trails.any(it => it.crossing == crossing and it.origin() == :greenhouse)
}

proof fn route_tells_a_departure(mystery: Mystery, crossing: Crossing) {
  require has_trail(mystery, crossing)
  claim is_departure(mystery, crossing)
    == (mystery.night.trail_of(crossing).route().start.building() == :greenhouse)
}

proof fn same_route(one: Mystery, other: Mystery, crossing: Crossing) {
  require has_trail(one, crossing) and has_trail(other, crossing)
  require have_the_same_doorsteps(one.night, other.night)
  claim one.night.trail_of(crossing).route() == other.night.trail_of(crossing).route()

  spec route = one.night.trail_of(crossing).route()
  doorsteps_tell_the_route(one, crossing, route.start)
  doorsteps_tell_the_route(other, crossing, route.start)
  doorsteps_tell_the_route(one, crossing, route.end)
  doorsteps_tell_the_route(other, crossing, route.end)
}

spec fn faces_the_field(step: Step) -> Bool {
  0 <= step.spot.column + step.heading.across < columns
    and 0 <= step.spot.row + step.heading.down < rows
}

// A crossing treads on just two doorsteps, and only on the first does the shoe face the field.
proof fn doorsteps_tell_the_route(mystery: Mystery, crossing: Crossing, spot: Spot) {
  require has_trail(mystery, crossing)

  spec route = mystery.night.trail_of(crossing).route()
  spec found = mystery.night.step_of(crossing, spot)
  claim (spot == route.start)
    == (not spot.is_patch() and found is some(step) and faces_the_field(step))
  claim (spot == route.end)
    == (not spot.is_patch() and found is some(step) and not faces_the_field(step))

  spec trail = mystery.night.trail_of(crossing)
  prove mystery.night.trails.has(trail) and trail.crossing == crossing
  prove every it in mystery.night.trails {
    if it.crossing == crossing { it == trail }
  }

  ends_face_apart(trail)
}

proof fn ends_face_apart(trail: Trail) {
  require joins_two_buildings(trail.steps)
    and is_unbroken(trail.steps)
    and bends_once_or_twice(trail.steps)
  claim faces_the_field(trail.first_step()) and not faces_the_field(trail.last_step())
}
