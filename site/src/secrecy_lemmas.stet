// The steps of the proof that an open case gives nothing away.
part of secrecy

// Both heaps have the same prints, and are in the same order.
proof fn same_prints(one: Night, other: Night, spot: Spot) {
  require are_alike_at(one, other, spot)
  claim one.prints_at(spot) == other.prints_at(spot)

  spec ours = one.prints_at(spot)
  spec theirs = other.prints_at(spot)

  prove every print in ours { theirs.has(print) }
  prove every print in theirs { ours.has(print) }

  same_members_sorted(
    ours,
    theirs,
    (a, b) => one.order.is_before(:crossing(a.person), :crossing(b.person)),
  )
}

proof fn same_bare_prints(one: Night, other: Night, inquiry: Inquiry) {
  require differ_only_under_leaves(one, other, inquiry)
  claim if inquiry.bare_prints(one) returns ours and inquiry.bare_prints(other) returns theirs {
    ours == theirs
  }

  prove every spot: Spot {
    identical(inquiry.look_at(one, spot) else [], inquiry.look_at(other, spot) else [])
  } by {
    if inquiry.is_bare(spot) { same_prints(one, other, spot) }
  }

  if all_spots() returns spots {
    flat_map_same(
      spots,
      spot => inquiry.look_at(one, spot) else [],
      spots,
      spot => inquiry.look_at(other, spot) else [],
    )
  }
}

proof fn same_clues(one: Night, other: Night, inquiry: Inquiry) {
  require differ_only_under_leaves(one, other, inquiry)
  claim inquiry.clues(one) == inquiry.clues(other)

  prove every patch in inquiry.swept {
    identical(clues_at(one, patch), clues_at(other, patch))
  } by {
    same_prints(one, other, patch)
  }

  flat_map_same(
    inquiry.swept,
    patch => clues_at(one, patch),
    inquiry.swept,
    patch => clues_at(other, patch),
  )
}

spec fn have_the_same_doorsteps(one: Night, other: Night) -> Bool {
  every spot: Spot {
    every person: Person {
      if not spot.is_patch() { one.step_of(person, spot) == other.step_of(person, spot) }
    }
  }
}

proof fn same_routes(one: Mystery, other: Mystery) {
  require have_the_same_doorsteps(one.night, other.night)
  claim one.routes() == other.routes()

  prove every person: Person {
    one.night.trail_of(person).route() == other.night.trail_of(person).route()
  } by {
    same_route(one, other, person)
  }
}

proof fn same_leavers(one: Mystery, other: Mystery) {
  require have_the_same_doorsteps(one.night, other.night)
  claim one.night.leavers() == other.night.leavers()

  prove every person: Person { is_leaver(one, person) == is_leaver(other, person) } by {
    same_route(one, other, person)
    route_tells_a_leaver(one, person)
    route_tells_a_leaver(other, person)  // The same door makes a leaver in both cases.
  }

  filter_same(Person.all, person => is_leaver(one, person), person => is_leaver(other, person))
}

spec fn is_leaver(mystery: Mystery, person: Person) -> Bool {
  mystery.night.trails.any(it => it.person == person and it.origin() == :greenhouse)
}

proof fn route_tells_a_leaver(mystery: Mystery, person: Person) {
  claim is_leaver(mystery, person)
    == (mystery.night.trail_of(person).route().start.building() == :greenhouse)
}

proof fn same_route(one: Mystery, other: Mystery, person: Person) {
  require have_the_same_doorsteps(one.night, other.night)
  claim one.night.trail_of(person).route() == other.night.trail_of(person).route()

  spec route = one.night.trail_of(person).route()
  doorsteps_tell_the_route(one, person, route.start)
  doorsteps_tell_the_route(other, person, route.start)
  doorsteps_tell_the_route(one, person, route.end)
  doorsteps_tell_the_route(other, person, route.end)
}

spec fn faces_the_field(step: Step) -> Bool {
  0 <= step.spot.column + step.heading.across < columns
    and 0 <= step.spot.row + step.heading.down < rows
}

// A person treads on just two doorsteps, and only on the first does the shoe face the field.
proof fn doorsteps_tell_the_route(mystery: Mystery, person: Person, spot: Spot) {
  spec route = mystery.night.trail_of(person).route()
  spec found = mystery.night.step_of(person, spot)
  claim (spot == route.start)
    == (not spot.is_patch() and found is some(step) and faces_the_field(step))
  claim (spot == route.end)
    == (not spot.is_patch() and found is some(step) and not faces_the_field(step))

  spec trail = mystery.night.trail_of(person)
  prove mystery.night.trails.has(trail) and trail.person == person
  prove every it in mystery.night.trails {
    if it.person == person { it == trail }
  }

  ends_face_apart(trail)
}

proof fn ends_face_apart(trail: Trail) {
  require joins_two_buildings(trail.steps)
    and is_unbroken(trail.steps)
    and bends_once_or_twice(trail.steps)
  claim faces_the_field(trail.first_step()) and not faces_the_field(trail.last_step())
}
