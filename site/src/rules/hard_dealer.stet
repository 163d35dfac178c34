// The draws that only a hard case makes. Eight crossings in a random order would hardly ever each
// meet the next, so the order is threaded through the trails.
part of dealer

fn fit_round_trip(person: Person, others: [Trail], edit rng: Rng) -> List<Trail>? {
  home = Building.all[rng.below(Building.all.size)]
  errand = Errand { crossing: going(person), from: home, course: home.outward }
  out = try find_trail(errand, others, edit rng)
  way_back = Errand {
    crossing: returning(person),
    from: out.destination() else panic("a trail joins two buildings"),
    to: home,
    course: home.outward.turned(4),
  }

  back = try find_trail(way_back, others + [out], edit rng)
  [out, back]
}

// Each trail meets the one before it, unless the shower came between. Returns none at a dead end.
fn thread_order(trails: [Trail], edit rng: Rng) -> Timeline? {
  before_shower = draw_count_before_shower(trails.size, edit rng)
  var events = List<Event>(), previous: Trail? = none
  for placed in 0..trails.size {
    if placed == before_shower {
      events.push(:shower)
      previous = none
    }

    var choices = trails.filter(trail => is_due(trail.crossing, events))
    if previous is some(last) { choices.retain(trail => trail.meets(last)) }

    if choices.is_empty() { return none }
    next = choices[rng.below(choices.size)]
    events.push(:crossing(next.crossing))
    previous = next
  }

  Timeline.from_events(events) else panic("each event was placed once")
}

// Whether this crossing can come next, after these events.
fn is_due(crossing: Crossing, events: [Event]) -> Bool {
  not events.has(:crossing(crossing))
    and (crossing.leg != :returning or events.has(:crossing(going(crossing.person))))
}
