// Invents hard nights. Eight crossings in a random order would hardly ever each meet the next, so
// the order is threaded through the trails.
part of dealer

// These two cross twice. They have draws of their own, so that they're known without a deal.
fn returners_in(number: CaseNumber) -> List<Person> {
  var rng = random.stream(number, 1)
  rng.sample(Person.all, 2)
}

fn deal_hard(number: CaseNumber) -> Mystery {
  returners = returners_in(number)
  var rng = random.stream(number, 2)
  loop {
    trails = lay_hard_trails(returners, edit rng) else continue
    for _ in 0..orders_for_a_layout {
      order = thread_order(trails, edit rng) else continue
      mystery = certify(Night { order, trails: copy trails }) else continue
      if is_worth_solving(mystery) { return mystery }
    }
  }
}

// Three or four people leave the greenhouse, and at least one of them crosses twice.
fn lay_hard_trails(returners: [Person], edit rng: Rng) -> List<Trail>? {
  var trails = List<Trail>()
  for person in returners { trails += try fit_round_trip(person, trails, edit rng) }

  have_left = trails.count(trail => trail.origin() == :greenhouse)
  if have_left == 0 { return none }
  leaver_count = 3 + rng.below(2)
  others = Person.all.filter(person => not returners.has(person))
  for index, person in rng.sample(others, others.size) {
    from = draw_start(have_left + index < leaver_count, edit rng)
    trails.push(try find_trail(Errand { crossing: once(person), from }, trails, edit rng))
  }

  trails
}

fn fit_round_trip(person: Person, others: [Trail], edit rng: Rng) -> List<Trail>? {
  home = Building.all[rng.below(Building.all.size)]
  errand = Errand { crossing: going(person), from: home, course: home.outward }
  out = try find_trail(errand, others, edit rng)
  way_back = Errand {
    crossing: returning(person),
    from: out.destination() else panic("a trail joins two buildings"),
    to: home,
    course: home.outward.turned(4),
  }

  back = try find_trail(way_back, others + [out], edit rng)
  [out, back]
}

// Each trail meets the one before it, unless the shower came between, and at least two come on each
// side of that. Returns none at a dead end.
fn thread_order(trails: [Trail], edit rng: Rng) -> Timeline? {
  before_shower = 2 + rng.below(trails.size - 3)
  var events = List<Event>(), previous: Trail? = none
  for placed in 0..trails.size {
    if placed == before_shower {
      events.push(:shower)
      previous = none
    }

    var choices = trails.filter(trail => is_due(trail.crossing, events))
    if previous is some(last) { choices.retain(trail => trail.meets(last)) }

    if choices.is_empty() { return none }
    next = choices[rng.below(choices.size)]
    events.push(:crossing(next.crossing))
    previous = next
  }

  Timeline.from_events(events) else panic("each event was placed once")
}

// Whether this crossing can come next, after these events.
fn is_due(crossing: Crossing, events: [Event]) -> Bool {
  not events.has(:crossing(crossing))
    and (crossing.leg != :returning or events.has(:crossing(going(crossing.person))))
}
