// The draws that only an ordinary case makes. Its trails and its order are tried blindly.
part of dealer

const tries_for_a_trail = 40

fn fit_wandering_trail(
  crossing: Crossing,
  from: Building,
  others: [Trail],
  edit rng: Rng,
) -> Trail? {
  for _ in 0..tries_for_a_trail {
    trail = wander(crossing, from, edit rng) else continue
    if trail.is_legible_among(others) { return trail }
  }

  none
}

fn shuffle_order(edit rng: Rng) -> Timeline {
  var events = rng.sample(Person.all, Person.all.size).map(person => Event.crossing(once(person)))
  events.insert(draw_count_before_shower(events.size, edit rng), :shower)
  Timeline.from_events(events) else panic("each event was drawn once")
}
