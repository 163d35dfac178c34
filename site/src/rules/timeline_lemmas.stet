// Facts about orders, which other modules' proofs use.
part of timeline

// Any events can be brought to the front, with their order and that of the rest left as it was.
pub proof fn can_bring_forward(timeline: Timeline, front: [Event]) {
  claim any moved: Timeline { is_brought_forward(moved, timeline, front) }

  spec events = by_rank(timeline, front)
  any_shuffle_is_a_timeline(timeline, events)
  spec moved = Timeline { events }
  ranks_decide(moved, timeline, front)
}

spec fn rank(event: Event, timeline: Timeline, front: [Event]) -> Int {
  opaque
  (timeline.events.find(event) else most_events) + if front.has(event) { 0 } else { most_events }
}

spec fn by_rank(timeline: Timeline, front: [Event]) -> [Event] {
  var events = timeline.events
  events.sort_with((a, b) => rank(a, timeline, front) < rank(b, timeline, front))
  events
}

proof fn any_shuffle_is_a_timeline(timeline: Timeline, events: [Event]) {
  require is_permutation(events, timeline.events)
  claim has_each_event_once(events)

  prove every event: Event { events.has(event) == timeline.events.has(event) }

  same_returners(events, timeline.events)
  prove every later in 0..events.size {
    every earlier in 0..later { events[earlier] != events[later] }
  }
}

proof fn ranks_decide(moved: Timeline, timeline: Timeline, front: [Event]) {
  require moved.has_events_of(timeline) and timeline.has_events_of(moved)
  require every later in 0..moved.events.size {
    every earlier in 0..later {
      rank(moved.events[earlier], timeline, front) <= rank(moved.events[later], timeline, front)
    }
  }

  claim is_brought_forward(moved, timeline, front)
}

pub spec fn is_brought_forward(moved: Timeline, timeline: Timeline, front: [Event]) -> Bool {
  moved.has_events_of(timeline) and every a in timeline.events {
    every b in timeline.events {
      moved.is_before(a, b)
        == if front.has(a) == front.has(b) { timeline.is_before(a, b) } else { front.has(a) }
    }
  }
}

proof fn same_returners(events: [Event], others: [Event]) {
  require every person: Person {
    events.has(:crossing(going(person))) == others.has(:crossing(going(person)))
  }

  claim Person.all.count(person => events.has(:crossing(going(person))))
    == Person.all.count(person => others.has(:crossing(going(person))))
}

pub proof fn crosses_once_or_twice(timeline: Timeline, person: Person) {
  claim timeline.has(:crossing(returning(person))) == timeline.has(:crossing(going(person)))
  claim timeline.has(:crossing(once(person))) != timeline.has(:crossing(going(person)))
}

// A timeline that has all of a night's events has no room for any other.
pub proof fn has_no_other_events(timeline: Timeline, order: Timeline) {
  require every event in order.events { timeline.has(event) }
  claim timeline.events.size == order.events.size
  claim every event: Event { timeline.has(event) == order.has(event) }

  prove every crossing: Crossing {
    timeline.has(:crossing(crossing)) == order.has(:crossing(crossing))
  } by {
    crosses_once_or_twice(timeline, crossing.person)  // Going rules out crossing once, in either.
    crosses_once_or_twice(order, crossing.person)
  }

  same_returners(timeline.events, order.events)
}

// As many rising positions as there are events leave no choice.
pub proof fn neighbors_fix_the_order(order: Timeline, other: Timeline) {
  claim if keeps_neighbors(other, order) { other == order }

  if keeps_neighbors(other, order) {
    prove every i, event in order.events { other.has(event) }

    has_no_other_events(other, order)
    prove every i, event in order.events { other.position(event) == i } by {
      is_no_earlier(order, other, i)
      is_no_later(order, other, i)  // The events after it need room too.
    }
  }
}

pub spec fn keeps_neighbors(other: Timeline, order: Timeline) -> Bool {
  every i in 1..order.events.size { other.is_before(order.events[i - 1], order.events[i]) }
}

proof fn is_no_earlier(order: Timeline, other: Timeline, i: Int) {
  require keeps_neighbors(other, order)
    and 0 <= i < order.events.size
    and other.has(order.events[i])
  claim other.position(order.events[i]) >= i

  if i > 0 { is_no_earlier(order, other, i - 1) }
}

proof fn is_no_later(order: Timeline, other: Timeline, i: Int) {
  require keeps_neighbors(other, order)
    and 0 <= i < order.events.size
    and other.has(order.events[i])
  claim other.events.size - other.position(order.events[i]) >= order.events.size - i

  if i + 1 < order.events.size {
    prove other.is_before(order.events[i], order.events[i + 1])
    is_no_later(order, other, i + 1)
  }
}

pub spec fn agrees_with(guess: Timeline, order: Timeline) -> Bool {
  every a: Event {
    every b: Event { guess.is_before(a, b) == order.is_before(a, b) }
  }
}

pub proof fn same_order_is_same_timeline(guess: Timeline, order: Timeline) {
  claim agrees_with(guess, order) == (guess == order)

  neighbors_fix_the_order(order, guess)
}

// An event's position is the number of events before it, in whichever order they're counted.
pub proof fn position_counts_the_earlier(order: Timeline, timeline: Timeline, event: Event) {
  require order.has_events_of(timeline) and order.has(event)
  claim order.position(event) == timeline.events.count(it => order.is_before(it, event))
  decreases order.position(event)

  has_no_other_events(order, timeline)
  spec position = order.position(event)
  if position > 0 {
    spec previous = order.events[position - 1]
    position_counts_the_earlier(order, timeline, previous)
    count_differs_at(
      timeline.events,
      timeline.position(previous),
      it => order.is_before(it, event),
      it => order.is_before(it, previous),
    )
  }
}
