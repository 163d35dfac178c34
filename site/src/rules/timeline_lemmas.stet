// Facts about orders, which other modules' proofs use.
part of timeline

// Any events can be brought to the front, with their order and that of the rest left as it was.
pub proof fn can_bring_forward(timeline: Timeline, front: [Event]) {
  claim any moved: Timeline { is_brought_forward(moved, timeline, front) }

  spec events = by_rank(timeline, front)
  any_shuffle_is_a_timeline(timeline, events)
  spec moved = Timeline { events }
  ranks_decide(moved, timeline, front)
}

spec fn rank(event: Event, timeline: Timeline, front: [Event]) -> Int {
  opaque
  (timeline.events.find(event) else most_events) + if front.has(event) { 0 } else { most_events }
}

spec fn by_rank(timeline: Timeline, front: [Event]) -> [Event] {
  var events = timeline.events
  events.sort_with((a, b) => rank(a, timeline, front) < rank(b, timeline, front))
  events
}

proof fn any_shuffle_is_a_timeline(timeline: Timeline, events: [Event]) {
  require is_permutation(events, timeline.events)
  claim has_each_event_once(events)

  prove every later in 0..events.size {
    every earlier in 0..later { events[earlier] != events[later] }
  }
}

proof fn ranks_decide(moved: Timeline, timeline: Timeline, front: [Event]) {
  require moved.has_events_of(timeline) and timeline.has_events_of(moved)
  require every later in 0..moved.events.size {
    every earlier in 0..later {
      rank(moved.events[earlier], timeline, front) <= rank(moved.events[later], timeline, front)
    }
  }

  claim is_brought_forward(moved, timeline, front)
}

pub spec fn is_brought_forward(moved: Timeline, timeline: Timeline, front: [Event]) -> Bool {
  moved.has_events_of(timeline) and every a in timeline.events {
    every b in timeline.events {
      moved.is_before(a, b)
        == if front.has(a) == front.has(b) { timeline.is_before(a, b) } else { front.has(a) }
    }
  }
}

// As many rising positions as there are events leave no choice.
pub proof fn neighbors_fix_the_order(order: Timeline, other: Timeline) {
  spec keeps_neighbors = every i in 1..order.events.size {
    other.is_before(order.events[i - 1], order.events[i])
  }

  claim if keeps_neighbors { other == order }
}

pub spec fn agrees_with(guess: Timeline, order: Timeline) -> Bool {
  every a: Event {
    every b: Event { guess.is_before(a, b) == order.is_before(a, b) }
  }
}

pub proof fn same_order_is_same_timeline(guess: Timeline, order: Timeline) {
  claim agrees_with(guess, order) == (guess == order)

  neighbors_fix_the_order(order, guess)
}
