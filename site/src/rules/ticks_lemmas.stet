// The steps of the proof that a row is ticked just when the clues settle its place.
part of ticks

proof fn comes_right_after(event: Event, earlier: [Event], order: Timeline, timeline: Timeline) {
  require timeline.has(event) and order.has_events_of(timeline)
  require every it in timeline.events { order.is_before(it, event) == earlier.has(it) }
  claim order.position(event) == timeline.events.count(it => earlier.has(it))

  position_counts_the_earlier(order, timeline, event)
}

// Every order that fits the clues has these before the event, and no chain of clues leads to more.
spec fn are_forerunners(earlier: [Event], event: Event, clues: [Clue]) -> Bool {
  is_closed(earlier, event, clues) and every order: Timeline {
    if all_fit(clues, order) {
      every it in earlier { order.is_before(it, event) }
    }
  }
}

// If no chain joins two events, either can come as early as the clues allow, and the other later.
proof fn has_two_places(
  event: Event,
  earlier: [Event],
  other: Event,
  before_other: [Event],
  timeline: Timeline,
  clues: [Clue],
  fitting: Timeline,
) {
  require timeline.has(event) and timeline.has(other) and is_fitting(fitting, timeline, clues)
  require are_forerunners(earlier, event, clues) and is_closed(before_other, other, clues)
  require other != event and not earlier.has(other) and not before_other.has(event)
  claim not is_nowhere_else(event, timeline, clues)

  can_come_first(event, earlier, timeline, clues, fitting)
  can_come_first(other, before_other, timeline, clues, fitting)
  prove every soon: Timeline {
    every late: Timeline {
      if comes_first(event, earlier, soon, timeline, clues)
          and comes_first(other, before_other, late, timeline, clues) {
        soon.position(event) < late.position(event)
      }
    }
  } by {
    // The later order has one more event before this one, and all that the sooner has.
    prove late.is_before(other, event)
    prove every it in timeline.events {
      if soon.is_before(it, event) { late.is_before(it, event) }
    }

    position_counts_the_earlier(soon, timeline, event)
    position_counts_the_earlier(late, timeline, event)
  }
}

// The order fits, and has nothing before the event but some of these.
spec fn comes_first(
  event: Event,
  earlier: [Event],
  order: Timeline,
  timeline: Timeline,
  clues: [Clue],
) -> Bool {
  is_fitting(order, timeline, clues) and every it in timeline.events {
    if order.is_before(it, event) { earlier.has(it) }
  }
}

proof fn can_come_first(
  event: Event,
  earlier: [Event],
  timeline: Timeline,
  clues: [Clue],
  fitting: Timeline,
) {
  require timeline.has(event) and is_fitting(fitting, timeline, clues)
  require is_closed(earlier, event, clues)
  claim any order: Timeline { comes_first(event, earlier, order, timeline, clues) }

  spec front = earlier + [event]
  can_bring_forward(fitting, front)
  prove every order: Timeline {
    if is_brought_forward(order, fitting, front) {
      comes_first(event, earlier, order, timeline, clues)
    }
  } by {
    prove order.has_events_of(timeline)
    prove every clue in clues { clue.fits(order) } by {
      prove clue.fits(fitting)
      prove if front.has(clue.later) { front.has(clue.earlier) }
    }
  }
}
