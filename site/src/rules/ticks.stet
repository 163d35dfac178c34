// Which rows of the detective's timeline are ticked. This goes by the clues and never by the true
// order, or shuffling the rows would solve a case without a sweep.
import ./clues { Clue, all_fit, known_from_the_start }
import ./deduction { is_closed, known_before }
import ./inquiry { Inquiry }
import ./mystery { Mystery, nobody_returns_first }
import ./timeline {
  Event, Timeline, can_bring_forward, is_brought_forward, position_counts_the_earlier,
}

part ticks_lemmas

// The rows that the clues prove to be in their right place.
pub fn rows_in_place(timeline: Timeline, clues: [Clue]) -> List<Event> {
  claim every event in result { timeline.has(event) }

  // If any order fits the clues, a row is ticked just when all that do have it where it is.
  claim every fitting: Timeline {
    if is_fitting(fitting, timeline, clues) {
      every event in timeline.events {
        result.has(event) == is_nowhere_else(event, timeline, clues)
      }
    }
  }

  timeline.events.filter(event => is_in_place(event, timeline, clues))
}

// An event's place is settled once the clues put every other event on one side of it.
fn is_in_place(event: Event, timeline: Timeline, clues: [Clue]) -> Bool {
  require timeline.has(event)
  claim every fitting: Timeline {
    if is_fitting(fitting, timeline, clues) { result == is_nowhere_else(event, timeline, clues) }
  }

  earlier = known_before(event, clues)
  for at, other in timeline.events {
    invariant every order: Timeline {
      if is_fitting(order, timeline, clues) {
        every index in 0..at {
          order.is_before(timeline.events[index], event) == earlier.has(timeline.events[index])
        }
      }
    }

    if other == event or earlier.has(other) { continue }
    before_other = known_before(other, clues)
    if not before_other.has(event) {
      prove every fitting: Timeline {
        if is_fitting(fitting, timeline, clues) { not is_nowhere_else(event, timeline, clues) }
      } by {
        has_two_places(event, earlier, other, before_other, timeline, clues, fitting)
      }

      return false
    }
  }

  prove every order: Timeline {
    if is_fitting(order, timeline, clues) {
      order.position(event) == timeline.events.count(other => earlier.has(other))
    }
  } by {
    comes_right_after(event, earlier, order, timeline)
  }

  timeline.position(event) == timeline.events.count(other => earlier.has(other))
}

// It's an order for the timeline's events that fits these clues. That going comes before returning
// counts only if it's among them.
spec fn is_fitting(order: Timeline, timeline: Timeline, clues: [Clue]) -> Bool {
  order.has_events_of(timeline) and clues.all(clue => clue.fits(order))
}

spec fn is_nowhere_else(event: Event, timeline: Timeline, clues: [Clue]) -> Bool {
  every order: Timeline {
    if is_fitting(order, timeline, clues) {
      order.events.find(event) == timeline.events.find(event)
    }
  }
}

// This is for any order of the night's events, since the page also ticks one in mid-drag.
pub proof fn a_tick_is_never_wrong(
  mystery: Mystery,
  inquiry: Inquiry,
  clues: [Clue],
  shown: Timeline,
) {
  spec order = mystery.night.order

  require order.has_events_of(inquiry.timeline) and order.has_events_of(shown)
  require clues == known_from_the_start(inquiry.timeline) + inquiry.clues(mystery.night)

  claim if rows_in_place(shown, clues) returns ticked {
    every event in ticked { shown.events.find(event) == order.events.find(event) }
  }

  nobody_returns_first(mystery)
}
