// Which rows of the detective's timeline are ticked. This goes by the clues and never by the true
// order, or shuffling the rows would solve a case without a sweep.
import ./clues { Clue }
import ./deduction { known_before }
import ./timeline { Event, Timeline }

// The rows that the clues prove to be in their right place.
pub fn rows_in_place(timeline: Timeline, clues: [Clue]) -> List<Event> {
  timeline.events.filter(event => is_in_place(event, timeline, clues))
}

// An event's place is settled once the clues put every other event on one side of it.
fn is_in_place(event: Event, timeline: Timeline, clues: [Clue]) -> Bool {
  earlier = known_before(event, clues)
  timeline.position(event) == timeline.events.count(other => earlier.has(other))
    and timeline.events.all(other => {
      other == event or earlier.has(other) or known_before(other, clues).has(event)
    })
}
