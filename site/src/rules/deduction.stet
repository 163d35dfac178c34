// What follows from a set of clues. Nothing here can see the true order.
import ./cast { Person }
import ./clues { Clue, all_fit }
import ./timeline { Event, Timeline, event_count }

// The events that a chain of clues puts before this one.
pub fn known_before(event: Event, clues: [Clue]) -> List<Event> {
  claim every timeline: Timeline {
    if all_fit(clues, timeline) {
      every earlier in result { timeline.is_before(earlier, event) }
    }
  }

  var known = List<Event>()

  // Each pass reaches at least one link further back, and no chain is longer than the night.
  for _ in 1..event_count {
    for clue in clues {
      is_linked = clue.later == event or known.has(clue.later)
      if is_linked and not known.has(clue.earlier) { known.push(clue.earlier) }
    }
  }

  known
}

// The suspects who could have left after the accused, for all that these clues show.
pub fn rivals(accused: Person, suspects: [Person], clues: [Clue]) -> List<Person> {
  // Nobody is ruled out while some order of events would still put them later.
  claim every timeline: Timeline {
    every suspect in suspects {
      if all_fit(clues, timeline) and timeline.is_before(:crossing(accused), :crossing(suspect)) {
        result.has(suspect)
      }
    }
  }

  earlier = known_before(:crossing(accused), clues)
  suspects.filter(suspect => suspect != accused and not earlier.has(:crossing(suspect)))
}
