// What follows from a set of clues. Nothing here can see the true order.
import ./cast { Crossing }
import ./clues { Clue, all_fit }
import ./timeline { Event, Timeline, can_bring_forward, most_events }

// The events that a chain of clues puts before this one.
pub fn known_before(event: Event, clues: [Clue]) -> List<Event> {
  claim every timeline: Timeline {
    if all_fit(clues, timeline) {
      every earlier in result { timeline.is_before(earlier, event) }
    }
  }

  // Every chain is followed to its end, unless the clues contradict each other.
  claim every timeline: Timeline {
    if all_fit(clues, timeline) { is_closed(result, event, clues) }
  }

  var known = List<Event>()

  // Each pass reaches at least one link further back, and no chain is longer than the night.
  for pass in 1..most_events {
    // Each pass is done with one more event, going back from the end of any order that fits.
    invariant every timeline: Timeline {
      if all_fit(clues, timeline) {
        every clue in clues {
          if timeline.position(clue.later) > most_events - pass { is_followed(clue, known, event) }
        }
      }
    }

    for at, clue in clues {
      invariant every timeline: Timeline {
        if all_fit(clues, timeline) {
          every index, other in clues {
            if timeline.position(other.later) > most_events - pass
                or (index < at and timeline.position(other.later) == most_events - pass) {
              is_followed(other, known, event)
            }
          }
        }
      }

      is_linked = clue.later == event or known.has(clue.later)
      if is_linked and not known.has(clue.earlier) { known.push(clue.earlier) }
    }
  }

  known
}

spec fn is_followed(clue: Clue, known: [Event], event: Event) -> Bool {
  if clue.later == event or known.has(clue.later) { known.has(clue.earlier) }
}

pub spec fn is_closed(known: [Event], event: Event, clues: [Clue]) -> Bool {
  every clue in clues { is_followed(clue, known, event) }
}

// The suspects who could have left after the accused, for all that these clues show.
pub fn rivals(accused: Crossing, suspects: [Crossing], clues: [Clue]) -> List<Crossing> {
  // Nobody is ruled out while some order of events would still put them later.
  claim every timeline: Timeline {
    every suspect in suspects {
      if all_fit(clues, timeline) and timeline.is_before(:crossing(accused), :crossing(suspect)) {
        result.has(suspect)
      }
    }
  }

  // Nobody stays a rival unless some order would, if any order fits at all.
  claim every rival in result { suspects.has(rival) }
  claim every fitting: Timeline {
    if all_fit(clues, fitting) {
      every rival in result {
        if fitting.has(:crossing(accused)) and fitting.has(:crossing(rival)) {
          could_follow(rival, accused, clues, fitting)
        }
      }
    }
  }

  earlier = known_before(:crossing(accused), clues)

  // With the accused as early as the clues allow, everyone who isn't ruled out comes later.
  prove every fitting: Timeline {
    every rival: Crossing {
      if all_fit(clues, fitting)
          and fitting.has(:crossing(accused))
          and fitting.has(:crossing(rival))
          and rival != accused
          and not earlier.has(:crossing(rival)) {
        could_follow(rival, accused, clues, fitting)
      }
    }
  } by {
    can_be_put_later(rival, accused, earlier, clues, fitting)
  }

  suspects.filter(suspect => suspect != accused and not earlier.has(:crossing(suspect)))
}

// Some order of this night's events fits the clues, and has the suspect crossing after the accused.
pub spec fn could_follow(
  suspect: Crossing,
  accused: Crossing,
  clues: [Clue],
  night: Timeline,
) -> Bool {
  any timeline: Timeline {
    timeline.has_events_of(night)
      and all_fit(clues, timeline)
      and timeline.is_before(:crossing(accused), :crossing(suspect))
  }
}

proof fn can_be_put_later(
  rival: Crossing,
  accused: Crossing,
  earlier: [Event],
  clues: [Clue],
  fitting: Timeline,
) {
  require all_fit(clues, fitting) and is_closed(earlier, :crossing(accused), clues)
  require rival != accused and not earlier.has(:crossing(rival))
  require fitting.has(:crossing(accused)) and fitting.has(:crossing(rival))
  claim could_follow(rival, accused, clues, fitting)

  can_bring_forward(fitting, earlier + [Event.crossing(accused)])
}
