// What can be read from the mud.
import ./night { Night, Print }
import ./timeline { Event, Timeline, crosses_once_or_twice, has_no_other_events }
import ./yard { Spot }
import ./cast { Crossing, Person, going, returning }

// One event came before another.
pub data Clue { earlier: Event, later: Event, source: Source }

// A clue is read from the prints in a patch, or else follows from someone's going and returning.
pub type Source = patch(Spot) | round_trip(Person)

pub fn Clue.patch(self) -> Spot? {
  if @source is :patch(patch) { patch } else { none }
}

pub fn Clue.is_overlap(self) -> Bool {
  @source is :patch(_) and @earlier != :shower and @later != :shower
}

pub fn Clue.fits(self, timeline: Timeline) -> Bool { timeline.is_before(@earlier, @later) }

pub fn all_fit(clues: [Clue], timeline: Timeline) -> Bool { clues.all(clue => clue.fits(timeline)) }

// Going comes before returning. This asks the timeline only who crosses twice.
pub fn known_from_the_start(timeline: Timeline) -> List<Clue> {
  claim every other: Timeline {
    if other.has_events_of(timeline) { all_fit(result, other) == goes_before_returning(other) }
  }

  known = Person.all.filter(person => timeline.has(:crossing(going(person)))).map(return_of)
  prove every person: Person {
    known.has(return_of(person)) == timeline.has(:crossing(going(person)))
  }

  prove every other: Timeline {
    if other.has_events_of(timeline) { all_fit(known, other) == goes_before_returning(other) }
  } by {
    has_no_other_events(other, timeline)
    prove every person: Person {
      if timeline.has(:crossing(going(person))) {
        return_of(person).fits(other)
          != other.is_before(:crossing(returning(person)), :crossing(going(person)))
      }
    } by {
      crosses_once_or_twice(other, person)
    }
  }

  known
}

fn return_of(person: Person) -> Clue {
  Clue {
    earlier: :crossing(going(person)),
    later: :crossing(returning(person)),
    source: :round_trip(person),
  }
}

pub spec fn goes_before_returning(timeline: Timeline) -> Bool {
  every person: Person {
    not timeline.is_before(:crossing(returning(person)), :crossing(going(person)))
  }
}

// What someone who cleared this spot would learn.
pub fn clues_at(night: Night, spot: Spot) -> List<Clue> {
  // The mud never lies.
  claim every clue in result { clue.fits(night.order) }

  // It only speaks of crossings whose prints are in this very patch.
  claim every clue in result { clue.source == :patch(spot) and spot.is_patch() }
  claim every clue in result {
    has_marked(night, clue.earlier, spot) and has_marked(night, clue.later, spot)
  }

  // Each print in the open says which side of the shower it was made on.
  claim every crossing: Crossing {
    if spot.is_patch() and night.has_trodden(crossing, spot) {
      result.has(rain_mark(crossing, night.order.is_before(:crossing(crossing), :shower), spot))
    }
  }

  // Each print that lies right on another says so.
  claim every lower: Crossing {
    every upper: Crossing {
      if spot.is_patch() and lies_right_on(night, upper, lower, spot) {
        result.has(overlap(lower, upper, spot))
      }
    }
  }

  // No rain fell on the covered walk, so a smooth print there means nothing.
  if not spot.is_patch() { return [] }
  read_prints(night.prints_at(spot), spot)
}

spec fn has_marked(night: Night, event: Event, patch: Spot) -> Bool {
  match event {
    :crossing(crossing) => night.has_trodden(crossing, patch)
    :shower => true
  }
}

pub spec fn rain_mark(crossing: Crossing, was_rained_on: Bool, patch: Spot) -> Clue {
  if was_rained_on {
    Clue { earlier: :crossing(crossing), later: :shower, source: :patch(patch) }
  } else {
    Clue { earlier: :shower, later: :crossing(crossing), source: :patch(patch) }
  }
}

pub spec fn overlap(lower: Crossing, upper: Crossing, patch: Spot) -> Clue {
  Clue { earlier: :crossing(lower), later: :crossing(upper), source: :patch(patch) }
}

// Both trod here, and nobody else did in between.
pub spec fn lies_right_on(night: Night, upper: Crossing, lower: Crossing, patch: Spot) -> Bool {
  night.has_trodden(lower, patch)
    and night.has_trodden(upper, patch)
    and night.order.is_before(:crossing(lower), :crossing(upper))
    and every other: Crossing {
      not (night.has_trodden(other, patch)
        and night.order.is_before(:crossing(lower), :crossing(other))
        and night.order.is_before(:crossing(other), :crossing(upper)))
    }
}

pub fn clues_in(night: Night, patches: [Spot]) -> List<Clue> {
  claim all_fit(result, night.order)
  claim every clue in result {
    clue.source is :patch(patch) and patch.is_patch() and clues_at(night, patch).has(clue)
  }

  claim every patch in patches {
    every clue in clues_at(night, patch) { result.has(clue) }
  }

  patches.flat_map(patch => clues_at(night, patch))
}

// This isn't given the true order, so a clue can only come from what's there to see.
fn read_prints(prints: [Print], patch: Spot) -> List<Clue> {
  claim every print in prints {
    result.has(rain_mark(print.crossing, print.has_raindrops, patch))
  }

  claim every height in 1..prints.size {
    result.has(overlap(prints[height - 1].crossing, prints[height].crossing, patch))
  }

  // There are no other clues.
  claim every clue in result {
    any height, print in prints {
      clue == rain_mark(print.crossing, print.has_raindrops, patch)
        or (height > 0 and clue == overlap(prints[height - 1].crossing, print.crossing, patch))
    }
  }

  source = Source.patch(patch)
  var clues = List<Clue>()
  for height, print in prints {
    event = Event.crossing(print.crossing)
    if height > 0 {
      clues.push(Clue { earlier: :crossing(prints[height - 1].crossing), later: event, source })
    }

    if print.has_raindrops {
      clues.push(Clue { earlier: event, later: :shower, source })
    } else {
      clues.push(Clue { earlier: :shower, later: event, source })
    }
  }

  clues
}

// What's worth writing beside a crossing: its side of the shower, and then whose prints it
// trod on. A fact that several patches show is only given once.
pub fn notes_on(crossing: Crossing, clues: [Clue]) -> List<Clue> {
  claim every note in result { clues.has(note) and subject(note) == :crossing(crossing) }

  // No clue is left out of the notebook.
  claim every clue in clues {
    if subject(clue) == :crossing(crossing) {
      any note in result { note.earlier == clue.earlier and note.later == clue.later }
    }
  }

  event = Event.crossing(crossing)
  var notes = List<Clue>()
  for clue in clues {
    is_theirs = clue.later == event or (clue.earlier == event and clue.later == :shower)
    is_known = notes.any(note => note.earlier == clue.earlier and note.later == clue.later)
    if is_theirs and not is_known { notes.push(clue) }
  }

  notes.sorted_by(note => note.is_overlap())
}

// The crossing whose print shows a clue. For an overlap, that's the print on top.
spec fn subject(clue: Clue) -> Event {
  if clue.later == :shower { clue.earlier } else { clue.later }
}
