// How well a closed case was solved.
import ./cast { Crossing, Person }
import ./clues { Clue, all_fit, goes_before_returning, known_from_the_start }
import ./deduction { rivals }
import ./inquiry { Inquiry }
import ./mystery { Mystery, nobody_leaves_twice, nobody_returns_first }
import ./night { Night }
import ./timeline { Timeline, agrees_with, same_order_is_same_timeline }

pub data Verdict {
  accused: Person,
  is_right: Bool,

  // The other crossings out of the greenhouse that the detective's own clues didn't rule out.
  rivals: List<Crossing>,
  has_true_timeline: Bool,
}

pub fn Verdict.is_proved(self) -> Bool { @is_right and @rivals.is_empty() }

pub fn Verdict.stars(self) -> Int {
  claim result == Int(@is_right) + Int(@is_proved()) + Int(@has_true_timeline)

  [@is_right, @is_proved(), @has_true_timeline].count(is_earned => is_earned)
}

// Returns none until somebody has been named.
pub fn judge(mystery: Mystery, inquiry: Inquiry) -> Verdict? {
  claim result?.accused == inquiry.accused

  // A name is right just when that person left the greenhouse after everyone else who did.
  claim if result is some(verdict) { verdict.is_right == is_last_leaver(mystery, verdict.accused) }

  // A detective who has ruled out every other leaver is never told that they're wrong.
  claim if result is some(verdict)
      and mystery.night.departures().any(it => it.person == verdict.accused) {
    verdict.is_right or not verdict.rivals.is_empty()
  }

  // A case counts as proved just when every order that's still possible has the accused leaving
  // last.
  claim if result is some(verdict) {
    verdict.is_proved() == is_settled(verdict.accused, mystery.night, inquiry.clues(mystery.night))
  }

  // The report only says that someone wasn't ruled out if a possible order has them later.
  claim if result is some(verdict) {
    every rival in verdict.rivals {
      mystery.night.departures().has(rival)
        and could_be_later(
          rival,
          in_question(mystery.night, verdict.accused),
          mystery.night,
          inquiry.clues(mystery.night),
        )
    }
  }

  // The timeline is true just when no two of its events are the wrong way round.
  claim if result is some(verdict) {
    verdict.has_true_timeline == agrees_with(inquiry.timeline, mystery.night.order)
  }

  // Two timelines that agree on every pair are equal, so `==` is test enough.
  proof same_order_is_same_timeline(inquiry.timeline, mystery.night.order)
  accused = try inquiry.accused
  night = mystery.night
  (named, found) = (in_question(night, accused), inquiry.clues(night))
  later = not_ruled_out(named, night, found)
  proof true_order_is_possible(mystery, found)
  proof settled_when_no_rival_is_left(mystery, named, found, later)
  Verdict {
    accused,
    is_right: accused == mystery.answer.person,
    rivals: later,
    has_true_timeline: inquiry.timeline == night.order,
  }
}

// The departures that could have come after this crossing.
fn not_ruled_out(named: Crossing, night: Night, found: [Clue]) -> List<Crossing> {
  claim if night.order.has(:crossing(named)) and is_possible(night.order, night, found) {
    are_the_rivals(result, named, night, found)
  }

  rivals(named, night.departures(), known_from_the_start(night.order) + found)
}

spec fn are_the_rivals(later: [Crossing], named: Crossing, night: Night, found: [Clue]) -> Bool {
  (every timeline: Timeline {
    every other in night.departures() {
      if is_possible(timeline, night, found)
          and timeline.is_before(:crossing(named), :crossing(other)) {
        later.has(other)
      }
    }
  })
    and every rival in later {
      night.departures().has(rival) and could_be_later(rival, named, night, found)
    }
}

spec fn could_be_later(rival: Crossing, named: Crossing, night: Night, found: [Clue]) -> Bool {
  any timeline: Timeline {
    is_possible(timeline, night, found) and timeline.is_before(:crossing(named), :crossing(rival))
  }
}

// The crossing on which this person left the greenhouse, or their first if they never did.
fn in_question(night: Night, person: Person) -> Crossing {
  claim result.person == person and night.order.has(:crossing(result))
  claim if night.departures().any(it => it.person == person) { night.departures().has(result) }

  night.departures().first_where(it => it.person == person)
    else night.crossings().first_where(it => it.person == person)
    else panic("everybody crossed")
}

spec fn is_last_leaver(mystery: Mystery, person: Person) -> Bool {
  night = mystery.night
  any last in night.departures() {
    last.person == person and every other in night.departures() {
      other == last or night.order.is_before(:crossing(other), :crossing(last))
    }
  }
}

// It's an order for this night's events, which fits the clues and has nobody back before going.
spec fn is_possible(timeline: Timeline, night: Night, clues: [Clue]) -> Bool {
  timeline.has_events_of(night.order)
    and goes_before_returning(timeline)
    and all_fit(clues, timeline)
}

spec fn is_settled(accused: Person, night: Night, clues: [Clue]) -> Bool {
  every timeline: Timeline {
    if is_possible(timeline, night, clues) {
      timeline.last_of(night.departures())?.person == accused
    }
  }
}

proof fn true_order_is_possible(mystery: Mystery, found: [Clue]) {
  require all_fit(found, mystery.night.order)
  claim is_possible(mystery.night.order, mystery.night, found)

  nobody_returns_first(mystery)
}

proof fn settled_when_no_rival_is_left(
  mystery: Mystery,
  named: Crossing,
  found: [Clue],
  later: [Crossing],
) {
  spec night = mystery.night

  require is_possible(night.order, night, found) and are_the_rivals(later, named, night, found)
  require if night.departures().any(it => it.person == named.person) {
    night.departures().has(named)
  }

  claim is_settled(named.person, night, found)
    == (named.person == mystery.answer.person and later.is_empty())
  claim if night.departures().has(named) and later.is_empty() { named == mystery.answer }

  prove every it in night.departures() { night.order.has(:crossing(it)) }
  prove night.departures().has(mystery.answer)
  prove if night.departures().has(named) and later.is_empty() {
    every timeline: Timeline {
      if is_possible(timeline, night, found) { timeline.last_of(night.departures()) == named }
    }
  }

  prove if is_settled(named.person, night, found) { named.person == mystery.answer.person }
  prove every timeline: Timeline {
    if is_possible(timeline, night, found) and is_settled(named.person, night, found) {
      timeline.last_of(night.departures()) == named
    }
  } by {
    prove every it in night.departures() { timeline.has(:crossing(it)) }
    if timeline.last_of(night.departures()) is some(last) {
      nobody_leaves_twice(mystery, last, named)
    }
  }

  prove if is_settled(named.person, night, found) {
    every rival in night.departures() { not could_be_later(rival, named, night, found) }
  }

  prove if later.first() is some(rival) { could_be_later(rival, named, night, found) }
}
