// How well a closed case was solved.
import ./cast { Crossing, Person }
import ./clues { Clue, all_fit, goes_before_returning, known_from_the_start }
import ./deduction { rivals }
import ./inquiry { Inquiry }
import ./mystery { Mystery }
import ./night { Night }
import ./timeline { Timeline, agrees_with, same_order_is_same_timeline }

pub data Verdict {
  accused: Person,
  is_right: Bool,

  // The other crossings out of the greenhouse that the detective's own clues didn't rule out.
  rivals: List<Crossing>,
  has_true_timeline: Bool,
}

pub fn Verdict.is_proved(self) -> Bool { @is_right and @rivals.is_empty() }

pub fn Verdict.stars(self) -> Int {
  claim result == Int(@is_right) + Int(@is_proved()) + Int(@has_true_timeline)

  [@is_right, @is_proved(), @has_true_timeline].count(is_earned => is_earned)
}

// Returns none until somebody has been named.
pub fn judge(mystery: Mystery, inquiry: Inquiry) -> Verdict? {
  claim result?.accused == inquiry.accused

  // A name is right just when that person left the greenhouse after everyone else who did.
  claim if result is some(verdict) { verdict.is_right == is_last_leaver(mystery, verdict.accused) }

  // A detective who has ruled out every other leaver is never told that they're wrong.
  claim if result is some(verdict)
      and mystery.night.departures().any(it => it.person == verdict.accused) {
    verdict.is_right or not verdict.rivals.is_empty()
  }

  // A case counts as proved just when every order that's still possible has the accused leaving
  // last.
  claim if result is some(verdict) {
    verdict.is_proved() == is_settled(verdict.accused, mystery.night, inquiry.clues(mystery.night))
  }

  // The report only says that someone wasn't ruled out if a possible order has them later.
  claim if result is some(verdict) {
    every rival in verdict.rivals {
      mystery.night.departures().has(rival) and any timeline: Timeline {
        is_possible(timeline, mystery.night, inquiry.clues(mystery.night))
          and timeline.is_before(
            :crossing(in_question(mystery.night, verdict.accused)),
            :crossing(rival),
          )
      }
    }
  }

  // The timeline is true just when no two of its events are the wrong way round.
  claim if result is some(verdict) {
    verdict.has_true_timeline == agrees_with(inquiry.timeline, mystery.night.order)
  }

  // Two timelines that agree on every pair are equal, so `==` is test enough.
  proof same_order_is_same_timeline(inquiry.timeline, mystery.night.order)
  accused = try inquiry.accused
  night = mystery.night
  clues = known_from_the_start(night.order) + inquiry.clues(night)
  Verdict {
    accused,
    is_right: accused == mystery.answer.person,
    rivals: rivals(in_question(night, accused), night.departures(), clues),
    has_true_timeline: inquiry.timeline == night.order,
  }
}

// The crossing on which this person left the greenhouse, or their first if they never did.
fn in_question(night: Night, person: Person) -> Crossing {
  night.departures().first_where(it => it.person == person)
    else night.crossings().first_where(it => it.person == person)
    else panic("everybody crossed")
}

spec fn is_last_leaver(mystery: Mystery, person: Person) -> Bool {
  night = mystery.night
  any last in night.departures() {
    last.person == person and every other in night.departures() {
      other == last or night.order.is_before(:crossing(other), :crossing(last))
    }
  }
}

// It's an order for this night's events, which fits the clues and has nobody back before going.
spec fn is_possible(timeline: Timeline, night: Night, clues: [Clue]) -> Bool {
  timeline.has_events_of(night.order)
    and goes_before_returning(timeline)
    and all_fit(clues, timeline)
}

spec fn is_settled(accused: Person, night: Night, clues: [Clue]) -> Bool {
  every timeline: Timeline {
    if is_possible(timeline, night, clues) {
      timeline.last_of(night.departures())?.person == accused
    }
  }
}
