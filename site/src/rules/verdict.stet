// How well a closed case was solved.
import ./cast { Crossing, Person }
import ./clues { Clue, all_fit }
import ./deduction { could_follow, rivals }
import ./inquiry { Inquiry }
import ./mystery { Mystery }
import ./night { Night }
import ./timeline { Timeline, agrees_with, same_order_is_same_timeline }

pub data Verdict {
  accused: Person,
  is_right: Bool,

  // The other crossings out of the greenhouse that the detective's own clues didn't rule out.
  rivals: List<Crossing>,
  has_true_timeline: Bool,
}

pub fn Verdict.is_proved(self) -> Bool { @is_right and @rivals.is_empty() }

pub fn Verdict.stars(self) -> Int {
  claim result == Int(@is_right) + Int(@is_proved()) + Int(@has_true_timeline)

  [@is_right, @is_proved(), @has_true_timeline].count(is_earned => is_earned)
}

// Returns none until somebody has been named.
pub fn judge(mystery: Mystery, inquiry: Inquiry) -> Verdict? {
  claim result?.accused == inquiry.accused

  // A name is right just when that person left the greenhouse after everyone else who did.
  claim if result is some(verdict) { verdict.is_right == is_last_leaver(mystery, verdict.accused) }

  // A detective who has ruled out every other leaver is never told that they're wrong.
  claim if result is some(verdict)
      and mystery.night.departures().any(it => it.person == verdict.accused) {
    verdict.is_right or not verdict.rivals.is_empty()
  }

  // A case counts as proved only if no order that fits the swept patches has a later leaver.
  claim if result is some(verdict) and verdict.is_proved() {
    every timeline: Timeline {
      if all_fit(inquiry.clues(mystery.night), timeline) {
        timeline.last_of(mystery.night.departures())?.person == verdict.accused
      }
    }
  }

  // It does count as proved whenever every order that fits them has the accused leaving last.
  claim if result is some(verdict)
      and is_settled(verdict.accused, mystery.night.departures(), inquiry.clues(mystery.night)) {
    verdict.is_proved()
  }

  // The report only says that someone wasn't ruled out if an order that fits has them later.
  claim if result is some(verdict) {
    every rival in verdict.rivals {
      mystery.night.departures().has(rival)
        and could_follow(
          rival,
          in_question(mystery.night, verdict.accused),
          inquiry.clues(mystery.night),
        )
    }
  }

  // The timeline is true just when no two of its events are the wrong way round.
  claim if result is some(verdict) {
    verdict.has_true_timeline == agrees_with(inquiry.timeline, mystery.night.order)
  }

  // Two timelines that agree on every pair are equal, so `==` is test enough.
  proof same_order_is_same_timeline(inquiry.timeline, mystery.night.order)
  accused = try inquiry.accused
  night = mystery.night
  (suspects, clues) = (night.departures(), inquiry.clues(night))
  named = in_question(night, accused)
  proof last_has_no_follower(named, suspects, clues)
  Verdict {
    accused,
    is_right: accused == mystery.answer.person,
    rivals: rivals(named, suspects, clues),
    has_true_timeline: inquiry.timeline == night.order,
  }
}

// The crossing on which this person left the greenhouse, or their first if they never did.
fn in_question(night: Night, person: Person) -> Crossing {
  night.departures().first_where(it => it.person == person)
    else night.crossings().first_where(it => it.person == person)
    else panic("everybody crossed")
}

spec fn is_last_leaver(mystery: Mystery, person: Person) -> Bool {
  night = mystery.night
  any last in night.departures() {
    last.person == person and every other in night.departures() {
      other == last or night.order.is_before(:crossing(other), :crossing(last))
    }
  }
}

spec fn is_settled(accused: Person, suspects: [Crossing], clues: [Clue]) -> Bool {
  every timeline: Timeline {
    if all_fit(clues, timeline) { timeline.last_of(suspects)?.person == accused }
  }
}

proof fn last_has_no_follower(accused: Crossing, suspects: [Crossing], clues: [Clue]) {
  claim if is_settled(accused.person, suspects, clues) {
    every suspect in suspects { not could_follow(suspect, accused, clues) }
  }
}
