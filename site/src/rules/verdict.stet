// How well a closed case was solved.
import ./cast { Person }
import ./clues { Clue, all_fit }
import ./deduction { could_follow, rivals }
import ./inquiry { Inquiry }
import ./mystery { Mystery }
import ./timeline { Timeline, agrees_with, same_order_is_same_timeline }

pub data Verdict {
  accused: Person,
  is_right: Bool,

  // The others who left the greenhouse, and whom the detective's own clues didn't rule out.
  rivals: List<Person>,
  has_true_timeline: Bool,
}

pub fn Verdict.is_proved(self) -> Bool { @is_right and @rivals.is_empty() }

pub fn Verdict.stars(self) -> Int {
  claim result == Int(@is_right) + Int(@is_proved()) + Int(@has_true_timeline)

  [@is_right, @is_proved(), @has_true_timeline].count(is_earned => is_earned)
}

// Returns none until somebody has been named.
pub fn judge(mystery: Mystery, inquiry: Inquiry) -> Verdict? {
  claim result?.accused == inquiry.accused

  // A name is right just when that person left the greenhouse after everyone else who did.
  claim if result is some(verdict) { verdict.is_right == is_last_leaver(mystery, verdict.accused) }

  // A detective who has ruled out every other leaver is never told that they're wrong.
  claim if result is some(verdict) and mystery.night.leavers().has(verdict.accused) {
    verdict.is_right or not verdict.rivals.is_empty()
  }

  // A case counts as proved only if no order that fits the swept patches has a later leaver.
  claim if result is some(verdict) and verdict.is_proved() {
    every timeline: Timeline {
      if all_fit(inquiry.clues(mystery.night), timeline) {
        every other in mystery.night.leavers() {
          not timeline.is_before(:crossing(verdict.accused), :crossing(other))
        }
      }
    }
  }

  // It does count as proved whenever every order that fits them has the accused leaving last.
  claim if result is some(verdict)
      and is_settled(verdict.accused, mystery.night.leavers(), inquiry.clues(mystery.night)) {
    verdict.is_proved()
  }

  // The report only says that someone wasn't ruled out if an order that fits has them later.
  claim if result is some(verdict) {
    every rival in verdict.rivals {
      mystery.night.leavers().has(rival)
        and could_follow(rival, verdict.accused, inquiry.clues(mystery.night))
    }
  }

  // The timeline is true just when no two of its events are the wrong way round.
  claim if result is some(verdict) {
    verdict.has_true_timeline == agrees_with(inquiry.timeline, mystery.night.order)
  }

  // Two timelines that agree on every pair are equal, so `==` is test enough.
  proof same_order_is_same_timeline(inquiry.timeline, mystery.night.order)
  accused = try inquiry.accused
  night = mystery.night
  (suspects, clues) = (night.leavers(), inquiry.clues(night))
  prove if is_settled(accused, suspects, clues) { accused == mystery.answer }
  proof last_has_no_follower(accused, suspects, clues)
  Verdict {
    accused,
    is_right: accused == mystery.answer,
    rivals: rivals(accused, suspects, clues),
    has_true_timeline: inquiry.timeline == night.order,
  }
}

spec fn is_last_leaver(mystery: Mystery, person: Person) -> Bool {
  night = mystery.night
  night.leavers().has(person) and every other in night.leavers() {
    other == person or night.order.is_before(:crossing(other), :crossing(person))
  }
}

spec fn is_settled(accused: Person, suspects: [Person], clues: [Clue]) -> Bool {
  every timeline: Timeline {
    if all_fit(clues, timeline) { timeline.last_of(suspects) == accused }
  }
}

proof fn last_has_no_follower(accused: Person, suspects: [Person], clues: [Clue]) {
  claim if is_settled(accused, suspects, clues) {
    every suspect in suspects { not could_follow(suspect, accused, clues) }
  }
}
