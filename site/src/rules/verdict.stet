// How well a closed case was solved.
import ./cast { Person }
import ./clues { all_fit }
import ./deduction { rivals }
import ./inquiry { Inquiry }
import ./mystery { Mystery }
import ./timeline { Timeline }

pub data Verdict {
  accused: Person,
  is_right: Bool,

  // The others who left the greenhouse, and whom the detective's own clues didn't rule out.
  rivals: List<Person>,
  has_true_timeline: Bool,
}

pub fn Verdict.is_proved(self) -> Bool { @is_right and @rivals.is_empty() }

pub fn Verdict.stars(self) -> Int {
  [@is_right, @is_proved(), @has_true_timeline].count(is_earned => is_earned)
}

// Returns none until somebody has been named.
pub fn judge(mystery: Mystery, inquiry: Inquiry) -> Verdict? {
  claim result?.accused == inquiry.accused

  // A name is right just when that person left the greenhouse after everyone else who did.
  claim if result is some(verdict) { verdict.is_right == is_last_leaver(mystery, verdict.accused) }

  // A detective who has ruled out every other leaver is never told that they're wrong.
  claim if result is some(verdict) and mystery.night.leavers().has(verdict.accused) {
    verdict.is_right or not verdict.rivals.is_empty()
  }

  // A case counts as proved only if no order that fits the swept patches has a later leaver.
  claim if result is some(verdict) and verdict.is_proved() {
    every timeline: Timeline {
      if all_fit(inquiry.clues(mystery.night), timeline) {
        every other in mystery.night.leavers() {
          not timeline.is_before(:crossing(verdict.accused), :crossing(other))
        }
      }
    }
  }

  accused = try inquiry.accused
  night = mystery.night
  Verdict {
    accused,
    is_right: accused == mystery.answer,
    rivals: rivals(accused, night.leavers(), inquiry.clues(night)),
    has_true_timeline: inquiry.timeline == night.order,
  }
}

spec fn is_last_leaver(mystery: Mystery, person: Person) -> Bool {
  night = mystery.night
  night.leavers().has(person) and every other in night.leavers() {
    other == person or night.order.is_before(:crossing(other), :crossing(person))
  }
}
