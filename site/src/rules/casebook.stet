// Everything that's saved in the browser.
import json { Json }
import ./dealer { CaseNumber, deal, last_case, ordinary }
import ./inquiry { Inquiry }
import ./verdict { Verdict, judge }

// Work that a damaged save has lost.
pub type Loss = numbered_case(CaseNumber) | unnumbered_case | every_case
Loss is Json

pub data Casebook {
  latest: CaseNumber = 1,
  inquiries: Map<CaseNumber, Inquiry> = Map(),

  // These are saved until the player dismisses them, so that a reload can't hide one.
  losses: List<Loss> = [],
}

Casebook is Json

pub fn Casebook.inquiry_into(self, number: CaseNumber) -> Inquiry {
  @inquiries.get(number) else Inquiry()
}

pub fn Casebook.verdict_on(self, number: CaseNumber) -> Verdict? {
  claim (result is none) == (@inquiry_into(number).accused is none)

  // Dealing takes a moment, so it's only done for a case that has a verdict.
  inquiry = @inquiry_into(number)
  if inquiry.is_open() { none } else { judge(deal(ordinary(number)), inquiry) }
}

// The first case after this one that's still open. The first case follows the last.
pub fn Casebook.next_after(self, number: CaseNumber) -> CaseNumber {
  var next = number % last_case + 1
  while next != number and not @inquiry_into(next).is_open() { next = next % last_case + 1 }
  next
}
