// Everything that's saved in the browser.
import json { Json }
import ./dealer { CaseId, deal, hard, last_case, ordinary, starting_timeline }
import ./inquiry { Inquiry }
import ./verdict { Verdict, judge }

// Work that a damaged save has lost.
pub type Loss = numbered_case(CaseId) | unnumbered_case | every_case
Loss is Json

pub data Casebook {
  latest: CaseId = ordinary(1),
  inquiries: Map<CaseId, Inquiry> = Map(),

  // These are saved until the player dismisses them, so that a reload can't hide one.
  losses: List<Loss> = [],
}

Casebook is Json

pub fn Casebook.inquiry_into(self, id: CaseId) -> Inquiry {
  @inquiries.get(id) else Inquiry(timeline: starting_timeline(id))
}

pub fn Casebook.verdict_on(self, id: CaseId) -> Verdict? {
  claim (result is none) == (@inquiry_into(id).accused is none)

  // Dealing takes a moment, so it's only done for a case that has a verdict.
  inquiry = @inquiry_into(id)
  if inquiry.is_open() { none } else { judge(deal(id), inquiry) }
}

// The first case after this one in its series that's still open. The first case follows the last.
pub fn Casebook.next_after(self, id: CaseId) -> CaseId {
  claim result.series == id.series

  var next = following(id)
  while next != id and not @inquiry_into(next).is_open() { next = following(next) }
  next
}

fn following(id: CaseId) -> CaseId { CaseId { ..id, number: id.number % last_case + 1 } }

pub fn Casebook.first_open_hard_case(self) -> CaseId { @next_after(hard(last_case)) }
