// Everything that's saved in the browser.
import json { Json }
import ./dealer { CaseNumber, last_case }
import ./inquiry { Inquiry }

pub data Casebook { latest: CaseNumber = 1, inquiries: Map<CaseNumber, Inquiry> = Map() }
Casebook is Json

pub fn Casebook.inquiry_into(self, number: CaseNumber) -> Inquiry {
  @inquiries.get(number) else Inquiry()
}

// The first case after this one that's still open. The first case follows the last.
pub fn Casebook.next_after(self, number: CaseNumber) -> CaseNumber {
  var next = number % last_case + 1
  while next != number and not @inquiry_into(next).is_open() { next = next % last_case + 1 }
  next
}
