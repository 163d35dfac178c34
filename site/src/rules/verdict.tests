import ./dealer { CaseNumber, deal }
import ./mystery { sample_mystery }
import ./night { at }

fn verdict_after(labels: [Str], accused: Person) -> Verdict {
  var inquiry = Inquiry()
  for label in labels { expect inquiry.sweep(at(label)) }
  inquiry.accuse(accused)
  judge(sample_mystery(), inquiry) else panic("a name was given")
}

expect judge(sample_mystery(), Inquiry()) is none

test "the right name is only a guess until every other leaver is ruled out" {
  guess = verdict_after(["B2", "D2"], :colonel)
  expect guess.is_right and guess.rivals == [:groom] and guess.stars() == 1
  expect verdict_after(["B2", "D2", "F1"], :colonel).stars() == 2
}

test "a wrong name earns nothing" { expect verdict_after(["B2", "D2", "F1"], :cook).stars() == 0 }

test "four sweeps can earn all three stars in any case" (number: CaseNumber) {
  mystery = deal(number)
  var inquiry = Inquiry()
  for link in mystery.chain { _ = inquiry.sweep(link.patch) }
  inquiry.arrange(mystery.night.order)
  inquiry.accuse(mystery.answer)
  expect inquiry.swept.size == 4
  expect judge(mystery, inquiry)?.stars() == 3
}
