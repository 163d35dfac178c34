import ./rules/dealer { CaseNumber, deal }
import ./rules/mystery { certify }
import ./rules/timeline { Timeline }

// This also shows that the proof is about something: such pairs of cases do exist.
test "a case looks just like one in the opposite order, until a print is swept" (
  number: CaseNumber,
) {
  one = deal(number)
  order = Timeline.from_events(one.night.order.events.reversed()) else panic("it has every event")
  other = certify(Night { ..one.night, order }) else panic("the same trails still cross")
  expect one.answer != other.answer

  var inquiry = Inquiry()
  expect painted(one, inquiry) == painted(other, inquiry)
  expect inquiry.sweep(one.key_patches()[0])
  expect painted(one, inquiry) != painted(other, inquiry)
}

fn painted(mystery: Mystery, inquiry: Inquiry) -> List<footfalls.Footfall> {
  bare_footfalls(mystery.night, inquiry).sorted_by(it => Int(it.crossing.person))
}
