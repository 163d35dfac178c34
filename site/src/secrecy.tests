import ./rules/dealer { CaseNumber, deal, ordinary }
import ./rules/mystery { certify }
import ./rules/samples { at, hard_mystery, swept_inquiry }
import ./rules/timeline { Timeline }

// This also shows that the proof is about something: such pairs of cases do exist.
test "a case looks just like one in the opposite order, until a print is swept" (
  number: CaseNumber,
) {
  one = deal(ordinary(number))
  order = Timeline.from_events(one.night.order.events.reversed()) else panic("it has every event")
  other = certify(Night { ..one.night, order }) else panic("the same trails still cross")
  expect one.answer != other.answer

  var inquiry = Inquiry()
  expect painted(one, inquiry) == painted(other, inquiry)
  expect inquiry.sweep(one.key_patches()[0])
  expect painted(one, inquiry) != painted(other, inquiry)
}

test "a hard case looks just like one in another order, until the patch that tells is swept" {
  one = hard_mystery()

  // Pott and Moss change places, and only A5 has the prints of both.
  var events = copy one.night.order.events
  events.swap(0, 1)
  order = Timeline.from_events(events) else panic("it has every event")
  other = certify(Night { ..one.night, order }) else panic("the same trails still cross")

  var inquiry = swept_inquiry(["B4", "A4", "B6", "E5", "C3"].map(at))
  expect painted(one, inquiry) == painted(other, inquiry)
  expect inquiry.clues(one.night) == inquiry.clues(other.night)
  expect inquiry.sweep(at("A5"))
  expect inquiry.clues(one.night) != inquiry.clues(other.night)
}

fn painted(mystery: Mystery, inquiry: Inquiry) -> List<footfalls.Footfall> {
  bare_footfalls(mystery.night, inquiry).sorted_by(it => Int(it.crossing.person))
}
