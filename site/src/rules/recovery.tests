import ./cast { Person }
import ./dealer { hard, ordinary }
import ./timeline { Timeline }
import ./yard { all_patches }

type Deed = sweep(u8) | move(u8) | name(Person)

const cases: [CaseId] = [ordinary(1), ordinary(7), hard(7)]

// Each deed comes with a number that picks its case.
fn played(take book: Casebook, deeds: [(u8, Deed)]) -> Casebook {
  for (pick, deed) in deeds {
    id = cases[Int(pick) % cases.size]
    var inquiry = book.inquiry_into(id)
    match deed {
      :sweep(patch) => _ = inquiry.sweep(all_patches()[Int(patch) % all_patches().size])
      :move(row) => {
        var events = copy inquiry.timeline.events
        events.swap(0, Int(row) % events.size)
        inquiry.arrange(Timeline.from_events(events) else panic("it has every event"))
      }
      :name(person) => inquiry.accuse(person)
    }

    book.inquiries[id] = inquiry
  }

  book
}

fn recovered(spare: Casebook, opened: Casebook, take now: Casebook) -> Casebook {
  recover(edit now, spare, opened)
  now
}

test "whatever a kill took from the save comes back just as it was" (
  on_disk: List<(u8, Deed)>,
  taken: List<(u8, Deed)>,
) {
  opened = played(Casebook {}, on_disk)
  spare = Casebook { ..played(opened, taken), latest: hard(7) }
  expect recovered(spare, opened, opened) == spare
}

test "what's done before the spare has been read is added to it" {
  opened = played(Casebook {}, [(0, :sweep(1))])
  spare = played(opened, [(0, :sweep(2)), (0, :move(1)), (1, :name(:cook))])
  now = played(opened, [(0, :sweep(3)), (0, :move(2)), (1, :sweep(4)), (2, :sweep(5))])
  expect recovered(spare, opened, now) == played(opened, [
    (0, :sweep(2)), (0, :sweep(3)), (0, :move(2)), (1, :name(:cook)), (2, :sweep(5)),
  ])
}

test "a kill doesn't buy a thirteenth sweep" {
  spare = played(Casebook {}, List.filled_by(12, patch => (u8(0), Deed.sweep(u8(patch)))))
  expect recovered(spare, Casebook {}, played(Casebook {}, [(0, :sweep(40))])) == spare
}

test "a report of lost work comes back too, and isn't doubled" {
  opened = Casebook { losses: [:numbered_case(hard(7))] }
  spare = Casebook { losses: [:numbered_case(hard(7)), :unnumbered_case] }
  expect recovered(spare, opened, opened) == spare
}
