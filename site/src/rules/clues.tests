import ./cast { once }
import ./night { at, sample_night }

fn read(spot: Spot) -> List<(Event, Event)> {
  clues_at(sample_night(), spot).map(clue => (clue.earlier, clue.later))
}

test "a crossing gives its overlap, and each print's side of the shower" {
  expect read(at("B5")) == [
    (:crossing(once(:heiress)), :shower),
    (:crossing(once(:heiress)), :crossing(once(:cook))),
    (:shower, :crossing(once(:cook))),
  ]
}

test "bare mud and the covered walk give no clues" {
  expect read(at("A1")) == []
  expect read(Spot { column: 5, row: -1 }) == []
}
