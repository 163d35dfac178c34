import ./cast { going, once, returning }
import ./samples { at, sample_night }

fn read(spot: Spot) -> List<(Event, Event)> {
  clues_at(sample_night(), spot).map(clue => (clue.earlier, clue.later))
}

test "a crossing gives its overlap, and each print's side of the shower" {
  expect read(at("B5")) == [
    (:crossing(once(:heiress)), :shower),
    (:crossing(once(:heiress)), :crossing(once(:cook))),
    (:shower, :crossing(once(:cook))),
  ]
}

test "bare mud and the covered walk give no clues" {
  expect read(at("A1")) == []
  expect read(Spot { column: 5, row: -1 }) == []
}

test "nothing is known from the start but that each going comes before its returning" {
  expect known_from_the_start(Timeline()) == []
  expect known_from_the_start(Timeline(returners: [:groom, :cook]))
      .map(it => (it.earlier, it.later))
    == [
      (:crossing(going(:cook)), :crossing(returning(:cook))),
      (:crossing(going(:groom)), :crossing(returning(:groom))),
    ]
}
