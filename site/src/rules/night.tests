import ./cast { Person, going, once, returning }
import ./samples { at, hard_night, sample_night }

fn stack(spot: Spot) -> List<(Person, Bool)> {
  sample_night().prints_at(spot).map(print => (print.crossing.person, print.has_raindrops))
}

test "later prints are on top, and only those from before the shower have raindrops" {
  expect stack(at("B2")) == [(:cook, false), (:gardener, false)]
  expect stack(at("D2")) == [(:gardener, false), (:colonel, false)]
  expect stack(at("B5")) == [(:heiress, true), (:cook, false)]
  expect stack(at("F5")) == [(:groom, true), (:heiress, true)]
  expect stack(at("A1")) == []
}

test "no rain reaches the covered walk" {
  expect stack(Spot { column: 5, row: -1 }) == [(:groom, false)]
}

test "someone who went into the greenhouse didn't leave it" {
  expect sample_night().departures() == [once(:cook), once(:colonel), once(:groom)]
}

test "leaving the greenhouse counts on either crossing, and coming back to it doesn't" {
  expect hard_night().departures() == [once(:cook), going(:heiress), returning(:groom)]
}

test "one person's print can lie under a trail going, and over it returning" {
  stacks = ["F3", "C3"].map(it => hard_night().prints_at(at(it)).map(print => print.crossing))
  expect stacks == [[going(:groom), once(:painter)], [once(:painter), returning(:groom)]]
}
