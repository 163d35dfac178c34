import ./cast { Person, once }
import ./trail { straight }

pub fn at(label: Str) -> Spot {
  Spot { column: Int(label[0]) - Int('A'), row: Int(label[1]) - Int('1') }
}

// A night that's small enough to work out by hand. The cook, the colonel and the groom walk south
// from the greenhouse, down columns B, D and F. The painter walks north into it, up column H. The
// gardener walks east along row 2, and the heiress west along row 5.
pub fn sample_night() -> Night {
  order = Timeline.from_events([
    :crossing(once(:groom)), :crossing(once(:heiress)), :shower, :crossing(once(:cook)),
    :crossing(once(:gardener)), :crossing(once(:colonel)), :crossing(once(:painter)),
  ]) else panic("that has every event")

  trails: List<Trail> = [
    straight(:cook, 1, -1, :south),
    straight(:colonel, 3, -1, :south),
    straight(:groom, 5, -1, :south),
    straight(:painter, 7, 6, :north),
    straight(:gardener, -1, 1, :east),
    straight(:heiress, 8, 4, :west),
  ]

  Night { order, trails }
}

fn stack(spot: Spot) -> List<(Person, Bool)> {
  sample_night().prints_at(spot).map(print => (print.crossing.person, print.has_raindrops))
}

test "later prints are on top, and only those from before the shower have raindrops" {
  expect stack(at("B2")) == [(:cook, false), (:gardener, false)]
  expect stack(at("D2")) == [(:gardener, false), (:colonel, false)]
  expect stack(at("B5")) == [(:heiress, true), (:cook, false)]
  expect stack(at("F5")) == [(:groom, true), (:heiress, true)]
  expect stack(at("A1")) == []
}

test "no rain reaches the covered walk" {
  expect stack(Spot { column: 5, row: -1 }) == [(:groom, false)]
}

test "someone who went into the greenhouse didn't leave it" {
  expect sample_night().departures() == [once(:cook), once(:colonel), once(:groom)]
}
