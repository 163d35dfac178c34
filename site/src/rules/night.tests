import ./cast { Person, going, once, returning }
import ./timeline { Event }
import ./trail { straight }
import ./yard { Building, Heading, walk_along }

pub fn at(label: Str) -> Spot {
  Spot { column: Int(label[0]) - Int('A'), row: Int(label[1]) - Int('1') }
}

// A night that's small enough to work out by hand. The cook, the colonel and the groom walk south
// from the greenhouse, down columns B, D and F. The painter walks north into it, up column H. The
// gardener walks east along row 2, and the heiress west along row 5.
pub fn sample_night() -> Night {
  order = Timeline.from_events([
    :crossing(once(:groom)), :crossing(once(:heiress)), :shower, :crossing(once(:cook)),
    :crossing(once(:gardener)), :crossing(once(:colonel)), :crossing(once(:painter)),
  ]) else panic("that has every event")

  trails: List<Trail> = [
    straight(:cook, 1, -1, :south),
    straight(:colonel, 3, -1, :south),
    straight(:groom, 5, -1, :south),
    straight(:painter, 7, 6, :north),
    straight(:gardener, -1, 1, :east),
    straight(:heiress, 8, 4, :west),
  ]

  Night { order, trails }
}

// A door is given by its column or its row.
fn door(building: Building, name: Str) -> Spot {
  walk_along(building)[if name[0].is_digit() { name[0] - '1' } else { name[0] - 'A' }]
}

// A trail from door to door, over the patches that are named in between, as in "B B1 B2 A3 4".
pub fn walked(crossing: Crossing, from: Building, to: Building, way: Str) -> Trail {
  names = way.words().list()
  spots =
    [door(from, names[0])] + names[1..names.size - 1].map(at) + [door(to, names[names.size - 1])]
  headings = List.filled_by(spots.size - 1, index => {
    Heading.all.first_where(it => spots[index].next(it) == spots[index + 1]) else panic("a gap")
  })

  steps = List.filled_by(spots.size, index => {
    (heading, onward) = (headings[max(index - 1, 0)], headings[min(index, headings.size - 1)])
    Step { spot: spots[index], heading, turn: (Int(onward) - Int(heading) + 4).floor_mod(8) - 4 }
  })

  Trail { crossing, steps }
}

// A hard night, with its trails earliest first. The shower comes after the second.
pub fn hard_night() -> Night {
  trails: List<Trail> = [
    walked(once(:cook), :greenhouse, :kitchen, "B B1 B2 B3 B4 A5 6"),
    walked(once(:gardener), :house, :greenhouse, "C B6 A5 A4 A3 A2 A1 A"),
    walked(going(:heiress), :greenhouse, :house, "D D1 D2 D3 D4 E5 F6 G"),
    walked(going(:groom), :house, :greenhouse, "D D6 E5 F4 F3 F2 F1 F"),
    walked(once(:painter), :kitchen, :stables, "4 A3 B3 C3 D3 E3 F3 G3 H3 4"),
    walked(returning(:groom), :greenhouse, :house, "C C1 C2 C3 C4 C5 B6 A"),
    walked(once(:colonel), :kitchen, :stables, "1 A2 B2 C2 D2 E2 F2 G2 H2 2"),
    walked(returning(:heiress), :house, :greenhouse, "H H6 H5 H4 H3 H2 H1 G"),
  ]

  var events = trails.map(trail => Event.crossing(trail.crossing))
  events.insert(2, :shower)
  Night { order: Timeline.from_events(events) else panic("that has every event"), trails }
}

fn stack(spot: Spot) -> List<(Person, Bool)> {
  sample_night().prints_at(spot).map(print => (print.crossing.person, print.has_raindrops))
}

test "later prints are on top, and only those from before the shower have raindrops" {
  expect stack(at("B2")) == [(:cook, false), (:gardener, false)]
  expect stack(at("D2")) == [(:gardener, false), (:colonel, false)]
  expect stack(at("B5")) == [(:heiress, true), (:cook, false)]
  expect stack(at("F5")) == [(:groom, true), (:heiress, true)]
  expect stack(at("A1")) == []
}

test "no rain reaches the covered walk" {
  expect stack(Spot { column: 5, row: -1 }) == [(:groom, false)]
}

test "someone who went into the greenhouse didn't leave it" {
  expect sample_night().departures() == [once(:cook), once(:colonel), once(:groom)]
}

test "leaving the greenhouse counts on either crossing, and coming back to it doesn't" {
  expect hard_night().departures() == [once(:cook), going(:heiress), returning(:groom)]
}

test "one person's print can lie under a trail going, and over it returning" {
  stacks = ["F3", "C3"].map(it => hard_night().prints_at(at(it)).map(print => print.crossing))
  expect stacks == [[going(:groom), once(:painter)], [once(:painter), returning(:groom)]]
}
