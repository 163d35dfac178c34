// The nights that the tests share, which are small enough to work out by hand, and the means to
// make other trails and inquiries.
import ./cast { Crossing, Person, going, once, returning }
import ./inquiry { Inquiry }
import ./mystery { Mystery, certify }
import ./night { Night }
import ./timeline { Event, Timeline }
import ./trail { Step, Trail }
import ./yard { Building, Heading, Spot, walk_along }

// Every trail is straight. Earliest first, they are:
//
//   Tom Hay, the groom      Greenhouse to House  down column F
//   Lady Vane, the heiress  Stables to Kitchen   along row 5
//   The shower
//   Mrs. Pott, the cook     Greenhouse to House  down column B
//   Old Moss, the gardener  Kitchen to Stables   along row 2
//   Colonel Brandt          Greenhouse to House  down column D
//   Miss Lake, the painter  House to Greenhouse  up column H
pub fn sample_night() -> Night {
  order = Timeline.from_events([
    :crossing(once(:groom)), :crossing(once(:heiress)), :shower, :crossing(once(:cook)),
    :crossing(once(:gardener)), :crossing(once(:colonel)), :crossing(once(:painter)),
  ]) else panic("that has every event")

  trails: List<Trail> = [
    trail_from(:cook, 1, -1, :south),
    trail_from(:colonel, 3, -1, :south),
    trail_from(:groom, 5, -1, :south),
    trail_from(:painter, 7, 6, :north),
    trail_from(:gardener, -1, 1, :east),
    trail_from(:heiress, 8, 4, :west),
  ]

  Night { order, trails }
}

// The sample night's trails, in an order that they can prove: the groom, the heiress and the
// painter before the shower, and then the cook, the gardener and the colonel. So the colonel is
// the last to leave the greenhouse.
pub fn sample_mystery() -> Mystery {
  order = Timeline.from_events([
    :crossing(once(:groom)), :crossing(once(:heiress)), :crossing(once(:painter)), :shower,
    :crossing(once(:cook)), :crossing(once(:gardener)), :crossing(once(:colonel)),
  ]) else panic("that has every event")

  trails = sample_night().trails.map(bent_at_the_end)
  certify(Night { order, trails }) else panic("each trail crosses the next")
}

// A hard night, with its trails earliest first. The shower comes after the second. Pott, Vane going
// and Hay returning leave the greenhouse, in that order.
pub fn hard_night() -> Night {
  trails: List<Trail> = [
    walked(once(:cook), :greenhouse, :kitchen, "B B1 B2 B3 B4 A5 6"),
    walked(once(:gardener), :house, :greenhouse, "C B6 A5 A4 A3 A2 A1 A"),
    walked(going(:heiress), :greenhouse, :house, "D D1 D2 D3 D4 E5 F6 G"),
    walked(going(:groom), :house, :greenhouse, "D D6 E5 F4 F3 F2 F1 F"),
    walked(once(:painter), :kitchen, :stables, "4 A3 B3 C3 D3 E3 F3 G3 H3 4"),
    walked(returning(:groom), :greenhouse, :house, "C C1 C2 C3 C4 C5 B6 A"),
    walked(once(:colonel), :kitchen, :stables, "1 A2 B2 C2 D2 E2 F2 G2 H2 2"),
    walked(returning(:heiress), :house, :greenhouse, "H H6 H5 H4 H3 H2 H1 G"),
  ]

  var events = trails.map(trail => Event.crossing(trail.crossing))
  events.insert(2, :shower)
  Night { order: Timeline.from_events(events) else panic("that has every event"), trails }
}

pub fn hard_mystery() -> Mystery {
  certify(hard_night()) else panic("each trail crosses the next")
}

// A patch by its name, such as "C4".
pub fn at(label: Str) -> Spot {
  Spot { column: Int(label[0]) - Int('A'), row: Int(label[1]) - Int('1') }
}

// A trail from this spot to wherever it next meets the walk. It turns by these amounts on its first
// few patches, and otherwise goes straight on.
pub fn trail_from(
  person: Person,
  column: Int,
  row: Int,
  heading: Heading,
  turns: [Int] = [],
) -> Trail {
  var step = Step { spot: Spot { column, row }, heading }, steps: List<Step> = [step]
  loop {
    turn = turns.get(steps.size - 1) else 0
    step = Step { spot: step.spot.next(step.onward()), heading: step.onward(), turn }
    steps.push(step)
    if not step.spot.is_patch() { return Trail { crossing: once(person), steps } }
  }
}

// A case's trails have to bend. This takes a straight one over the same patches to the next door.
pub fn bent_at_the_end(trail: Trail) -> Trail {
  Step { spot, heading, .. } = trail.first_step()
  trail_from(
    trail.crossing.person,
    spot.column,
    spot.row,
    heading,
    turns: List.filled(trail.steps.size - 3, 0) + [-1],
  )
}

// A door is given by its column or its row.
fn door(building: Building, name: Str) -> Spot {
  walk_along(building)[if name[0].is_digit() { name[0] - '1' } else { name[0] - 'A' }]
}

// A trail from door to door, over the patches that are named in between, as in "B B1 B2 A3 4".
pub fn walked(crossing: Crossing, from: Building, to: Building, way: Str) -> Trail {
  names = way.words().list()
  spots =
    [door(from, names[0])] + names[1..names.size - 1].map(at) + [door(to, names[names.size - 1])]
  headings = List.filled_by(spots.size - 1, index => {
    Heading.all.first_where(it => spots[index].next(it) == spots[index + 1]) else panic("a gap")
  })

  steps = List.filled_by(spots.size, index => {
    (heading, onward) = (headings[max(index - 1, 0)], headings[min(index, headings.size - 1)])
    Step { spot: spots[index], heading, turn: (Int(onward) - Int(heading) + 4).floor_mod(8) - 4 }
  })

  Trail { crossing, steps }
}

// Each of these patches has to be one that can be swept.
pub fn swept_inquiry(patches: [Spot]) -> Inquiry {
  var inquiry = Inquiry()
  for patch in patches { expect inquiry.sweep(patch) }
  inquiry
}
