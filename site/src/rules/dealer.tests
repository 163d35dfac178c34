import codec
import sha256
import ./deduction { fitting_timelines }

test "the patches of a dealt case's chain allow only the true order" (id: CaseId) {
  mystery = deal(id)
  seen = clues_in(mystery.night, mystery.chain.filter_map(link => link.patch()))
  expect fitting_timelines(seen, events: starting_timeline(id).events) == [mystery.night.order]
}

test "in the first cases, everyone crosses once, and no patch has three prints" {
  night = deal(ordinary(each(1..=40))).night
  expect Person.all.all(person => night.trails.count(trail => trail.crossing == once(person)) == 1)
  expect 3 <= night.departures().size <= 4
  expect all_patches().all(patch => night.prints_at(patch).size <= 2)
}

test "at least two people cross on each side of the shower" (id: CaseId) {
  last = match id.series {
    :ordinary => 4
    :hard => 6
  }

  expect 2 <= deal(id).night.order.position(:shower) <= last
}

test "the last two to leave the greenhouse are on the same side of the shower" {
  night = deal(CaseId { series: each(Series.all), number: each(1..=40) }).night
  times = night.departures().map(it => night.order.position(:crossing(it))).sorted().reversed()
  expect not (times[1] < night.order.position(:shower) < times[0])
}

// A line for each event, earliest first. A trail's patches and its end headings fix the rest of it.
fn story(night: Night) -> List<Text> {
  night.order.events.map(event => {
    :crossing(crossing) = event else return "shower"
    trail = night.trail_of(crossing)
    patches = trail.steps[1..trail.steps.size - 1].map(step => step.spot.label()).join(" ")
    name = if crossing.leg == :only {
      "{crossing.person.name}"
    } else {
      "{crossing.person.name} {crossing.leg.name}"
    }

    "{name}: {trail.first_step().heading.name} {patches} {trail.last_step().heading.name}"
  })
}

fn fingerprint(series: Series, first: CaseNumber, stride: Int) -> Text {
  stories = List.filled_by(
    100,
    index => story(deal(CaseId { series, number: first + index * stride }).night).join("\n"),
  )
  codec.hex(sha256.sha256(stories.join("\n\n"))[..8])
}

// Saved games and shared links rely on these nights. If one changes, mend the dealer and not the
// test. Each row is a hundred cases, and slow/every_case.stet does the same for all of them.
test fingerprint {
  :ordinary, 1, 1       => "8f1784363937580f"
  :ordinary, 101, 1     => "d4e4a92a57e05a52"
  :ordinary, 201, 1     => "2932a78fb2aa7e00"
  :ordinary, 301, 9973  => "9c93c2295fbb75b1"
  :ordinary, 999_900, 1 => "9c90034ca454f934"
  :hard, 1, 1           => "ce680516cbca7b00"
  :hard, 101, 9973      => "481ce700abca9064"
  :hard, 999_900, 1     => "b63178f18cf09c8d"
}

test "case 1 is the night that it has always been" {
  mystery = deal(ordinary(1))
  expect mystery.answer == once(:heiress)
  expect mystery.key_patches().map(patch => patch.label()) == ["D4", "B1", "E1", "F6"]
  expect story(mystery.night) == [
    "colonel: northeast B6 C5 D4 E3 F2 F1 north",
    "groom: south B1 B2 C3 D4 E5 E6 south",
    "painter: southwest G1 F1 E1 D1 C1 B1 A2 southwest",
    "heiress: south E1 D2 C3 B4 A4 west",
    "shower",
    "gardener: southwest H2 G3 F4 F5 F6 southeast",
    "cook: northeast D6 E6 F6 G6 H6 east",
  ]
}

test "in a hard case two cross twice, and three or four leave the greenhouse" (number: CaseNumber) {
  night = deal(hard(number)).night
  expect night.trails.size == 8 and night.order.has_events_of(starting_timeline(hard(number)))
  leavers = night.departures()
  expect 3 <= leavers.size <= 4 and Set.of(leavers.map(it => it.person)).size == leavers.size
  expect leavers.any(it => it.leg != :only)
  expect night.trails.all(trail => trail.steps.size - 2 >= 5)
}

table ways_out(home: Building) -> [Str; 3] {
  :greenhouse => ["south", "southeast", "southwest"]
  :house      => ["north", "northeast", "northwest"]
  :kitchen    => ["east", "northeast", "southeast"]
  :stables    => ["west", "northwest", "southwest"]
}

test "each step going heads away from home, and each step returning toward it" (
  number: CaseNumber,
) {
  night = deal(hard(number)).night
  for person in returners_in(hard(number)) {
    (out, back) = (night.trail_of(going(person)), night.trail_of(returning(person)))
    ways = ways_out(out.origin() else panic("it starts at a door"))
    expect out.steps.all(step => ways.has(step.heading.name))
    expect back.steps.all(step => ways.has(step.heading.turned(4).name))
    expect (back.origin(), back.destination()) == (out.destination(), out.origin())
  }
}

test "hard cases vary in who crosses twice, where they start, and which crossing is the answer" {
  cases = List.filled_by(100, index => deal(hard(index + 1)))
  trips = cases.map(it => it.night.trails.filter(trail => trail.crossing.leg == :going))
  expect Set.of(trips.map(pair => pair.map(it => Int(it.crossing.person)).sorted())).size == 15
  expect Set.of(trips.flat_map(pair => pair.map(it => it.origin()))).size == 4
  expect Set.of(cases.map(it => it.answer.leg)).size == 3
}
