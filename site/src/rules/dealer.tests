import codec
import sha256
import ./deduction { fitting_timelines }

test "the patches of a dealt case's chain allow only the true order" (number: CaseNumber) {
  mystery = deal(number)
  seen = clues_in(mystery.night, mystery.chain.filter_map(link => link.patch))
  expect fitting_timelines(seen) == [mystery.night.order]
}

test "in the first cases, everyone crosses once, and no patch has three prints" {
  night = deal(each(1..=40)).night
  expect Person.all.all(person => night.trails.count(trail => trail.crossing == once(person)) == 1)
  expect 3 <= night.departures().size <= 4
  expect all_patches().all(patch => night.prints_at(patch).size <= 2)
}

test "at least two people cross on each side of the shower" (number: CaseNumber) {
  expect 2 <= deal(number).night.order.position(:shower) <= 4
}

test "the last two to leave the greenhouse are on the same side of the shower" {
  night = deal(each(1..=40)).night
  times = night.departures().map(it => night.order.position(:crossing(it))).sorted().reversed()
  expect not (times[1] < night.order.position(:shower) < times[0])
}

// A line for each event, earliest first. A trail's patches and its end headings fix the rest of it.
fn story(night: Night) -> List<Text> {
  night.order.events.map(event => {
    :crossing(crossing) = event else return "shower"
    trail = night.trail_of(crossing)
    patches = trail.steps[1..trail.steps.size - 1].map(step => step.spot.label()).join(" ")
    "{crossing.person.name}: {trail.first_step().heading.name} {patches} {trail.last_step().heading.name}"
  })
}

fn fingerprint(first: CaseNumber, stride: Int) -> Text {
  stories = List.filled_by(100, index => story(deal(first + index * stride).night).join("\n"))
  codec.hex(sha256.sha256(stories.join("\n\n"))[..8])
}

// Saved games and shared links rely on these nights. If one changes, mend the dealer and not the
// test. Each row is a hundred cases, and slow/every_case.stet does the same for all of them.
test fingerprint {
  1, 1       => "8f1784363937580f"
  101, 1     => "d4e4a92a57e05a52"
  201, 1     => "2932a78fb2aa7e00"
  301, 9973  => "9c93c2295fbb75b1"
  999_900, 1 => "9c90034ca454f934"
}

test "case 1 is the night that it has always been" {
  mystery = deal(1)
  expect mystery.answer == once(:heiress)
  expect mystery.key_patches().map(patch => patch.label()) == ["D4", "B1", "E1", "F6"]
  expect story(mystery.night) == [
    "colonel: northeast B6 C5 D4 E3 F2 F1 north",
    "groom: south B1 B2 C3 D4 E5 E6 south",
    "painter: southwest G1 F1 E1 D1 C1 B1 A2 southwest",
    "heiress: south E1 D2 C3 B4 A4 west",
    "shower",
    "gardener: southwest H2 G3 F4 F5 F6 southeast",
    "cook: northeast D6 E6 F6 G6 H6 east",
  ]
}
