import random
import ./cast { Person, once }
import ./clues { clues_in }
import ./samples { at, sample_night }
import ./timeline { all_events }
import ./yard { all_patches }

// Finds every order that the clues allow, by trying each event in each place.
pub fn fitting_timelines(
  clues: [Clue],
  events: [Event] = all_events(),
  start: [Event] = [],
) -> List<Timeline> {
  if Timeline.from_events(start) is some(timeline) { return [timeline] }
  events
    .filter(next => not start.has(next))
    .filter(next => clues.all(clue => clue.later != next or start.has(clue.earlier)))
    .flat_map(next => fitting_timelines(clues, events: events, start: start + [next]))
}

fn colonels_rivals(labels: [Str]) -> List<Person> {
  night = sample_night()
  rivals(once(:colonel), night.departures(), clues_in(night, labels.map(at))).map(it => it.person)
}

expect fitting_timelines([]).size == 5040

test "with no clues, nobody is ruled out" { expect colonels_rivals([]) == [:cook, :groom] }

test "raindrops rule someone out only beside a smooth print of the accused" {
  expect colonels_rivals(["F1"]) == [:cook, :groom]
  expect colonels_rivals(["F1", "D1"]) == [:cook]
}

test "two people who never met are put in order by a third" {
  expect colonels_rivals(["B2"]) == [:cook, :groom]
  expect colonels_rivals(["B2", "D2"]) == [:groom]
}

test "the longest chain is followed, in whichever order it was found" {
  events = each(all_events(), all_events(returners: [:cook, :groom]))
  last = events.size - 1
  chain = List.filled_by(last, i => Clue {
    earlier: events[i],
    later: events[i + 1],
    source: :patch(at("A1")),
  })

  expect known_before(events[last], chain).size == last
  expect known_before(events[last], chain.reversed()).size == last
}

test "the rivals are just those whom some order puts later" (seed: u32, person: Person) {
  (accused, everyone) = (once(person), Person.all.map(once))
  var rng = random.new(seed)
  clues = clues_in(sample_night(), rng.sample(all_patches(), 12))
  timelines = fitting_timelines(clues)
  expect rivals(accused, everyone, clues) == everyone.filter(other => {
    timelines.any(timeline => timeline.is_before(:crossing(accused), :crossing(other)))
  })
}
