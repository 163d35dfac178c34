import random
import ./cast { going, once }
import ./dealer { CaseId, CaseNumber, deal, hard, ordinary }
import ./deduction { fitting_timelines }
import ./samples { at, hard_mystery, sample_mystery, swept_inquiry }
import ./timeline { Event }
import ./yard { Spot, all_patches }

// These settle the hard sample.
const six_patches: [Str] = ["A5", "E5", "F3", "C3", "C2", "H2"]

// Unless it's arranged in the true order, the timeline is left as it starts.
fn verdict_after(
  mystery: Mystery,
  labels: [Str],
  accused: Person,
  is_arranged: Bool = false,
) -> Verdict {
  returners = mystery.night.crossings().filter(it => it.leg == :going).map(it => it.person)
  var inquiry = swept_inquiry(labels.map(at))
  inquiry.arrange(if is_arranged { mystery.night.order } else { Timeline(returners: returners) })
  inquiry.accuse(accused)
  judge(mystery, inquiry) else panic("a name was given")
}

// Every pair of events that these patches put in order, found without the game's own clues.
fn pairs_shown(night: Night, patches: [Spot]) -> List<Clue> {
  var pairs = List<Clue>()
  for patch in patches {
    through = night.trails.filter(trail => trail.steps.any(step => step.spot == patch))
    marks = through.map(trail => Event.crossing(trail.crossing)) + [Event.shower]
    events = night.order.events.filter(event => marks.has(event))
    for index, later in events {
      for earlier in events[..index] { pairs.push(Clue { earlier, later, source: :patch(patch) }) }
    }
  }

  pairs
}

expect judge(sample_mystery(), Inquiry()) is none

test "the right name is only a guess until every other leaver is ruled out" {
  guess = verdict_after(sample_mystery(), ["B2", "D2"], :colonel)
  expect guess.is_right and guess.rivals == [once(:groom)] and guess.stars() == 1
  expect verdict_after(sample_mystery(), ["B2", "D2", "F1"], :colonel).stars() == 2
}

test "a wrong name earns nothing" {
  expect verdict_after(sample_mystery(), ["B2", "D2", "F1"], :cook).stars() == 0
}

test "four sweeps can earn all three stars in any case, or six in a hard one" (id: CaseId) {
  mystery = deal(id)
  var inquiry = Inquiry()
  for patch in mystery.chain.filter_map(link => link.patch()) { _ = inquiry.sweep(patch) }
  inquiry.arrange(mystery.night.order)
  inquiry.accuse(mystery.answer.person)
  expect inquiry.swept.size == if id.series == :hard { 6 } else { 4 }
  expect judge(mystery, inquiry)?.stars() == 3
}

test "a dealt case's stars agree with a search of every order" (number: CaseNumber, seed: u32) {
  mystery = deal(ordinary(number))
  (night, leavers) = (mystery.night, mystery.night.departures())
  var rng = random.new(seed)
  trodden = all_patches().filter(patch => not night.prints_at(patch).is_empty())
  open = swept_inquiry(rng.sample(trodden, rng.between(0, 12)))
  possible =
    fitting_timelines(pairs_shown(night, open.swept)).map(it => it.last_of(leavers)?.person)
  for accused in Person.all {
    var closed = copy open
    closed.accuse(accused)
    expect judge(mystery, closed)?.stars()
      == Int(night.order.last_of(leavers)?.person == accused)
        + Int(possible.all(last => last == accused))
  }
}

test "of all 5040 timelines only the true one earns a star, even beside a wrong name" {
  mystery = sample_mystery()
  starred = fitting_timelines([]).filter(timeline => {
    var inquiry = Inquiry()
    inquiry.arrange(timeline)
    inquiry.accuse(:cook)
    judge(mystery, inquiry)?.stars() != 0
  })

  expect starred == [mystery.night.order]
}

test "six patches allow only a hard night's true order, and earn three stars" {
  night = hard_mystery().night
  seen = pairs_shown(night, six_patches.map(at))
  expect fitting_timelines(seen, events: night.order.events) == [night.order]
  expect verdict_after(hard_mystery(), six_patches, :groom, is_arranged: true).stars() == 3
}

test "whoever crossed last of all, but into the greenhouse, is the wrong name" {
  verdict = verdict_after(hard_mystery(), six_patches, :heiress, is_arranged: true)
  expect not verdict.is_right and verdict.has_true_timeline and verdict.stars() == 1
}

test "that going comes before returning counts toward proving a name" {
  verdict = verdict_after(hard_mystery(), ["B1", "E5"], :groom)
  expect verdict.is_proved() and verdict.stars() == 2
}

test "two who both left after the shower aren't put in order by it" {
  verdict = verdict_after(hard_mystery(), ["B1", "C1"], :groom)
  expect verdict.is_right and verdict.rivals == [going(:heiress)] and verdict.stars() == 1
}

// With fewer than three patches, there would be too many orders to search.
test "a hard case's stars agree with a search of every order" (number: CaseNumber, seed: u32) {
  mystery = deal(hard(number))
  night = mystery.night
  var rng = random.new(seed)
  trodden = all_patches().filter(patch => not night.prints_at(patch).is_empty())
  open = swept_inquiry(rng.sample(trodden, rng.between(3, 12)))
  returns = night.crossings().filter(it => it.leg == :returning).map(it => Clue {
    earlier: :crossing(going(it.person)),
    later: :crossing(it),
    source: :round_trip(it.person),
  })

  leavings = night.trails.filter(it => it.steps[0].spot.row == -1).map(it => it.crossing)
  possible = fitting_timelines(pairs_shown(night, open.swept) + returns, events: night.order.events)
    .map(it => it.last_of(leavings)?.person)
  for accused in Person.all {
    var closed = copy open
    closed.accuse(accused)
    expect judge(mystery, closed)?.stars()
      == Int(night.order.last_of(leavings)?.person == accused)
        + Int(possible.all(it => it == accused))
  }
}
