import random
import ./cast { once }
import ./dealer { CaseNumber, deal }
import ./deduction { fitting_timelines }
import ./mystery { sample_mystery }
import ./night { Night, at }
import ./timeline { Event }
import ./yard { Spot, all_patches }

fn verdict_after(labels: [Str], accused: Person) -> Verdict {
  var inquiry = Inquiry()
  for label in labels { expect inquiry.sweep(at(label)) }
  inquiry.accuse(accused)
  judge(sample_mystery(), inquiry) else panic("a name was given")
}

expect judge(sample_mystery(), Inquiry()) is none

test "the right name is only a guess until every other leaver is ruled out" {
  guess = verdict_after(["B2", "D2"], :colonel)
  expect guess.is_right and guess.rivals == [once(:groom)] and guess.stars() == 1
  expect verdict_after(["B2", "D2", "F1"], :colonel).stars() == 2
}

test "a wrong name earns nothing" { expect verdict_after(["B2", "D2", "F1"], :cook).stars() == 0 }

test "four sweeps can earn all three stars in any case" (number: CaseNumber) {
  mystery = deal(number)
  var inquiry = Inquiry()
  for link in mystery.chain { _ = inquiry.sweep(link.patch) }
  inquiry.arrange(mystery.night.order)
  inquiry.accuse(mystery.answer.person)
  expect inquiry.swept.size == 4
  expect judge(mystery, inquiry)?.stars() == 3
}

// Every pair of events that these patches put in order, found without the game's own clues.
fn pairs_shown(night: Night, patches: [Spot]) -> List<Clue> {
  var pairs = List<Clue>()
  for patch in patches {
    through = night.trails.filter(trail => trail.steps.any(step => step.spot == patch))
    marks = through.map(trail => Event.crossing(trail.crossing)) + [Event.shower]
    events = night.order.events.filter(event => marks.has(event))
    for index, later in events {
      for earlier in events[..index] { pairs.push(Clue { earlier, later, patch }) }
    }
  }

  pairs
}

test "a dealt case's stars agree with a search of every order" (number: CaseNumber, seed: u32) {
  mystery = deal(number)
  (night, leavers) = (mystery.night, mystery.night.departures())
  var rng = random.new(seed), open = Inquiry()
  trodden = all_patches().filter(patch => not night.prints_at(patch).is_empty())
  for patch in rng.sample(trodden, rng.between(0, 12)) { expect open.sweep(patch) }
  possible =
    fitting_timelines(pairs_shown(night, open.swept)).map(it => it.last_of(leavers)?.person)
  for accused in Person.all {
    var closed = copy open
    closed.accuse(accused)
    expect judge(mystery, closed)?.stars()
      == Int(night.order.last_of(leavers)?.person == accused)
        + Int(possible.all(last => last == accused))
  }
}

test "of all 5040 timelines only the true one earns a star, even beside a wrong name" {
  mystery = sample_mystery()
  starred = fitting_timelines([]).filter(timeline => {
    var inquiry = Inquiry()
    inquiry.arrange(timeline)
    inquiry.accuse(:cook)
    judge(mystery, inquiry)?.stars() != 0
  })

  expect starred == [mystery.night.order]
}
