// Invents nights until one makes a good case. It's `certify` that decides whether one is fair.
import random { Rng }
import ./cast { Crossing, Person, going, once, returning }
import ./clues { clues_at, clues_in, known_from_the_start }
import ./deduction { rivals }
import ./mystery { Mystery, certify }
import ./night { Night }
import ./pathfinder { Errand, find_trail, wander }
import ./timeline { Event, Timeline }
import ./trail { Trail }
import ./yard { Building, all_patches }

part ordinary_dealer
part hard_dealer

// A case's number stays short enough to read out to a friend.
pub const last_case = 999_999
pub type CaseNumber = Int where 1 <= it <= last_case

pub type Series = ordinary | hard

pub data CaseId { series: Series, number: CaseNumber }

pub fn ordinary(number: CaseNumber) -> CaseId { CaseId { series: :ordinary, number } }
pub fn hard(number: CaseNumber) -> CaseId { CaseId { series: :hard, number } }

// A save has 7 for case 7, as it always has, and -7 for hard case 7. So both series share one list,
// and are salvaged alike.
pub CaseId is StandIn {
  fn stand_in(self) -> Int {
    if @series == :hard { -@number } else { @number }
  }

  fn from_stand_in(take saved: Int) -> CaseId? {
    if -last_case <= saved < 0 { hard(-saved) } else { CaseNumber.of(saved).map(ordinary) }
  }
}

const orders_for_a_layout = 12

// A number always gives the same case. Saved games and shared links rely on that, so any change to
// the random draws, here, in this module's parts or in pathfinder.stet, would spoil them.
//
// That's also why the two series must differ wherever they do below. The ordinary cases came first,
// and their ways of finding trails and an order are too slow for eight crossings.
pub fn deal(id: CaseId) -> Mystery {
  // Stet promises the same results in every release only for draws such as `below` and `float`.
  claim never uses Rng.between
  claim never uses Rng.chance
  claim never uses Rng.choice

  returners = returners_in(id)
  var rng = match id.series {
    :ordinary => random.new(id.number)
    :hard => random.stream(id.number, 2)
  }

  loop {
    trails = lay_trails(id.series, returners, edit rng) else continue
    for _ in 0..orders_for_a_layout {
      order = match id.series {
        :ordinary => shuffle_order(edit rng)
        :hard => thread_order(trails, edit rng) else continue
      }

      mystery = certify(Night { order, trails: copy trails }) else continue
      if is_worth_solving(mystery) { return mystery }
    }
  }
}

// This has the case's events, and tells no more than its doors do. It's quick, since it deals
// nothing.
pub fn starting_timeline(id: CaseId) -> Timeline { Timeline(returners: returners_in(id)) }

// Those who cross twice. They have draws of their own, so that they're known without a deal.
fn returners_in(id: CaseId) -> List<Person> {
  if id.series == :ordinary { return [] }
  var rng = random.stream(id.number, 1)
  rng.sample(Person.all, 2)
}

// Three or four people leave the greenhouse, and in a hard case at least one of them crosses twice.
// Returns none if the courtyard gets too crowded.
fn lay_trails(series: Series, returners: [Person], edit rng: Rng) -> List<Trail>? {
  var trails = List<Trail>()
  for person in returners { trails += try fit_round_trip(person, trails, edit rng) }

  have_left = trails.count(trail => trail.origin() == :greenhouse)
  if series == :hard and have_left == 0 { return none }
  leaver_count = 3 + rng.below(2)
  others = Person.all.filter(person => not returners.has(person))
  for index, person in rng.sample(others, others.size) {
    from = draw_start(have_left + index < leaver_count, edit rng)
    trail = match series {
      :ordinary => fit_wandering_trail(once(person), from, trails, edit rng)
      :hard => find_trail(Errand { crossing: once(person), from }, trails, edit rng)
    }

    trails.push(try trail)
  }

  trails
}

fn draw_start(is_leaver: Bool, edit rng: Rng) -> Building {
  if is_leaver { return :greenhouse }
  elsewhere = Building.all.filter(building => building != :greenhouse)
  elsewhere[rng.below(elsewhere.size)]
}

// At least two crossings come on each side of the shower.
fn draw_count_before_shower(crossing_count: Int, edit rng: Rng) -> Int {
  2 + rng.below(crossing_count - 3)
}

// A case is dull if the rain alone, or any one patch, gives its answer away.
fn is_worth_solving(mystery: Mystery) -> Bool {
  (night, answer, suspects) = (mystery.night, mystery.answer, mystery.night.departures())
  rain = clues_in(night, all_patches()).filter(clue => not clue.is_overlap())
  known = known_from_the_start(night.order)
  not rivals(answer, suspects, known + rain).is_empty()
    and all_patches()
      .all(patch => not rivals(answer, suspects, clues_at(night, patch) + copy known).is_empty())
}
