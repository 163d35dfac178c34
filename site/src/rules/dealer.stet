// Invents nights until one makes a good case. It's `certify` that decides whether one is fair.
import random { Rng }
import ./cast { Crossing, Person, going, once, returning }
import ./clues { clues_at, clues_in, known_from_the_start }
import ./deduction { rivals }
import ./mystery { Mystery, certify }
import ./night { Night }
import ./pathfinder { Errand, find_trail }
import ./timeline { Event, Timeline }
import ./trail { Trail, wander }
import ./yard { Building, all_patches }

part hard_dealer

// A case's number stays short enough to read out to a friend.
pub const last_case = 999_999
pub type CaseNumber = Int where 1 <= it <= last_case

pub type Series = ordinary | hard

pub data CaseId { series: Series, number: CaseNumber }

pub fn ordinary(number: CaseNumber) -> CaseId { CaseId { series: :ordinary, number } }
pub fn hard(number: CaseNumber) -> CaseId { CaseId { series: :hard, number } }

// A save has 7 for case 7, as it always has, and -7 for hard case 7. So both series share one list,
// and are salvaged alike.
pub CaseId is StandIn {
  fn stand_in(self) -> Int {
    if @series == :hard { -@number } else { @number }
  }

  fn from_stand_in(take saved: Int) -> CaseId? {
    if -last_case <= saved < 0 { hard(-saved) } else { CaseNumber.of(saved).map(ordinary) }
  }
}

const tries_for_a_trail = 40
const orders_for_a_layout = 12

// A number always gives the same case. Saved games and shared links rely on that, so any change to
// the random draws, here, in hard_dealer.stet or in `wander`, would spoil them.
pub fn deal(id: CaseId) -> Mystery {
  // Stet promises the same results in every release only for draws such as `below` and `float`.
  claim never uses Rng.between
  claim never uses Rng.chance
  claim never uses Rng.choice

  match id.series {
    :ordinary => deal_ordinary(id.number)
    :hard => deal_hard(id.number)
  }
}

// This has the case's events, and tells no more than its doors do. It's quick, since it deals
// nothing.
pub fn starting_timeline(id: CaseId) -> Timeline {
  match id.series {
    :ordinary => Timeline()
    :hard => Timeline(returners: returners_in(id.number))
  }
}

fn deal_ordinary(number: CaseNumber) -> Mystery {
  var rng = random.new(number)
  loop {
    trails = lay_trails(edit rng) else continue
    for _ in 0..orders_for_a_layout {
      mystery = certify(Night { order: draw_order(edit rng), trails: copy trails }) else continue
      if is_worth_solving(mystery) { return mystery }
    }
  }
}

// Three or four people leave the greenhouse. Returns none if the courtyard gets too crowded.
fn lay_trails(edit rng: Rng) -> List<Trail>? {
  leaver_count = 3 + rng.below(2)
  var trails = List<Trail>()
  for index, person in rng.sample(Person.all, Person.all.size) {
    from = draw_start(index < leaver_count, edit rng)
    trails.push(try fit_trail(once(person), from, trails, edit rng))
  }

  trails
}

fn draw_start(is_leaver: Bool, edit rng: Rng) -> Building {
  if is_leaver { return :greenhouse }
  elsewhere = Building.all.filter(building => building != :greenhouse)
  elsewhere[rng.below(elsewhere.size)]
}

fn fit_trail(crossing: Crossing, from: Building, others: [Trail], edit rng: Rng) -> Trail? {
  for _ in 0..tries_for_a_trail {
    trail = wander(crossing, from, edit rng) else continue
    if trail.is_legible_among(others) { return trail }
  }

  none
}

// At least two people cross on each side of the shower.
fn draw_order(edit rng: Rng) -> Timeline {
  var events = rng.sample(Person.all, Person.all.size).map(person => Event.crossing(once(person)))
  events.insert(2 + rng.below(3), :shower)
  Timeline.from_events(events) else panic("each event was drawn once")
}

// A case is dull if the rain alone, or any one patch, gives its answer away.
fn is_worth_solving(mystery: Mystery) -> Bool {
  (night, answer, suspects) = (mystery.night, mystery.answer, mystery.night.departures())
  rain = clues_in(night, all_patches()).filter(clue => not clue.is_overlap())
  known = known_from_the_start(night.order)
  not rivals(answer, suspects, known + rain).is_empty()
    and all_patches()
      .all(patch => not rivals(answer, suspects, clues_at(night, patch) + copy known).is_empty())
}
