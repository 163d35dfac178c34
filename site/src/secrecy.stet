// An open case gives away nothing from under the leaves. Each function that app.stet lets read
// the night has a claim here, so if you list another there, add it here too.
import ./picture/footfalls { bare_footfalls }
import ./rules/cast { Crossing, all_crossings }
import ./rules/clues { Clue, clues_at, known_from_the_start }
import ./rules/inquiry { Inquiry }
import ./rules/mystery { Mystery }
import ./rules/night { Night }
import ./rules/promises { bends_once_or_twice, follows, is_unbroken, joins_two_buildings }
import ./rules/ticks { rows_in_place }
import ./rules/timeline { Event, Timeline }
import ./rules/trail { Step, Trail }
import ./rules/verdict { judge }
import ./rules/yard { Spot, all_spots, columns, rows }

part secrecy_lemmas

// On bare ground, the same crossings took the same steps. In a swept patch, they did so in the same
// order and on the same side of the shower. Everything else about the two nights may differ.
pub spec fn differ_only_under_leaves(one: Night, other: Night, inquiry: Inquiry) -> Bool {
  every spot: Spot {
    if inquiry.is_bare(spot) { are_alike_at(one, other, spot) }
  }
}

spec fn are_alike_at(one: Night, other: Night, spot: Spot) -> Bool {
  (every crossing: Crossing { one.step_of(crossing, spot) == other.step_of(crossing, spot) })
    and every a: Event {
      every b: Event {
        if has_touched(one, a, spot) and has_touched(one, b, spot) {
          one.order.is_before(a, b) == other.order.is_before(a, b)
        }
      }
    }
}

spec fn has_touched(night: Night, event: Event, spot: Spot) -> Bool {
  match event {
    :crossing(crossing) => night.has_trodden(crossing, spot)
    :shower => spot.is_patch()
  }
}

pub proof fn an_open_case_gives_nothing_away(
  one: Mystery,
  other: Mystery,
  inquiry: Inquiry,
  spot: Spot,
) {
  require inquiry.accused is none and differ_only_under_leaves(one.night, other.night, inquiry)

  claim one.routes() == other.routes()
  claim one.night.departures() == other.night.departures()
  claim inquiry.look_at(one.night, spot) == inquiry.look_at(other.night, spot)
  claim inquiry.clues(one.night) == inquiry.clues(other.night)
  claim judge(one, inquiry) is none and inquiry.solution(one) is none

  // These are painted in the true order, which shows only where two overlap (footfalls.tests and
  // leaves.tests).
  claim if bare_footfalls(one.night, inquiry) returns ones
      and bare_footfalls(other.night, inquiry) returns others {
    is_permutation(ones, others)
  }

  if inquiry.is_bare(spot) { same_prints(one.night, other.night, spot) }
  same_bare_prints(one.night, other.night, inquiry)
  same_clues(one.night, other.night, inquiry)
  same_routes(one, other)
  same_departures(one, other)
}

// However the rows are shuffled, the ticks are the same whatever is under the leaves.
pub proof fn ticks_give_nothing_away(
  one: Night,
  other: Night,
  inquiry: Inquiry,
  ours: [Clue],
  theirs: [Clue],
  shown: Timeline,
) {
  require differ_only_under_leaves(one, other, inquiry)
  require ours == known_from_the_start(inquiry.timeline) + inquiry.clues(one)
  require theirs == known_from_the_start(inquiry.timeline) + inquiry.clues(other)
  claim if rows_in_place(shown, ours) returns ticked { rows_in_place(shown, theirs) == ticked }

  same_clues(one, other, inquiry)
}
