// The detective's work on one case. It holds no evidence, so nothing done here can disturb any.
import json { Json }
import ./cast { Crossing, Person }
import ./clues { Clue, all_fit, clues_at, clues_in, lies_right_on, overlap, rain_mark }
import ./mystery { Mystery, has_no_heap, sweep_limit }
import ./night { Night, Print }
import ./timeline { Timeline }
import ./yard { Spot, all_spots }

pub type Inquiry {
  pub readonly swept: List<Spot>,
  pub readonly timeline: Timeline,
  pub readonly accused: Person?,
} where swept.size <= sweep_limit and swept.all(spot => spot.is_patch())
  // No patch is ever covered again, and a closed case never changes, whatever method is added.
  claim every method { (old @swept).is_prefix_of(@swept) }
  claim every method { old @accused is none or self == old self }

pub Inquiry is Json

pub fn Inquiry.new(take timeline: Timeline = Timeline()) -> Inquiry {
  Inquiry { swept: [], timeline, accused: none }
}

pub fn Inquiry.is_open(self) -> Bool { @accused is none }

pub fn Inquiry.sweeps_left(self) -> Int { sweep_limit - @swept.size }

pub fn Inquiry.can_sweep(self, spot: Spot) -> Bool {
  @is_open() and @sweeps_left() > 0 and spot.is_patch() and not @swept.has(spot)
}

// Returns false, and costs nothing, if the spot can't be swept.
pub fn Inquiry.sweep(edit self, spot: Spot) -> Bool {
  spec is_covered = spot.is_patch() and not (old @swept).has(spot)
  claim result == (is_covered and old @swept.size < sweep_limit and @accused is none)
  claim if result { @swept == old @swept + [spot] } else { @swept == old @swept }
  claim @timeline == old @timeline and @accused == old @accused

  if not @can_sweep(spot) { return false }
  @swept.push(spot)
  true
}

pub fn Inquiry.arrange(edit self, timeline: Timeline) {
  claim @timeline == if @accused is none { timeline } else { old @timeline }
  claim @swept == old @swept and @accused == old @accused

  if @is_open() { @timeline = timeline }
}

// Only the first name counts.
pub fn Inquiry.accuse(edit self, person: Person) {
  claim @accused == (old @accused else person)
  claim @swept == old @swept and @timeline == old @timeline

  if @is_open() { @accused = person }
}

// The prints at a spot, or none if it's still under leaves.
pub fn Inquiry.look_at(self, night: Night, spot: Spot) -> List<Print>? {
  if spot.is_patch() and not @swept.has(spot) { none } else { night.prints_at(spot) }
}

pub spec fn Inquiry.is_bare(self, spot: Spot) -> Bool { not spot.is_patch() or @swept.has(spot) }

// Every print that isn't under leaves.
pub fn Inquiry.bare_prints(self, night: Night) -> List<Print> {
  claim every print in result { @is_bare(print.step.spot) and night.has_left(print) }
  claim every spot in all_spots() {
    every crossing: Crossing {
      if @is_bare(spot) and night.has_trodden(crossing, spot) {
        any print in result { print.crossing == crossing and print.step.spot == spot }
      }
    }
  }

  all_spots().flat_map(spot => @look_at(night, spot) else [])
}

pub fn Inquiry.clues(self, night: Night) -> List<Clue> {
  claim all_fit(result, night.order)
  claim every clue in result { clue.source is :patch(patch) and @swept.has(patch) }
  claim every patch in @swept {
    every clue in clues_at(night, patch) { result.has(clue) }
  }

  clues_in(night, @swept)
}

// The whole truth, once a name has been given.
pub fn Inquiry.solution(self, mystery: Mystery) -> Mystery? {
  claim if @accused is none { result is none } else { result == mystery }

  if @is_open() { none } else { mystery }
}

spec fn after_sweeping(before: Inquiry, patch: Spot) -> Inquiry {
  var inquiry = before
  _ = inquiry.sweep(patch)
  inquiry
}

pub proof fn sweeping_disturbs_nothing(before: Inquiry, night: Night, patch: Spot, other: Spot) {
  spec after = after_sweeping(before, patch)

  // The patch shows just what the night left there, whatever was swept before it.
  claim if before.can_sweep(patch) { after.look_at(night, patch) == night.prints_at(patch) }
  claim other == patch or after.look_at(night, other) == before.look_at(night, other)
  claim every clue in before.clues(night) { after.clues(night).has(clue) }
}

pub proof fn each_swept_print_gives_its_clues(
  mystery: Mystery,
  inquiry: Inquiry,
  patch: Spot,
  crossing: Crossing,
  other: Crossing,
) {
  require inquiry.swept.has(patch) and mystery.night.has_trodden(crossing, patch)

  spec night = mystery.night

  claim inquiry.clues(night)
    .has(rain_mark(crossing, night.order.is_before(:crossing(crossing), :shower), patch))
  claim if night.has_trodden(other, patch)
      and night.order.is_before(:crossing(other), :crossing(crossing)) {
    inquiry.clues(night).has(overlap(other, crossing, patch))
  }

  if other != crossing and night.has_trodden(other, patch) {
    has_no_heap(mystery, patch, crossing, other)
  }
}
