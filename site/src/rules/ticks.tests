import random
import ./clues { clues_in, known_from_the_start }
import ./dealer { CaseId, deal, hard, ordinary, starting_timeline }
import ./deduction { fitting_timelines }
import ./samples { at }
import ./yard { all_patches }

// The ticks that the true order would have after these sweeps.
fn ticks_on_the_truth(id: CaseId, labels: [Str]) -> List<Event> {
  night = deal(id).night
  rows_in_place(night.order, known_from_the_start(night.order) + clues_in(night, labels.map(at)))
}

test "with nothing swept, not even the true order has a tick" {
  expect ticks_on_the_truth(each(ordinary(1), ordinary(1726), hard(7)), []) == []
}

test "one row's place can be settled while those on either side of it aren't" {
  // These show four rain-pitted prints and two smooth ones, and no overlap.
  expect ticks_on_the_truth(ordinary(1), ["B6", "B2", "G1", "D2", "H2", "G6"]) == [Event.shower]
  expect ticks_on_the_truth(ordinary(1), ["B6", "B2", "G1", "D2", "H2"]) == []
}

test "a row has no tick while any other could be on either side of it" {
  // Brandt is before Hay, Lake, Vane and the shower, but nothing yet puts him before Pott.
  expect ticks_on_the_truth(ordinary(1), ["D4", "B1", "E1", "H2"]) == []
  expect ticks_on_the_truth(ordinary(1), ["D4", "B1", "E1", "H2", "G6"])
    == deal(ordinary(1)).night.order.events[..5]
}

test "that going comes before returning counts toward a tick" {
  // Nothing that's swept here has a print of Vane returning.
  expect ticks_on_the_truth(hard(7), ["H1", "F4", "D4", "B2", "C3"])
    == deal(hard(7)).night.order.events[..7]
}

test "a row is ticked just when a search of every order finds it nowhere else" (
  id: CaseId,
  seed: u32,
) {
  set_time_limit(120s)
  mystery = deal(id)
  night = mystery.night
  var rng = random.new(seed)

  // Most sets of patches settle no row, so these start from all but a few of the key ones.
  keys = mystery.key_patches()
  swept = rng.sample(keys, keys.size - rng.below(3)) + rng.sample(all_patches(), rng.below(7))
  clues = known_from_the_start(night.order) + clues_in(night, swept)
  possible = fitting_timelines(clues, events: starting_timeline(id).events)

  var events = copy night.order.events
  for _ in 0..8 {
    guess = Timeline.from_events(events) else panic("it has every event")
    ticked = rows_in_place(guess, clues)
    expect ticked
      == events.filter(event => possible.all(it => it.position(event) == guess.position(event)))
    expect ticked.all(event => guess.position(event) == night.order.position(event))
    events.swap(rng.below(events.size), rng.below(events.size))
  }
}
