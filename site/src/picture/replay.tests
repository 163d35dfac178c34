import ../rules/night { sample_night }
import ./footfalls { all_footfalls }

fn halfway_through(position: Int) -> Replay {
  Replay { seconds: first_event + (F64(position) + 0.5) * event_seconds }
}

test "the mud starts smooth, and ends just as the detective found it" {
  expect from_nightfall.footfalls(sample_night()) == []
  expect Replay { seconds: dawn }.footfalls(sample_night()) == all_footfalls(sample_night())
}

test "the first to cross is alone, and has no raindrops until the shower" {
  early = halfway_through(0).footfalls(sample_night())
  expect early.size == 8 and early.all(it => it.crossing.person == :groom and not it.has_raindrops)
  expect halfway_through(2).footfalls(sample_night()).any(it => it.has_raindrops)
}

test "each event has its turn" {
  position = each(0..event_count)
  expect halfway_through(position).current() == position
}
