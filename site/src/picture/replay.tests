import ../rules/samples { hard_night, sample_night }
import ./footfalls { all_footfalls }

fn halfway_through(position: Int, event_count: Int = 7) -> Replay {
  Replay { event_count, seconds: first_event + (F64(position) + 0.5) * event_seconds }
}

test "the mud starts smooth, and ends just as the detective found it" {
  night = each(sample_night(), hard_night())
  start = Replay { event_count: night.order.events.size, seconds: from_nightfall }
  expect start.footfalls(night) == []
  expect Replay { ..start, seconds: start.dawn() }.footfalls(night) == all_footfalls(night)
}

test "the first to cross is alone, and has no raindrops until the shower" {
  early = halfway_through(0).footfalls(sample_night())
  expect early.size == 8 and early.all(it => it.crossing.person == :groom and not it.has_raindrops)
  expect halfway_through(2).footfalls(sample_night()).any(it => it.has_raindrops)
}

test "each event has its turn" {
  event_count = each(7, 9)
  for position in 0..event_count {
    replay = halfway_through(position, event_count: event_count)
    expect replay.current() == position and not replay.is_over()
  }

  expect halfway_through(event_count, event_count: event_count).is_over()
}
