test "a timeline has each event exactly once" {
  var events = all_events()
  expect Timeline.from_events(events.reversed())?.events == events.reversed()
  expect Timeline.from_events(events[1..]) is none
  expect Timeline.from_events(events + [Event.shower]) is none
  events[0] = :shower
  expect Timeline.from_events(events) is none
}

test "the last of some people needn't be the last of all" {
  expect Timeline().last_of([:heiress, :cook, :colonel]) == :heiress
  expect Timeline().last_of([]) is none
}

test "a saved timeline that repeats someone isn't read" {
  saved = json.encode(Timeline())
  expect json.try_decode<Timeline>(saved) == Timeline()
  expect json.try_decode<Timeline>(saved.replace("cook", "groom")) is none
}
