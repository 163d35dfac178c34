test "a timeline has each event exactly once" {
  var events = all_events()
  expect Timeline.from_events(events.reversed())?.events == events.reversed()
  expect Timeline.from_events(events[1..]) is none
  expect Timeline.from_events(events + [Event.shower]) is none
  events[0] = :shower
  expect Timeline.from_events(events) is none
}

test "the last of some people needn't be the last of all" {
  expect Timeline().last_of([once(:heiress), once(:cook), once(:colonel)]) == once(:heiress)
  expect Timeline().last_of([]) is none
}

test "a timeline is saved in the form that the first version wrote" {
  expect json.encode(Timeline())
    == `{"events":[{"crossing":"cook"},{"crossing":"gardener"},{"crossing":"colonel"},"shower",`
      + `{"crossing":"heiress"},{"crossing":"groom"},{"crossing":"painter"}]}`
}

test "any event is read back as it was saved" (event: Event) {
  expect json.try_decode<Event>(json.encode(event)) == event
}

test "a saved timeline that repeats someone isn't read" {
  saved = json.encode(Timeline())
  expect json.try_decode<Timeline>(saved) == Timeline()
  expect json.try_decode<Timeline>(saved.replace("cook", "groom")) is none
}

test "a hard timeline starts in the usual order, with each returning just after its going" {
  expect Timeline(returners: [:groom, :heiress]).events == [
    :crossing(once(:cook)), :crossing(once(:gardener)), :crossing(once(:colonel)), :shower,
    :crossing(going(:heiress)), :crossing(returning(:heiress)), :crossing(going(:groom)),
    :crossing(returning(:groom)), :crossing(once(:painter)),
  ]
}

test "two people both go and return, or nobody does" {
  expect Timeline.from_events(all_events(returners: [:groom])) is none
  expect Timeline.from_events(all_events(returners: [:cook, :groom, :painter])) is none
  var events = all_events(returners: [:cook, :groom])
  expect Timeline.from_events(events.reversed()) is not none
  events[1] = :crossing(each(once(:cook), going(:cook), returning(:painter)))
  expect Timeline.from_events(events) is none
}
