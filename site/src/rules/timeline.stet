// An order for the night's seven events. The true order and the detective's guess are both of this
// type.
import json { Json }
import ./cast { Person }

part timeline_lemmas

pub const event_count = 7

pub type Event = crossing(Person) | shower
Event is Json

pub fn all_events() -> List<Event> {
  [
    :crossing(:cook), :crossing(:gardener), :crossing(:colonel), :shower,
    :crossing(:heiress), :crossing(:groom), :crossing(:painter),
  ]
}

fn has_each_event_once(events: [Event]) -> Bool {
  events.size == event_count
    and all_events().all(event => events.has(event))
    and every index in 0..event_count { events.find(events[index]) == index }
}

// The earliest event comes first.
pub type Timeline { pub readonly events: List<Event> } where has_each_event_once(events)

pub Timeline is Json

// The order that a detective starts from, which says nothing about any case.
pub fn Timeline.new() -> Timeline { Timeline { events: all_events() } }

// Returns none if an event is missing or repeated.
pub fn Timeline.from_events(events: [Event]) -> Timeline? {
  claim if result is some(timeline) { timeline.events == events }

  if not has_each_event_once(events) { return none }
  Timeline { events }
}

pub fn Timeline.position(self, event: Event) -> Int {
  claim 0 <= result < event_count and @events[result] == event

  @events.find(event) else panic("a timeline has every event")
}

pub fn Timeline.is_before(self, earlier: Event, later: Event) -> Bool {
  @position(earlier) < @position(later)
}

// Whichever of these people crossed last.
pub fn Timeline.last_of(self, people: [Person]) -> Person? {
  claim (result is none) == people.is_empty()
  claim if result is some(last) {
    people.has(last) and every other in people {
      other == last or @is_before(:crossing(other), :crossing(last))
    }
  }

  people.max_by(person => @position(:crossing(person)))
}
