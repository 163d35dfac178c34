// An order for the night's seven events. The true order and the detective's guess are both of this
// type.
import json { Json }
import ./cast { Crossing, Person, going, once, returning }

part timeline_lemmas

pub const event_count = 7

pub type Event = crossing(Crossing) | shower

// A save names someone's only crossing by the person alone, as it always has.
pub type SavedEvent = crossing(Person) | shower | going(Person) | returning(Person)
SavedEvent is Json

pub Event is StandIn {
  fn stand_in(self) -> SavedEvent {
    :crossing(Crossing { person, leg }) = self else return :shower
    match leg {
      :only => :crossing(person)
      :going => :going(person)
      :returning => :returning(person)
    }
  }

  fn from_stand_in(take saved: SavedEvent) -> Event? {
    match saved {
      :crossing(person) => Event.crossing(once(person))
      :going(person) => Event.crossing(going(person))
      :returning(person) => Event.crossing(returning(person))
      :shower => Event.shower
    }
  }
}

pub fn all_events() -> List<Event> {
  [
    :crossing(once(:cook)), :crossing(once(:gardener)), :crossing(once(:colonel)), :shower,
    :crossing(once(:heiress)), :crossing(once(:groom)), :crossing(once(:painter)),
  ]
}

fn has_each_event_once(events: [Event]) -> Bool {
  events.size == event_count
    and all_events().all(event => events.has(event))
    and every index in 0..event_count { events.find(events[index]) == index }
}

// The earliest event comes first.
pub type Timeline { pub readonly events: List<Event> } where has_each_event_once(events)

pub Timeline is Json

// The order that a detective starts from, which says nothing about any case.
pub fn Timeline.new() -> Timeline { Timeline { events: all_events() } }

// Returns none if an event is missing or repeated.
pub fn Timeline.from_events(events: [Event]) -> Timeline? {
  claim if result is some(timeline) { timeline.events == events }

  if not has_each_event_once(events) { return none }
  Timeline { events }
}

pub fn Timeline.position(self, event: Event) -> Int {
  claim 0 <= result < event_count and @events[result] == event

  @events.find(event) else panic("a timeline has every event")
}

pub fn Timeline.is_before(self, earlier: Event, later: Event) -> Bool {
  @position(earlier) < @position(later)
}

// Whichever of these crossings came last.
pub fn Timeline.last_of(self, crossings: [Crossing]) -> Crossing? {
  claim (result is none) == crossings.is_empty()
  claim if result is some(last) {
    crossings.has(last) and every other in crossings {
      other == last or @is_before(:crossing(other), :crossing(last))
    }
  }

  crossings.max_by(crossing => @position(:crossing(crossing)))
}
