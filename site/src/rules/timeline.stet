// An order for the night's events, which are seven, or nine in a hard case. The true order and the
// detective's guess are both of this type.
import json { Json }
import ./cast { Crossing, Person, going, once, returning }

part timeline_lemmas

pub const most_events = 9

pub type Event = crossing(Crossing) | shower

// A save names someone's only crossing by the person alone, as it always has.
pub type SavedEvent = crossing(Person) | shower | going(Person) | returning(Person)
SavedEvent is Json

pub Event is StandIn {
  fn stand_in(self) -> SavedEvent {
    :crossing(Crossing { person, leg }) = self else return :shower
    match leg {
      :only => :crossing(person)
      :going => :going(person)
      :returning => :returning(person)
    }
  }

  fn from_stand_in(take saved: SavedEvent) -> Event? {
    match saved {
      :crossing(person) => Event.crossing(once(person))
      :going(person) => Event.crossing(going(person))
      :returning(person) => Event.crossing(returning(person))
      :shower => Event.shower
    }
  }
}

const usual_order: [Event] = [
  :crossing(once(:cook)), :crossing(once(:gardener)), :crossing(once(:colonel)), :shower,
  :crossing(once(:heiress)), :crossing(once(:groom)), :crossing(once(:painter)),
]

// The events of a night on which these people cross twice.
pub fn all_events(returners: [Person] = []) -> List<Event> {
  usual_order.flat_map(event => match event {
    :crossing(it) if returners.has(it.person) => [
      Event.crossing(going(it.person)),
      :crossing(returning(it.person)),
    ]
    else => [event]
  })
}

// Each person crosses once, or else both goes and returns, as two of them do or none.
fn has_each_event_once(events: [Event]) -> Bool {
  returners = Person.all.count(person => events.has(:crossing(going(person))))
  returners is 0 | 2
    and events.size == usual_order.size + returners
    and events.has(:shower)
    and Person.all.all(person => {
      goes = events.has(:crossing(going(person)))
      events.has(:crossing(returning(person))) == goes
        and events.has(:crossing(once(person))) != goes
    })
    and every index in 0..events.size { events.find(events[index]) == index }
}

// The earliest event comes first.
pub type Timeline { pub readonly events: List<Event> } where has_each_event_once(events)

pub Timeline is Json

// The order that a detective starts from, which says nothing about when anyone crossed.
pub fn Timeline.new(returners: [Person] = []) -> Timeline {
  Timeline { events: all_events(returners) }
}

// Returns none if an event is missing or repeated.
pub fn Timeline.from_events(events: [Event]) -> Timeline? {
  claim if result is some(timeline) { timeline.events == events }

  if not has_each_event_once(events) { return none }
  Timeline { events }
}

pub fn Timeline.has(self, event: Event) -> Bool { @events.has(event) }

// Whether both are orders for the same night.
pub fn Timeline.has_events_of(self, other: Timeline) -> Bool {
  @events.size == other.events.size and other.events.all(event => @has(event))
}

pub fn Timeline.position(self, event: Event) -> Int {
  require @has(event)
  claim 0 <= result < @events.size and @events[result] == event

  @events.find(event) else panic("the timeline has that event")
}

// This is false unless the timeline has both.
pub fn Timeline.is_before(self, earlier: Event, later: Event) -> Bool {
  @has(earlier) and @has(later) and @position(earlier) < @position(later)
}

// Whichever of these crossings came last.
pub fn Timeline.last_of(self, crossings: [Crossing]) -> Crossing? {
  require crossings.all(crossing => @has(:crossing(crossing)))
  claim (result is none) == crossings.is_empty()
  claim if result is some(last) {
    crossings.has(last) and every other in crossings {
      other == last or @is_before(:crossing(other), :crossing(last))
    }
  }

  crossings.max_by(crossing => @position(:crossing(crossing)))
}
