// The timing of the replay. A gale strips the yard, night falls, each event has its turn, and then
// it's morning.
import ../rules/night { Night }
import ./footfalls { Footfall, footfalls_of }

const gale_seconds = 1.4
const twilight_seconds = 0.7
const event_seconds = 2.3
const first_event = gale_seconds + twilight_seconds

pub data Replay { event_count: Int, seconds: F64 }

// A replay starts at one of these times.
pub const from_the_gale = 0.0
pub const from_nightfall = gale_seconds

fn Replay.dawn(self) -> F64 { first_event + F64(@event_count) * event_seconds }

pub fn Replay.is_over(self) -> Bool { @seconds >= @dawn() + twilight_seconds }

// How much of a stretch of time has gone, from 0 to 1.
fn Replay.share(self, start: F64, length: F64) -> F64 {
  ((@seconds - start) / length).clamp(0.0, 1.0)
}

pub fn Replay.gale(self) -> F64 { @share(0.0, gale_seconds) }

pub fn Replay.darkness(self) -> F64 {
  @share(gale_seconds, twilight_seconds) - @share(@dawn(), twilight_seconds)
}

pub fn Replay.progress(self, position: Int) -> F64 {
  @share(first_event + F64(position) * event_seconds, event_seconds)
}

// The position of the event that's under way.
pub fn Replay.current(self) -> Int? {
  for position in 0..@event_count {
    if 0.0 < @progress(position) < 1.0 { return position }
  }

  none
}

// The prints that have been made so far, in the order to paint them.
pub fn Replay.footfalls(self, night: Night) -> List<Footfall> {
  claim every upper in 0..result.size {
    every lower in 0..upper {
      not night.order.is_before(
        :crossing(result[upper].crossing),
        :crossing(result[lower].crossing),
      )
    }
  }

  rainfall = @progress(night.order.position(:shower))
  var made = List<Footfall>()
  for position, event in night.order.events {
    invariant every it in made { night.order.position(:crossing(it.crossing)) < position }
    invariant every upper in 0..made.size {
      every lower in 0..upper {
        not night.order.is_before(:crossing(made[upper].crossing), :crossing(made[lower].crossing))
      }
    }

    :crossing(crossing) = event else continue
    trail = footfalls_of(night, crossing)
    for index, footfall in trail {
      invariant every it in made { night.order.position(:crossing(it.crossing)) <= position }
      invariant every upper in 0..made.size {
        every lower in 0..upper {
          not night.order.is_before(
            :crossing(made[upper].crossing),
            :crossing(made[lower].crossing),
          )
        }
      }

      along = F64(index) / F64(trail.size)
      if along >= @progress(position) { break }
      made.push(Footfall { ..footfall, has_raindrops: footfall.has_raindrops and along < rainfall })
    }
  }

  made
}
