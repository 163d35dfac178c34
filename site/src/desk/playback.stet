// The replay's clock.
import ../picture/replay { Replay }
import ./address
import ./current

pub var playing: Replay? = none

pub fn start(seconds: F64) {
  @playing = Replay { event_count: current.inquiry.timeline.events.size, seconds }

  // On a phone, the courtyard is above the notebook.
  Window.scroll("html", 0, 0)
}

pub fn stop() { @playing = none }

task stop_for_another_case {
  restart on address.linked

  stop()
}

task run_replay {
  run while @playing is not none

  var last_frame = await Window.next_frame()
  loop {
    now = await Window.next_frame()
    replay = @playing else return

    // A hidden tab gets no frames, and the replay waits for it.
    next = Replay { ..replay, seconds: replay.seconds + min(now - last_frame, 250.0) / 1000.0 }
    @playing = if next.is_over() { none } else { next }
    last_frame = now
  }
}

pub fn allows_motion() -> Bool { not Window.matches_media("(prefers-reduced-motion: reduce)") }
