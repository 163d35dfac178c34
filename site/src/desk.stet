// The state of the game: the case that's open, and what's been done about it.
import ./picture/replay { Replay, from_the_gale }
import ./rules/cast { Person }
import ./rules/dealer { CaseNumber, deal }
import ./rules/inquiry { Inquiry }
import ./rules/timeline { Timeline }
import ./rules/verdict { judge }
import ./rules/yard { Spot }

pub var number: CaseNumber = 1
pub var inquiry = Inquiry()

pub live mystery = deal(@number)
pub live clues = @inquiry.clues(@mystery.night)
pub live clash = @clues.first_where(clue => not clue.fits(@inquiry.timeline))
pub live outcome = judge(@mystery, @inquiry)

var pointed_at: Spot? = none

// The spot under the magnifying glass, which starts at one of the greenhouse's doors.
pub live examined = match @pointed_at {
  some(spot) if is_worth_a_look(spot) => spot
  else => @mystery.night.trails[0].first_step().spot
}

fn is_worth_a_look(spot: Spot) -> Bool {
  prints = @inquiry.look_at(@mystery.night, spot) else return false
  spot.is_patch() or not prints.is_empty()
}

pub fn examine(spot: Spot) {
  if is_worth_a_look(spot) { @pointed_at = spot }
}

pub fn sweep(spot: Spot) {
  _ = @inquiry.sweep(spot)
  examine(spot)
}

pub fn arrange(timeline: Timeline) { @inquiry.arrange(timeline) }

pub fn accuse(person: Person) {
  @inquiry.accuse(person)
  Window.focus("verdict")
  if allows_motion() { start_replay(from_the_gale) }
}

pub var playing: Replay? = none

pub fn start_replay(from: Replay) {
  @playing = from

  // On a phone, the courtyard is above the notebook.
  Window.scroll("html", 0, 0)
}

pub fn stop_replay() { @playing = none }

task run_replay {
  run while @playing is not none

  var last_frame = await Window.next_frame()
  loop {
    now = await Window.next_frame()
    Replay { seconds } = @playing else return

    // A hidden tab gets no frames, and the replay waits for it.
    next = Replay { seconds: seconds + min(now - last_frame, 250.0) / 1000.0 }
    @playing = if next.is_over() { none } else { next }
    last_frame = now
  }
}

pub fn allows_motion() -> Bool { not Window.matches_media("(prefers-reduced-motion: reduce)") }
