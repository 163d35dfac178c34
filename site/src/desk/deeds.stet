// What the player can do to a case.
import ../picture/replay { from_the_gale }
import ../rules/cast { Person }
import ../rules/dealer { starting_timeline }
import ../rules/inquiry { Inquiry }
import ../rules/timeline { Timeline }
import ../rules/yard { Spot }
import ./current
import ./glass
import ./playback
import ./save

// This changes the newest saved inquiry, which another tab may have added to.
fn record(change: pure fn(edit Inquiry)) {
  id = current.id
  save.change(it => {
    change(edit it.inquiries.get_or_insert(id, Inquiry(timeline: starting_timeline(id))))
  })
}

pub fn sweep(spot: Spot) {
  if current.inquiry.can_sweep(spot) {
    record(it => { _ = it.sweep(spot) })
  }

  glass.examine(spot)
}

pub fn arrange(timeline: Timeline) { record(it => it.arrange(timeline)) }

pub fn accuse(person: Person) {
  record(it => it.accuse(person))
  Window.focus("verdict")
  if playback.allows_motion() { playback.start(from_the_gale) }
}
