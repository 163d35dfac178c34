// The state of the game: the case that's open, and what's been done about it.
import router
import storage
import ./envelope { Envelope }
import ./picture/footfalls { Footfall, bare_footfalls }
import ./picture/replay { Replay, from_the_gale }
import ./rules/casebook { Casebook }
import ./rules/cast { Crossing, Person }
import ./rules/clues { Clue, known_from_the_start }
import ./rules/dealer { CaseId, CaseNumber, hard, ordinary, starting_timeline }
import ./rules/inquiry { Inquiry }
import ./rules/mystery { Mystery }
import ./rules/night { Print }
import ./rules/recovery { recover }
import ./rules/salvage { read_if_sound, salvage }
import ./rules/timeline { Timeline }
import ./rules/trail { Route }
import ./rules/verdict { Verdict, judge }
import ./rules/yard { Spot }
import ./spare

const save_key = "casebook"

// The slot refuses a damaged save, and so keeps that text aside before it saves over it.
live saved = storage.slot(save_key, Casebook {}, from_text: read_if_sound)
live other_tabs = storage.watch(save_key, on.outside_change: mend_save())
var last_mended: Text? = none

// Replaces a damaged save with what can be salvaged from it.
fn mend_save() {
  @saved.read_again()
  if not @saved.is_unreadable { return }
  text = Storage.get(:local, save_key) else return

  // With no room to save, the damaged text stays where it is, and play goes on in the slot.
  if @saved.has_failed and text == @last_mended { return }
  @saved.set(salvage(text))
  @last_mended = text
}

// This changes the newest save, which this tab may not have heard of.
fn save(change: pure fn(edit Casebook)) {
  mend_save()
  @saved.change(change)
}

// The save as the page found it, which is kept until the spare copy has been read.
type Recovery = starting | reading(Casebook) | done
var recovery = Recovery.starting
pub var has_spare_failed = false

// Nothing is copied until the last copy has been read, since it may have work that the save lacks.
task keep_spare {
  restart on @book

  mend_save()
  if @recovery is :starting { @recovery = :reading(@book) }
  if @recovery is :reading(opened) { await read_spare(opened) }
  if @recovery is not :done or @saved.has_failed { return }
  text = Storage.get(:local, save_key) else return
  if not await spare.write(text) { @has_spare_failed = true }
}

fn read_spare(take opened: Casebook) {
  match await spare.read() {
    :nothing_newer => {}
    :newer(text) => {
      sound = read_if_sound(text)
      if sound is none { @has_spare_failed = true }

      // A case that a damaged copy has lost doesn't start afresh, since the save still has it.
      var kept = sound else Casebook { ..salvage(text), losses: [] }
      kept.latest = @linked else kept.latest
      save(it => recover(edit it, kept, opened))
    }
    :out_of_reach => {
      @has_spare_failed = true
      return
    }
  }

  @recovery = :done
}

fn number_in(parameter: Str) -> CaseNumber? { CaseNumber.of(try router.query(parameter)?.to_int()) }

live linked: CaseId? = match number_in("case") {
  some(number) => ordinary(number)
  none => number_in("hard").map(hard)
}

pub live book = @saved.value
pub live id = @linked else @book.latest
pub live inquiry = @book.inquiry_into(@id)

// Only the functions that app.stet lists may open this, so that a view can't show what's under the
// leaves. secrecy.stet proves that none of them gives anything away.
live mystery = Envelope(@id)

fn read_routes() -> List<Route> { @mystery.open().routes() }
fn read_suspects() -> List<Crossing> { @mystery.open().night.departures() }
fn read_clues() -> List<Clue> { @inquiry.clues(@mystery.open().night) }
fn read_footfalls() -> List<Footfall> { bare_footfalls(@mystery.open().night, @inquiry) }
fn read_outcome() -> Verdict? { judge(@mystery.open(), @inquiry) }
fn read_solution() -> Mystery? { @inquiry.solution(@mystery.open()) }

pub fn look_at(spot: Spot) -> List<Print>? { @inquiry.look_at(@mystery.open().night, spot) }

pub live routes = read_routes()
pub live suspects = read_suspects()
pub live clues = known_from_the_start(@inquiry.timeline) + read_clues()
pub live footfalls = read_footfalls()
pub live outcome = read_outcome()
pub live solution = read_solution()

pub fn clash_with(order: Timeline) -> Clue? { @clues.first_where(clue => not clue.fits(order)) }

pub fn verdict_on(id: CaseId) -> Verdict? { @book.verdict_on(id) }

pub fn route_of(crossing: Crossing) -> Route {
  @routes.first_where(route => route.crossing == crossing) else panic("each crossing has a route")
}

var pointed_at: Spot? = none

// The spot under the magnifying glass, which starts at one of the greenhouse's doors.
pub live examined = match @pointed_at {
  some(spot) if is_worth_a_look(spot) => spot
  else => route_of(@suspects[0]).start
}

pub fn address_of(id: CaseId) -> Href {
  match id.series {
    :ordinary => "?case={id.number}"
    :hard => "?hard={id.number}"
  }
}

pub fn open_case(id: CaseId) {
  router.push(address_of(id))
  Window.scroll("html", 0, 0)
}

// The address always names the case, so that it can be shared, and so that each tab keeps its own.
task take_up_case {
  restart on @linked

  mend_save()
  @pointed_at = none
  stop_replay()

  // After a kill, only the spare copy may know which case is the latest.
  if @linked is none { await until @recovery is :done or @has_spare_failed }
  current = @id
  if @linked is none { router.replace(address_of(current)) }
  if @book.latest != current { save(it => it.latest = current) }
}

fn is_worth_a_look(spot: Spot) -> Bool {
  prints = look_at(spot) else return false
  spot.is_patch() or not prints.is_empty()
}

pub fn examine(spot: Spot) {
  if is_worth_a_look(spot) { @pointed_at = spot }
}

// This changes the newest saved inquiry, which another tab may have added to.
fn record(change: pure fn(edit Inquiry)) {
  current = @id
  save(it => {
    change(edit it.inquiries.get_or_insert(current, Inquiry(timeline: starting_timeline(current))))
  })
}

pub fn sweep(spot: Spot) {
  if @inquiry.can_sweep(spot) {
    record(it => { _ = it.sweep(spot) })
  }

  examine(spot)
}

pub fn arrange(timeline: Timeline) { record(it => it.arrange(timeline)) }

pub fn accuse(person: Person) {
  record(it => it.accuse(person))
  Window.focus("verdict")
  if allows_motion() { start_replay(from_the_gale) }
}

// A loss that the player hasn't yet been shown keeps the message up.
pub fn dismiss_losses() {
  shown = @book.losses
  save(it => if it.losses == shown { it.losses.clear() })
  if @book.losses.is_empty() { Window.focus("title") }
}

pub var playing: Replay? = none

pub fn start_replay(seconds: F64) {
  @playing = Replay { event_count: @inquiry.timeline.events.size, seconds }

  // On a phone, the courtyard is above the notebook.
  Window.scroll("html", 0, 0)
}

pub fn stop_replay() { @playing = none }

task run_replay {
  run while @playing is not none

  var last_frame = await Window.next_frame()
  loop {
    now = await Window.next_frame()
    replay = @playing else return

    // A hidden tab gets no frames, and the replay waits for it.
    next = Replay { ..replay, seconds: replay.seconds + min(now - last_frame, 250.0) / 1000.0 }
    @playing = if next.is_over() { none } else { next }
    last_frame = now
  }
}

pub fn allows_motion() -> Bool { not Window.matches_media("(prefers-reduced-motion: reduce)") }
