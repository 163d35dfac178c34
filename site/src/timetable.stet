// The timeline that the detective arranges, with what the mud has said about each crossing.
import icons { Icon }
import extra/sortable
import ./desk/current
import ./desk/deeds
import ./desk/evidence
import ./rules/cast { Crossing }
import ./rules/clues { notes_on }
import ./rules/ticks { rows_in_place }
import ./rules/timeline { Event, Timeline }
import ./shoe { Shoe }
import ./wording

fn timeline_after(move: sortable.Move<Event>) -> Timeline {
  var events = copy current.inquiry.timeline.events
  move.apply(edit events, it => it)
  Timeline.from_events(events) else panic("a move keeps every event")
}

pub view Timetable() {
  live board = sortable.board(
    [current.inquiry.timeline.events],
    it => it,
    it => wording.title(it),
    on.move: deeds.arrange(timeline_after(value)),
  )

  // A row that's being carried pushes others along before it's dropped. All that's said of the
  // order goes by this, and never by the saved one.
  live shown = @board.planned.map(move => timeline_after(move)) else current.inquiry.timeline
  live ticked = rows_in_place(@shown, evidence.clues)
  live row_count = @shown.events.size

  <section class="timetable" class.hard={current.is_hard} aria-label="Your timeline">
    <h2>
      "Your timeline "
      <small class="count" role="status">"{@ticked.size} of {@row_count} in place"</small>
      <small>" Drag into order, earliest first"</small>
    </h2>
    <sortable.Column board={@board} index={0} label="Events">
      view row(entry) {
        match entry {
          :crossing(crossing) => <Entry crossing={crossing} order={@shown}/>
          :shower => <div class="entry shower">
            <Icon name={icons.cloud_rain}/><b>{wording.title(entry)}</b>
          </div>
        }
        if @ticked.has(entry) {
          <span class="tick" role="img" aria-label="in place"><Icon name={icons.check}/></span>
        }
      }
    </sortable.Column>
    <Objection order={@shown} is_all_ticked={@ticked.size == @row_count}/>
  </section>
}

view Entry(crossing: Crossing, order: Timeline) {
  live route = evidence.route_of(crossing)

  <div class="entry">
    <Shoe person={crossing.person}/>
    <div class="who">
      <b>{wording.title(:crossing(crossing))}</b>
      <small class.leaver={@route.start.building() == :greenhouse}>{wording.route(@route)}</small>
    </div>
    <div class="notes">
      for note in notes_on(crossing, evidence.clues) key (note.earlier, note.later) {
        <span class="note" class.rain={note.later == :shower} class.clash={not note.fits(order)}>
          {wording.note(note)}
        </span>
      }
    </div>
  </div>
}

// This goes only by the clues that have been found, so it gives nothing away.
view Objection(order: Timeline, is_all_ticked: Bool) {
  live clash = evidence.clash_with(order)

  <p class="objection" class.clashing={@clash is not none} role="status">
    if is_all_ticked {
      "Every row is in its place."
    } else if @clash is some(clue) {
      "This order can’t be right. {wording.explain(clue)}"
    } else if evidence.found_clues.is_empty() {
      "No clues yet. Follow the shoes, and pick a patch of leaves where you think two trails cross."
    } else {
      "This order fits every clue you’ve found. Is it the only one that does?"
    }
  </p>
}
