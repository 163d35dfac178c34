// The courtyard is a canvas. A clear button lies over each spot, for the pointer, the keys and
// screen readers.
import browser
import ./desk/current
import ./desk/deeds
import ./desk/evidence
import ./desk/glass
import ./desk/playback
import ./doors { Doors }
import ./picture/canvases { Canvases, are_stale, fresh_pens, next_usable_frame }
import ./picture/plan { area_of }
import ./picture/sight_lines { sight_lines }
import ./picture/stage { Scene, Stage }
import ./rules/yard { Heading, Spot, columns, rows }
import ./wording

fn set_stage(canvases: Canvases) -> Stage {
  pens = fresh_pens(canvases)
  Stage(pens, evidence.routes, current.id.number, current.inquiry.swept, evidence.footfalls)
}

fn current_scene() -> Scene {
  mystery =
    evidence.solution else return :searching(sight_lines(evidence.look_at(glass.examined) else []))
  if playback.playing is some(replay) {
    :replaying(mystery.night, replay)
  } else {
    :revealed(mystery)
  }
}

fn animate(canvas: HTMLCanvasElement) {
  canvases = Canvases(canvas)
  var stage = set_stage(canvases)
  stage.show_scene(current_scene())
  stage.advance(0.0)
  var last_frame = await Window.next_frame()
  loop {
    now = await next_usable_frame(canvases)
    if are_stale(canvases) { stage = set_stage(canvases) }
    stage.show_swept(current.inquiry.swept, evidence.footfalls, playback.allows_motion())
    stage.show_scene(current_scene())
    stage.advance((now - last_frame) / 1000.0)
    last_frame = now
  }
}

table heading_of(key: Str) -> Heading? {
  "ArrowUp"    => :north
  "ArrowRight" => :east
  "ArrowDown"  => :south
  "ArrowLeft"  => :west
  else         => none
}

pub view Courtyard() {
  // Tab stops only here, and the arrow keys do the rest.
  var cursor = Spot { column: 0, row: 0 }

  fn move_cursor(event: KeyEvent) {
    heading = heading_of(event.key) else return
    if event.alt or event.meta { return }
    event.prevent_default()
    next = @cursor.next(heading)
    Window.focus("spot_{next.column.clamp(-1, columns)}_{next.row.clamp(-1, rows)}")
  }

  <div class="grounds" class.hard={current.is_hard}>
    <div class="courtyard" role="group" aria-label="The courtyard" on.keydown={move_cursor(event)}>
      <canvas id="yard" aria-hidden="true" on.mount={await animate(element)}></canvas>
      for row in -1..=rows {
        for column in -1..=columns {
          spot = Spot { column, row }
          <SpotButton spot={spot} is_cursor={spot == @cursor} on.arrive={@cursor = spot}/>
        }
      }
    </div>
    <Doors/>
  </div>
}

// Once the case is closed, only the patches that are ringed or were swept need one.
fn has_label(spot: Spot) -> Bool {
  mystery = evidence.solution else return spot.is_patch()
  (mystery.key_patches().has(spot) or current.inquiry.swept.has(spot)) and playback.playing is none
}

fn spoken_name(spot: Spot) -> Text {
  if current.inquiry.can_sweep(spot) { return "Sweep {spot.label()}" }
  is_marked = not current.inquiry.is_open() and current.inquiry.swept.has(spot)
  if is_marked { "{wording.place(spot)}, swept" } else { wording.place(spot) }
}

view SpotButton(spot: Spot, is_cursor: Bool, on.arrive) {
  live area = area_of(spot).in_percent()

  <button
    id="spot_{spot.column}_{spot.row}"
    class="spot plain"
    class.sweepable={current.inquiry.can_sweep(spot)}
    class.examined={current.inquiry.is_open() and spot == glass.examined}
    class.swept={current.inquiry.swept.has(spot)}
    tabindex={if is_cursor { 0 } else { -1 }}
    aria-label={spoken_name(spot)}
    style.left="{@area.left}%"
    style.top="{@area.top}%"
    style.width="{@area.width}%"
    style.height="{@area.height}%"
    on.focus={
      on.arrive()
      glass.examine(spot)
    }
    on.pointerenter={glass.examine(spot)}
    on.click={deeds.sweep(spot)}
  >
    if has_label(spot) { <span>{spot.label()}</span> }
  </button>
}
