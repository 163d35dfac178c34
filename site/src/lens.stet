// The magnifying glass, which shows one bare spot and puts it into words.
import browser
import ./desk
import ./picture/footfalls { all_footfalls }
import ./picture/ground { paint_earth, paint_grit }
import ./picture/pen { pen_of }
import ./picture/plan { middle_of }
import ./picture/prints { paint_footfall }
import ./rules/yard { Spot }
import ./wording

// How much of the plan fits across the glass.
const field_of_view = 84.0

fn magnify(canvas: HTMLCanvasElement, spot: Spot) {
  (pen, middle) = (pen_of(canvas), middle_of(spot))
  zoom = F64(canvas.width) / field_of_view
  pen.scale(zoom, zoom)
  pen.translate(field_of_view / 2.0 - middle.x, field_of_view / 2.0 - middle.y)
  paint_earth(pen)
  paint_grit(pen, spot)
  for footfall in all_footfalls(desk.mystery.night) {
    if footfall.from == spot or footfall.to == spot { paint_footfall(pen, footfall) }
  }
}

pub view Lens() {
  live spot = desk.examined

  prints = desk.inquiry.look_at(desk.mystery.night, @spot) else return

  <section class="lens" aria-label="Magnifying glass">
    <div class="glass">
      <canvas
        id="glass"
        key={(desk.number, @spot)}
        width="400"
        height="400"
        aria-hidden="true"
        on.mount={magnify(element, @spot)}
      ></canvas>
    </div>
    <div aria-live="polite">
      <h2>{wording.place(@spot)}</h2>
      <p class="finding">{wording.finding(prints, @spot)}</p>
      for print in prints.reversed() key print.person {
        <p>{wording.describe(print, desk.mystery.night, @spot)}</p>
      }
    </div>
  </section>
}
