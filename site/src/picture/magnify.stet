import browser
import ../rules/yard { Spot }
import ./footfalls { Footfall }
import ./ground { paint_earth, paint_grit }
import ./pen { pen_of }
import ./plan { middle_of }
import ./prints { paint_footfall }

// How much of the plan fits across a magnifying glass.
const field_of_view = 84.0

// Fills a new, square canvas with one spot, and with those of the footfalls that belong to it.
// It's filled again whenever the browser's graphics have restarted.
pub fn magnify(canvas: HTMLCanvasElement, spot: Spot, take footfalls: List<Footfall>) {
  paint(canvas, spot, footfalls)
  canvas.on_contextrestored(_ => paint(canvas, spot, footfalls))
}

fn paint(canvas: HTMLCanvasElement, spot: Spot, footfalls: [Footfall]) {
  (pen, middle) = (pen_of(canvas), middle_of(spot))
  zoom = F64(canvas.width) / field_of_view
  pen.set_transform(zoom, 0, 0, zoom, 0, 0)
  pen.translate(field_of_view / 2.0 - middle.x, field_of_view / 2.0 - middle.y)
  paint_earth(pen)
  paint_grit(pen, spot)
  for footfall in footfalls {
    if footfall.from == spot or footfall.to == spot { paint_footfall(pen, footfall) }
  }
}
